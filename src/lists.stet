// Facts about lists, which only proofs use.

pub spec fn has_no_repeats<T: Exact>(items: [T]) -> Bool {
  every item in items { items.count_of(item) == 1 }
}

pub proof fn no_repeats_by_position<T: Exact>(items: [T]) {
  claim has_no_repeats(items) == every later in 0..items.size {
    every at in 0..later { not identical(items[at], items[later]) }
  }

  if items.size > 0 { no_repeats_by_position(items[..items.size - 1]) }
}

pub proof fn two_that_pass<T: Exact>(items: [T], a: Int, b: Int, passes: fn(T) -> Bool) {
  require 0 <= a < items.size, 0 <= b < items.size
  claim if a != b and passes(items[a]) and passes(items[b]) { items.count(passes) >= 2 }
}

pub spec fn has_all<T: Exact>(items: [T], picked: [T]) -> Bool {
  every item in picked { items.count_of(item) > 0 }
}

pub proof fn same_members_are_permutation<T: Exact>(a: [T], b: [T]) {
  require has_no_repeats(a), has_no_repeats(b), has_all(a, b), has_all(b, a)
  claim is_permutation(a, b)
}

pub spec fn others_in<T: Exact>(items: [T], picked: [T]) -> [T] {
  items.filter(item => picked.count_of(item) == 0)
}

pub proof fn picked_and_others_are_whole<T: Exact>(items: [T], picked: [T]) {
  require has_no_repeats(items), has_no_repeats(picked), has_all(items, picked)
  claim is_permutation(picked + others_in(items, picked), items)
}

pub proof fn full_size_pick_is_whole<T: Exact>(items: [T], picked: [T]) {
  require has_no_repeats(items),
    has_no_repeats(picked),
    has_all(items, picked),
    picked.size == items.size
  claim is_permutation(picked, items)

  picked_and_others_are_whole(items, picked)
}
