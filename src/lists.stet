// Facts about lists, which only proofs use.

pub spec fn has_no_repeats<T: Exact>(items: [T]) -> Bool {
  every item in items { items.count_of(item) == 1 }
}

pub proof fn no_repeats_by_position<T: Exact>(items: [T]) {
  claim has_no_repeats(items) == every later in 0..items.size {
    every at in 0..later { not identical(items[at], items[later]) }
  }

  if items.size > 0 { no_repeats_by_position(items[..items.size - 1]) }
}

// Counts a test that only one item passes.
pub proof fn only_one_passes<T: Exact>(items: [T], found: Int, passes: fn(T) -> Bool) {
  require 0 <= found < items.size, every at, item in items { passes(item) == (at == found) }
  claim items.count(passes) == 1

  count_differs_at(items, found, passes, _ => false)
}

pub proof fn two_that_pass<T: Exact>(items: [T], a: Int, b: Int, passes: fn(T) -> Bool) {
  require 0 <= a < items.size, 0 <= b < items.size
  claim if a != b and passes(items[a]) and passes(items[b]) { items.count(passes) >= 2 }

  prove items.count(passes) == items[..max(a, b)].count(passes) + items[max(a, b)..].count(passes)
}
