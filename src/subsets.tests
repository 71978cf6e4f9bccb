// Makes the set of these numbers, or of all the others.
fn marks_of(exceptions: [u8], has_by_default: Bool) -> Marks {
  var marks = Marks(has_by_default)
  for number in exceptions { marks.set(number, not has_by_default) }
  marks
}

test "marks have what was last set, and otherwise their default" (changes: List<(u8, Bool)>) {
  has_by_default = each(false, true)
  var marks = Marks(has_by_default), plain = List.filled(400, has_by_default)
  for (number, is_member) in changes {
    marks.set(number, is_member)
    plain[number] = is_member
  }

  expect List.filled_by(400, number => marks.has(number)) == plain
}

test "setting a number to the default takes no memory" {
  var marks = Marks(true)
  marks.set(1 << 40, true)
  expect marks.exceptions.is_empty()
}

test "a subset agrees with a list" (count: u8, a: List<u8>, b: List<u8>, defaults: (Bool, Bool)) {
  (first, second) = (marks_of(a, defaults.0), marks_of(b, defaults.1))
  subset = Subset.below(count).narrowed(first)
  members = List.filled_by(count, number => Size(number)).filter(number => first.has(number))
  shared = members.filter(number => second.has(number))

  expect subset.is_within(second) == (shared == members)
  expect Subset.below(count).has_any_in_both(first, second) == not shared.is_empty()
  expect subset.only_one_in(second) == if shared.size == 1 { shared.first() } else { none }
}

test "the only shared number is found at either end of a word" {
  (count, number) = (each(0, 1, 63, 64, 65, 128), each(0, 63, 64, 127, 128))
  found = Subset.below(count).only_one_in(marks_of([u8(number)], false))
  expect found == if number < count { Size.of(number) } else { none }
  expect Subset.below(200).only_one_in(marks_of([u8(number), 129], false)) is none
}
