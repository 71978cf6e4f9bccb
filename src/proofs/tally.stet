// Why the weight gives the count apart from symmetry, and why the examples all differ.
part of tally

import ../cuts { has_one_like, ways_between }

spec fn is_keyed_example(
  key: List<Size>,
  example: List<Size>,
  cuts: [Cut],
  symmetries: Symmetries,
) -> Bool {
  symmetries.is_key_of(key, symmetries.cut_by(example)) and any cut in cuts {
    symmetries.is_key_of(key, cut) and cut.is_same(symmetries.cut_by(example))
  }
}

spec fn has_key_of(
  examples: Map<List<Size>, List<Size>>,
  cut: Cut,
  symmetries: Symmetries,
) -> Bool {
  any key, _ in examples { symmetries.is_key_of(key, cut) }
}

spec fn are_keyed_examples(
  examples: Map<List<Size>, List<Size>>,
  limit: Int,
  cuts: [Cut],
  symmetries: Symmetries,
) -> Bool {
  examples.size == min(max(limit, 0), count_distinct(cuts, symmetries.frame))
    and (every key, example in examples { is_keyed_example(key, example, cuts, symmetries) })
    and (examples.size >= limit or every cut in cuts { has_key_of(examples, cut, symmetries) })
}

proof fn example_is_new_if_key_is(
  before: Map<List<Size>, List<Size>>,
  after: Map<List<Size>, List<Size>>,
  limit: Int,
  earlier: [Cut],
  cut: Cut,
  key: List<Size>,
  example: List<Size>,
  symmetries: Symmetries,
) {
  require are_keyed_examples(before, limit, earlier, symmetries), before.size < limit
  require symmetries.is_key_of(key, cut), cut.is_same(symmetries.cut_by(example))
  require after.size == before.size + Int(not before.has(key)), after.has(key)
  require every other, _ in before { after.has(other) }
  require every other, kept in after {
    before.get(other) == kept or (other == key and kept == example)
  }

  claim are_keyed_examples(after, limit, earlier + [cut], symmetries)

  symmetry.same_cuts_share_a_key(symmetries, key, cut, symmetries.cut_by(example))
  prove every other_key, _ in before {
    every other in earlier {
      if symmetries.is_key_of(other_key, other) {
        (other_key == key) == are_alike(other, cut, symmetries.frame)
      }
    }
  } by {
    symmetry.keys_tell_solutions_apart(symmetries, other, other_key, cut, key)
  }

  prove before.has(key) == has_one_like(cut, earlier, symmetries.frame)
}

proof fn keyed_examples_differ(tally: Tally) {
  spec (entries, symmetries) = (tally.examples_by_key.entry_list(), tally.symmetries)
  spec shown = cuts_of(entries.map(entry => entry.value), symmetries)
  claim are_examples(shown, tally.max_examples, tally.cuts(), symmetries.frame)

  prove every key, example in tally.examples_by_key {
    is_keyed_example(key, example, tally.cuts(), symmetries)
  }

  prove every later in 0..shown.size {
    every at in 0..later { not are_alike(shown[at], shown[later], symmetries.frame) }
  } by {
    symmetry.keys_tell_solutions_apart(
      symmetries,
      shown[at],
      entries[at].key,
      shown[later],
      entries[later].key,
    )
  }
}

proof fn weight_gives_count(tally: Tally) {
  spec (poses, frame) = (tally.symmetries.poses, tally.symmetries.frame)
  spec exact = count_distinct(tally.cuts(), frame)
  claim poses.size > 0 and tally.weight >= min(exact, 1)
  claim if tally.has_each_once(true) { tally.weight == exact * poses.size }
  claim if tally.has_each_once(false) { tally.weight <= exact * poses.size }

  if tally.has_each_once(true) { cuts.burnside(tally.cuts(), poses, frame, true) }
  if tally.has_each_once(false) { cuts.burnside(tally.cuts(), poses, frame, false) }
  cuts.each_cut_has_weight(tally.cuts(), poses, frame)
}
