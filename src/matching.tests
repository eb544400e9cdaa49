import random
import ./worn { random_slots, versions_from }

test "a reading that was cut short doesn't make the rest of the tape optional" {
  tape = "abcdefghij".repeat(10)
  versions = versions_from([tape, tape, "abc"])
  expect versions[0].all(slot => slot.presence is :required)
  expect versions.all(slots => slots.all(slot => slot.presence is not :optional))
}

test "a run of over 64 doubtful rows is either there or not, as a whole" {
  extra = each(64, 65)
  runs = versions_from(["<>", "<" + "0".repeat(extra) + ">"])
    .map(slots => slots[1..extra + 1].map(slot => slot.presence))
  expected: List<Presence> = if extra == 64 { [:optional] } else { [:required, :absent] }
  expect runs == expected.map(presence => List.filled(extra, presence))
}

test "the quick search for a rival agrees with the whole table" (seed: Int) {
  var rng = random.new(seed)
  var slots = random_slots(40, edit rng)
  rows = List.filled_by(rng.between(1, 8), _ => u8(rng.below(4)))
  near = Span { from: rng.between(0, 15), to: rng.between(25, 40) }

  // The table would count a fit that only skips this slot as a second one, which began outside.
  if near.from > 0 { slots[near.from - 1].presence = :required }

  cost = Fits.of(slots[near.from..near.to], rows).cost
  if cost == rows.size { return }  // Such a reread fits nowhere, and isn't searched for.

  all = Fits.of(slots, rows)
  starts_before = near.from.any_below(slot => all.cost_from(slot, 0) <= cost)
  ends_after = (40 - near.to).any_below(past => all.cost_to(40 - past, rows.size) <= cost)
  expect has_rival(slots, near, rows, cost) == (starts_before or ends_after)
}
