import ./samples { picked }

fn overlap_of(a: Str, b: Str) -> Int { overlap(of(a.words().list()), of(b.words().list())) }

fn pick(first: u8, others: [u8]) -> Meaning {
  senses = ([first] + others).map(at => picked(weights.keys(), at))
  of(senses.map(sense => sense[..]))
}

test "overlap is the share of the senses that two meanings have in common" {
  expect overlap_of("tool sewing", "sewing tool") == 100
  expect overlap_of("tool sewing", "tool garden") == 50
  expect overlap_of("tool sewing", "bird") == 0
  expect overlap_of("tool tool sewing", "tool garden") == 50
}

test "a subject counts for more than an association, and that for more than a trait" {
  thimble = "sewing finger metal"
  expect overlap_of(thimble, "sewing cut sharp") == 50
  expect overlap_of(thimble, "jewel finger round") == 33
  expect overlap_of(thimble, "kitchen cut metal") == 16
}

test "a meaning needs senses, and only listed ones" {
  expect of([]) fails :no_senses
  expect of(["tool", "sowing"]) fails :unknown_sense("sowing")
}

test "no sense is listed twice" {
  expect weights.size == [subjects, associations, traits].sum(list => list.words().count())
}

test "overlap is the same both ways, from 0 to 100" (a: (u8, List<u8>), b: (u8, List<u8>)) {
  (first, second) = (pick(a.0, a.1), pick(b.0, b.1))
  expect overlap(first, second) == overlap(second, first)
  expect 0 <= overlap(first, second) <= 100
  expect overlap(first, first) == 100
}
