fn echoes_between(a: Str, b: Str) -> List<Echo> {
  (first, second) = (parse(a), parse(b))
  Echo.all.filter(echo => first.echoes(second, echo))
}

fn sound_around(before: [Phoneme], after: [Phoneme]) -> Sound {
  Sound { phonemes: before + [Phoneme.kit] + after, stressed_at: before.size }
}

// Tries every way of lining the two up.
fn slow_distance(from: [Phoneme], to: [Phoneme]) -> Int {
  if from.is_empty() or to.is_empty() { return 4 * (from.size + to.size) }
  swap_cost = if from[0] == to[0] { 0 } else if from[0].family == to[0].family { 3 } else { 4 }
  min(
    swap_cost + slow_distance(from[1..], to[1..]),
    4 + min(slow_distance(from[1..], to), slow_distance(from, to[1..])),
  )
}

test "a respelling gives the syllables and the stress" {
  expect parse("thred").rhythm() == Rhythm { syllables: 1, stress: 0 }
  expect parse("THIM-bul").rhythm() == Rhythm { syllables: 2, stress: 0 }
  expect parse("bu-RO-mi-tur").rhythm() == Rhythm { syllables: 4, stress: 1 }
  expect parse("shan-du-LEER").phonemes == [:sh, :trap, :n, :d, :comma, :l, :near]
}

test "a respelling needs known sounds, one vowel in each syllable, and one stress" {
  respelling = each("", "cat", "thim-bul", "THIM-BUL", "THIM-bl", "thimbul", "THIM--bul")
  expect parse(respelling) fails BadRespelling { .. }
}

test "echoes are the ones that an ear would hear" {
  expect echoes_between("THIM-bul", "NIM-bul") == [:rhyme, :ending, :vowel]
  expect echoes_between("THIM-bul", "THI-sul") == [:opening, :ending, :vowel]
  expect echoes_between("THIM-bul", "NEE-dul") == [:ending]
  expect echoes_between("THIM-bul", "tin") == [:vowel]
  expect echoes_between("lu-PEL", "bel") == [:rhyme, :ending, :vowel]
  expect echoes_between("lu-PEL", "LAY-bul") == [:opening]
  expect echoes_between("THIM-bul", "gul") == []
  expect echoes_between("u-PREN-tis", "uhm-BRE-lu") == [:vowel]
  expect echoes_between("BU-tun", "TUR-bin") == []
}

test "any one vowel, the rhythm or the first sound is a likeness, but other consonants aren't" {
  metronome = parse("ME-tru-nohm")
  expect metronome.is_nothing_like(parse(each("tram", "NAY-vee", "tam-boo-REEN")))
  expect not metronome.is_nothing_like(parse(each("bed", "goht", "PAN-du", "HIS-ti-ree", "mat")))
}

test "words fall away from thimble in the order that an ear would put them" {
  thimble = parse("THIM-bul")
  words = ["THIM-bul", "NIM-bul", "TUM-bul", "NEE-dul", "BAS-kit", "kow"]
  scores = words.map(word => overlap(thimble, parse(word)))
  expect scores[0] == 100
  for at in 1..scores.size { expect scores[at] < scores[at - 1] }
}

test "overlap is the same both ways, and is 100 only for the same sounds" (
  a: (List<Phoneme>, List<Phoneme>),
  b: (List<Phoneme>, List<Phoneme>),
) {
  (first, second) = (sound_around(a.0, a.1), sound_around(b.0, b.1))
  expect overlap(first, second) == overlap(second, first)
  expect 0 <= overlap(first, second) <= 100
  expect (overlap(first, second) == 100) == (first == second)
}

test "distance matches a slow model" (from: List<Phoneme>, to: List<Phoneme>) {
  (short_from, short_to) = (from.first_items(6), to.first_items(6))
  expect distance(short_from, short_to) == slow_distance(short_from, short_to)
}
