// What words mean, as sets of senses, and how much two meanings overlap.

// What sort of thing it is, and the part of life that it belongs to.
const subjects = """
  action aircraft animal art bird boat body building church cloth clothing colour container death
  document drink event fair family farm feeling figure fish flower food fruit furniture game garden
  gauge home idea illness insect jewel kitchen land language law machine material medicine money
  music number ornament party person place plant quality room school science sewing shop sky sport
  theatre time tool toy travel treasure tree vegetable vehicle war water weapon weather wedding work
  writing
  """

// What it does, and what it goes with.
const associations = """
  air asia autumn blow carry ceiling chest clean coat cover cut dial ear edge eye fall fasten finger
  fly fold foot funny give hand hang head heat help italy keep keyboard lead learn leg light look
  love make measure memory mouth move neck pattern predict pretend protect push rhythm rope show sit
  sleep sound speak spring string swing throw turn waist wall window
  """

// What it's like.
const traits = """
  bad black cloudy cold female flat glass good hollow large leather long male metal old paper
  precious red round sharp silk small soft still stone sweet white wood wool yellow young
  """

const weights = weigh_senses()

fn weigh_senses() -> Map<Text, Int> {
  var by_sense = Map<Text, Int>()
  for sense in subjects.words() { by_sense[sense] = 3 }
  for sense in associations.words() { by_sense[sense] = 2 }
  for sense in traits.words() { by_sense[sense] = 1 }
  by_sense
}

fn weight(sense: Str) -> Int {
  weights.get(sense) else panic("a meaning has only listed senses")
}

pub type Meaning { pub readonly senses: List<Text> } where not senses.is_empty()

pub type BadMeaning = no_senses | unknown_sense(Text)

pub fn of(senses: [Str]) -> Meaning {
  var distinct_senses = List<Text>()
  for sense in senses {
    if not weights.has(sense) { fail BadMeaning.unknown_sense(sense) }
    distinct_senses.push_unique(sense)
  }

  if distinct_senses.is_empty() { fail BadMeaning.no_senses }
  Meaning { senses: distinct_senses }
}

pub fn Meaning.has(self, sense: Str) -> Bool { @senses.any(own => own == sense) }

pub type Percentage = Int where 0 <= it <= 100

// Returns the percentage of the two meanings, by weight, that they have in common.
pub fn overlap(a: Meaning, b: Meaning) -> Percentage {
  in_common = a.senses.sum(sense => if b.has(sense) { weight(sense) } else { 0 })
  whole = a.senses.sum(sense => weight(sense)) + b.senses.sum(sense => weight(sense))
  200 * in_common / whole
}
