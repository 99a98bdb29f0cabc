// Checks her scores against rankings that are written by hand.
import ./comparing
import ./samples
import ./story
import ./vocabulary { Channel }

// If the target is one that she loses, her own ranking has to agree.
fn is_nearer(channel: Channel, target: Str, nearer: Str, farther: Str) -> Bool {
  (word, near, far) = (samples.word(target), samples.word(nearer), samples.word(farther))
  word.overlap(near, channel) > word.overlap(far, channel)
    and story.passages.filter(passage => passage.lost.word == word).all(passage => {
      comparing.ranked(passage.lost, [far, near], channel).first() == near
    })
}

test "nearness among sewing things and clothes agrees with common sense" {
  expect is_nearer(:meaning, "thimble", "needle", "glove")
  expect is_nearer(:meaning, "thimble", "glove", "trousers")
  expect is_nearer(:meaning, "lapel", "collar", "sleeve")
  expect is_nearer(:meaning, "lapel", "sleeve", "sock")
  expect is_nearer(:meaning, "mannequin", "dummy", "statue")
  expect is_nearer(:sound, "thimble", "spindle", "bobbin")
  expect is_nearer(:sound, "mannequin", "cardigan", "dummy")
}

test "nearness across the whole vocabulary agrees with common sense" {
  expect is_nearer(:meaning, "barometer", "thermometer", "clock")
  expect is_nearer(:meaning, "barometer", "clock", "sofa")
  expect is_nearer(:meaning, "parachute", "glider", "bus")
  expect is_nearer(:meaning, "parachute", "umbrella", "parakeet")
  expect is_nearer(:meaning, "apprentice", "trainee", "student")
  expect is_nearer(:meaning, "apprentice", "student", "uncle")
  expect is_nearer(:meaning, "apprentice", "student", "lawyer")
  expect is_nearer(:meaning, "kaleidoscope", "telescope", "yoyo")
  expect is_nearer(:meaning, "chrysanthemum", "marigold", "wreath")
  expect is_nearer(:meaning, "chandelier", "candelabra", "bulb")
  expect is_nearer(:meaning, "gondola", "canal", "scooter")
  expect is_nearer(:meaning, "ventriloquist", "puppeteer", "dancer")
  expect is_nearer(:meaning, "chandelier", "candelabra", "torch")
  expect is_nearer(:meaning, "metronome", "pendulum", "trumpet")
  expect is_nearer(:meaning, "confetti", "streamer", "cake")
  expect is_nearer(:meaning, "gondola", "punt", "submarine")
  expect is_nearer(:meaning, "gondola", "canoe", "bus")
  expect is_nearer(:meaning, "kaleidoscope", "telescope", "teddy")
  expect is_nearer(:meaning, "chrysanthemum", "dahlia", "daffodil")
  expect is_nearer(:meaning, "chrysanthemum", "daffodil", "oak")
  expect is_nearer(:meaning, "cataract", "glaucoma", "asthma")
  expect is_nearer(:meaning, "heirloom", "keepsake", "trophy")
  expect is_nearer(:sound, "barometer", "thermometer", "butter")
  expect is_nearer(:sound, "parachute", "parakeet", "umbrella")
  expect is_nearer(:sound, "confetti", "spaghetti", "coffin")
  expect is_nearer(:sound, "confetti", "spaghetti", "canary")
  expect is_nearer(:sound, "kaleidoscope", "microscope", "kettle")
  expect is_nearer(:sound, "heirloom", "airline", "helmet")
}

test "sound favours rhythm and vowels" {
  expect is_nearer(:sound, "gondola", "opera", "gorgonzola")
}

test "sound goes by the ear and not by the spelling" {
  expect is_nearer(:sound, "chandelier", "cavalier", "chapel")
  expect is_nearer(:sound, "heir", "air", "hear")
  expect is_nearer(:sound, "cymbal", "symbol", "cylinder")
}
