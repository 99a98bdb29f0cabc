// The bytes of a saved game: a signature, the visit, and a checksum of both.
import bytes
import crc
import ./story { Passage }
import ./visit { SavedVisit, Visit }

pub const signature = "Tip of Her Tongue\n"

const checksum_size = 4

pub fn encode(visit: Visit) -> List<u8> {
  var contents = concat([signature, inverted(bytes.encode(visit.saved()))])
  contents.put_be32(crc.crc32(0, contents))
  contents
}

// Returns none unless it's a whole, undamaged game.
pub fn decode(passages: [Passage], contents: [u8]) -> Visit? {
  checked = try contents.slice(0, contents.size - checksum_size)
  if contents.be32(checked.size) != crc.crc32(0, checked) { return none }
  encoded = inverted(try checked.strip_prefix(signature))
  visit.restore(passages, try bytes.try_decode<SavedVisit>(encoded))
}

// Keeps the guesses from spelling the lost word by chance. A word's length is encoded as a letter,
// so FLAP and then LINEN would show as "flapElinen".
fn inverted(encoded: [u8]) -> List<u8> { encoded.map(byte => ~byte) }
