// A few bytes that stand for a template's words. Two sketches can show in a few instructions that
// their templates don't fold, where comparing the words takes thousands.
import fnv
import ./template { Template }

// Each word sets one of 256 bits, and a word that comes again sets another. `size` and `longest`
// are the template's numbers of words.
pub type Sketch { bits: [u64; 4], size: Size, longest: Size }

pub fn Sketch.of(template: Template) -> Sketch {
  hashes = template.words.map(word => fnv.hash_64(word))
  var bits = [u64(0); 4]
  for at, hash in hashes {
    repeats = hashes[..at].count(earlier => earlier == hash)
    bit = Int(((hash +% u64(repeats)) *% spread) >> 56)
    bits[bit / 64] |= u64(1) << (bit % 64)
  }

  Sketch { bits, size: template.words.size, longest: template.longest }
}

// Multiplying by this odd number makes a hash's top byte depend on all of its bits.
const spread: u64 = 0x9e37_79b9_7f4a_7c15

// It's true of any two templates that fold, and of few others.
pub fn Sketch.may_fold(self, other: Sketch) -> Bool {
  needed = template.words_to_keep(max(@longest, other.longest))
  @most_shared(other) >= needed and other.most_shared(self) >= needed
}

// Each bit that the other lacks stands for at least one word that it lacks.
fn Sketch.most_shared(self, other: Sketch) -> Int {
  var lacked = 0
  for at, part in @bits { lacked += (part & ~other.bits[at]).count_ones() }
  @size - lacked
}
