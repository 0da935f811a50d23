// Counts the words that one list shares with each of many others, in the same order.
//
// That's what the table in template.stet gives, but this takes 64 of the table's cells in one step
// (Crochemore and others, "A fast and practical bit-vector algorithm for the longest common
// subsequence problem", 2001).
import ./template

// A word's number. They're given out from 0 up.
pub type Word = u32

// A bit for each place in a template, in parts of 64.
const most_parts = (template.compared_words + 63) / 64
type Places = [u64; most_parts]
const nowhere: Places = [0; most_parts]

// `places[word]` says where that word is in `words`.
pub type Overlap { words: List<Word> = [], places: List<Places> = [] }

pub fn Overlap.new() -> Overlap { Overlap {} }

// Chooses the list that others are compared with. All words have to be below `vocabulary`.
pub fn Overlap.compare_with(edit self, words: [Word], vocabulary: Size) {
  require words.size <= template.compared_words

  for word in @words { @places[word] = nowhere }
  @places.grow_to(vocabulary, nowhere)
  for at, word in words { @places[word][at / 64] |= u64(1) << (at % 64) }
  @words.clear()
  @words.extend(words)
}

pub fn Overlap.count(self, other: [Word]) -> Int {
  if @words.size <= 64 { @count_in_parts<1>(other) } else { @count_in_parts<most_parts>(other) }
}

fn Overlap.count_in_parts<parts>(self, other: [Word]) -> Int {
  // A bit is clear at each place where one more of `words` is shared with what's been seen of
  // `other`. The sum moves a clear bit down to the first place of this word since the one before.
  var flat = [u64.max_value(); parts]
  for word in other {
    places = @places[word]
    var carry = u64(0)
    for part in 0..parts {
      found = flat[part] & places[part]
      sum = flat[part] +% found +% carry
      carry = (found | (flat[part] & ~sum)) >> 63
      flat[part] = sum | (flat[part] & ~places[part])
    }
  }

  flat.sum(part => (~part).count_ones())
}
