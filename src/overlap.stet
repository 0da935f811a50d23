// Counts the words that one list shares with each of many others, in the same order.
//
// That's what the table in template.stet gives, but this takes 64 of the table's cells in one step
// (Crochemore and others, "A fast and practical bit-vector algorithm for the longest common
// subsequence problem", 2001).
import ./template

// A word's number. They're given out from 0 up.
pub type Word = u32

// A bit for each place in a template, in parts of 64.
const most_parts = (template.compared_words + 63) / 64
type Places = [u64; most_parts]
const nowhere: Places = [0; most_parts]

// `places[word]` says where that word is in `words`.
pub type Overlap { words: List<Word> = [], places: List<Places> = [] }

pub fn Overlap.new() -> Overlap { Overlap {} }

// Chooses the list that others are compared with. All words have to be below `vocabulary`.
pub fn Overlap.compare_with(edit self, words: [Word], vocabulary: Size) {
  require words.size <= template.compared_words

  for word in @words { @places[word] = nowhere }
  @places.grow_to(vocabulary, nowhere)
  for at, word in words { @places[word][at / 64] |= u64(1) << (at % 64) }
  @words.clear()
  @words.extend(words)
}

pub fn Overlap.count(self, other: [Word]) -> Int {
  if @words.size <= 64 { @count_in_parts<1>(other) } else { @count_in_parts<most_parts>(other) }
}

fn Overlap.count_in_parts<parts>(self, other: [Word]) -> Int {
  // Going along a row of that table, the count rises by one at some places in `words` and stays the
  // same at the rest. `no_rise` is the row for what's been seen of `other`, with a bit set where it
  // stays the same, so its clear bits add up to the count. The sum moves each rise down to the
  // first place of this word since the rise before.
  var no_rise = [u64.max_value(); parts]
  for word in other {
    places = @places[word]
    var carry = u64(0)
    for part in 0..parts {
      found = no_rise[part] & places[part]
      sum = no_rise[part] +% found +% carry
      carry = (found | (no_rise[part] & ~sum)) >> 63
      no_rise[part] = sum | (no_rise[part] & ~places[part])
    }
  }

  no_rise.sum(part => (~part).count_ones())
}
