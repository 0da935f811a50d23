// Finds the few patterns that a template may fold with, and never leaves out one that it does.
//
// Where lines share many words, each is tried against most of the patterns. So words and patterns
// are numbered here, and nothing is hashed or allocated for a pair.
import ./sketch { Sketch }
import ./tally { Id }
import ./template { Template }

// A word's place in `with_word`, and a pattern's in `entries`.
type Word = u32
type Slot = u32

// `with_word` has the patterns that contain each word, in order. Those that have no words are under
// "". `entries` are in the order of their ids. `hits` is room for a search to count each pattern's
// words in, and is all 0 between searches.
pub type Index {
  numbers: Map<Text, Word> = Map(),
  with_word: List<List<Slot>> = [],
  entries: List<Entry> = [],
  hits: List<u8> = [],
}

type Entry { id: Id, words: List<Word>, sketch: Sketch }

pub fn Index.new() -> Index { Index {} }

// Lists a pattern that's newer than all the others.
pub fn Index.add(edit self, id: Id, template: Template) {
  require (@entries.last()?.id else -1) < id

  slot = Slot(@entries.size)
  words = @number_words(template)
  for word in words {
    edit slots = @with_word[word]
    if slots.last() != some(slot) { slots.push(slot) }  // A word can be in a template twice.
  }

  @entries.push(Entry { id, words, sketch: Sketch.of(template) })
  @hits.push(0)
}

// Gives a pattern a template that covers the one that it had.
pub fn Index.widen(edit self, id: Id, wider: Template) {
  slot = @slot_of(id)
  @keep_words(slot, @number_words(wider))
  @entries[slot].sketch = Sketch.of(wider)
}

pub fn Index.remove(edit self, id: Id) { @keep_words(@slot_of(id), []) }

fn Index.slot_of(self, id: Id) -> Slot { Slot(@entries.partition_point(entry => entry.id < id)) }

fn Index.keep_words(edit self, slot: Slot, take kept: List<Word>) {
  for word in @entries[slot].words {
    if kept.has(word) { continue }
    edit slots = @with_word[word]
    at = slots.partition_point(other => other < slot)
    if slots.get(at) == some(slot) { slots.remove(at) }
  }

  @entries[slot].words = kept
}

const no_words: List<Text> = [""]

fn listed_words(of: Template) -> [Text] {
  if of.words.is_empty() { no_words } else { of.words }
}

fn Index.number_words(edit self, of: Template) -> List<Word> {
  listed_words(of).map(text => {
    word = @numbers.get_or_insert(text, Word(@with_word.size))
    if word == @with_word.size { @with_word.push([]) }
    word
  })
}

// Returns the patterns that are worth comparing word by word, the oldest first.
pub fn Index.candidates(edit self, wanted: Template) -> List<Id> {
  // No pattern has a word that isn't numbered.
  words = listed_words(wanted).filter_map(text => @numbers.get(text))
  sketch = Sketch.of(wanted)
  var found = @with_enough(words, max(template.words_to_keep(wanted.longest), 1))
  found.retain(slot => sketch.may_fold(@entries[slot].sketch))
  found.sorted().map(slot => @entries[slot].id)
}

// Returns every pattern that has `needed` of the words, and some that haven't.
//
// One that does can lack only so many of them. So it has at least one of any selection that's
// larger than that, and the rarest are the quickest to try. More words narrow it down, while
// they're cheap.
fn Index.with_enough(edit self, words: [Word], needed: Size) -> List<Slot> {
  may_lack = words.size - needed
  cost_of_comparing = words.size * words.size
  var found = List<Slot>()
  for tried, word in words.sorted_by(each => @with_word[each].size) {
    slots = @with_word[word]
    if tried <= may_lack {
      for slot in slots {
        if @hits[slot] == 0 { found.push(slot) }
        @hits[slot] += 1
      }
    } else if found.size > 1 and slots.size <= cost_of_comparing * found.size {
      for slot in slots { @hits[slot] += u8(@hits[slot] > 0) }
      found.retain(slot => {
        if tried + 1 - @hits[slot] > may_lack { @hits[slot] = 0 }
        @hits[slot] > 0
      })
    } else {
      break
    }
  }

  for slot in found { @hits[slot] = 0 }
  found
}
