// Finds exactly the patterns that share enough words with a template, in the same order, to fold
// with it. It knows only their words. Template.fold has the last say, since it also compares their
// levels, their colors and whether they're failed requests.
//
// Where lines share many words, each is tried against most of the patterns. So words and patterns
// are numbered here, and nothing is hashed or allocated for a pair.
import ./overlap { Overlap, Word }
import ./tally { Id }
import ./template { Template }

// A pattern's place in `entries`.
type Slot = u32

// Comparing with a pattern costs about as much as counting a hit for each word, and this many more.
const cost_of_fetching = 50

// A word, and how many times it has come before in its template. So one that's repeated is rarer
// each time, and a pattern that has it once gets one hit for it.
type Use = (Word, Size)

// `with_word[word][before]` has the patterns with that use, in order. No word leads to those that
// have none, so they're in `wordless`. `entries` are in the order of their ids. `hits` is room for
// a search to count each pattern's words in, and is all 0 between searches.
pub type Index {
  numbers: Map<Text, Word> = Map(),
  with_word: List<List<List<Slot>>> = [],
  wordless: List<Id> = [],
  entries: List<Entry> = [],
  hits: List<u8> = [],
  overlap: Overlap = Overlap.new(),
}

type Entry { id: Id, words: List<Word>, longest: Size }

pub fn Index.new() -> Index { Index {} }

// Lists a pattern that's newer than all the others.
pub fn Index.add(edit self, id: Id, template: Template) {
  require (@entries.last()?.id else -1) < id

  slot = Slot(@entries.size)
  words = @number_words(template)
  for (word, before) in uses_of(words) {
    edit lists = @with_word[word]
    if before == lists.size { lists.push([slot]) } else { lists[before].push(slot) }
  }

  if words.is_empty() { @wordless.push(id) }
  @entries.push(Entry { id, words, longest: template.longest })
  @hits.push(0)
}

// Gives a pattern a template that covers the one that it had.
pub fn Index.widen(edit self, id: Id, wider: Template) {
  slot = @slot_of(id)
  @keep_words(slot, @number_words(wider))
  @entries[slot].longest = wider.longest
}

// The pattern's entry stays, since taking it out would change every later slot in all the lists.
// It's left with no words, so no search can return it.
pub fn Index.remove(edit self, id: Id) {
  slot = @slot_of(id)
  if @entries[slot].words.is_empty() { @wordless.retain(other => other != id) }
  @keep_words(slot, [])
}

fn Index.slot_of(self, id: Id) -> Slot { Slot(@entries.partition_point(entry => entry.id < id)) }

fn Index.keep_words(edit self, slot: Slot, take kept: List<Word>) {
  for (word, before) in uses_of(@entries[slot].words) {
    if before < kept.count(each => each == word) { continue }
    edit slots = @with_word[word][before]
    slots.remove(slots.partition_point(other => other < slot))
  }

  @entries[slot].words = kept
}

fn uses_of(words: [Word]) -> List<Use> {
  var all = List<Use>()
  for word in words.sorted() {
    before = if all.last() is some((last, earlier)) and last == word { earlier + 1 } else { 0 }
    all.push((word, before))
  }

  all
}

fn Index.number_words(edit self, of: Template) -> List<Word> {
  of.words.map(text => {
    word = @numbers.get_or_insert(text, Word(@with_word.size))
    if word == @with_word.size { @with_word.push([]) }
    word
  })
}

// Returns just the patterns that share enough words with it in the same order, oldest first.
pub fn Index.candidates(edit self, wanted: Template) -> List<Id> {
  if wanted.words.is_empty() { return @wordless }

  // No pattern has a word that isn't numbered.
  words = wanted.words.filter_map(text => @numbers.get(text))
  found = @with_enough(words, template.words_to_keep(wanted.longest))
  @overlap.compare_with(words, @with_word.size)
  var ids = found.filter_map(slot => {
    entry = @entries[slot]
    needed = template.words_to_keep(max(entry.longest, wanted.longest))
    is_long_enough = min(entry.words.size, words.size) >= needed
    if is_long_enough and @overlap.count(entry.words) >= needed { some(entry.id) } else { none }
  })

  ids.sort()
  ids
}

// Returns every pattern that has `needed` of the words, and some that haven't.
//
// One that does can lack only so many of them. So it has at least one of any selection that's
// larger than that, and the rarest are the quickest to try. More words narrow it down, while
// they're cheap.
fn Index.with_enough(edit self, words: [Word], needed: Size) -> List<Slot> {
  var rarest_first = List<[Slot]>()
  for (word, before) in uses_of(words) {
    if before < @with_word[word].size { rarest_first.push(@with_word[word][before][..]) }
  }

  if rarest_first.size < needed { return [] }
  may_lack = rarest_first.size - needed
  rarest_first.sort_by(slots => slots.size)

  // A word that most patterns have would rule out too few.
  common = @entries.size / 2
  if rarest_first[0].size > common { return List.filled_by(@entries.size, at => Slot(at)) }

  cost_of_comparing = words.size + cost_of_fetching
  var found = List<Slot>()
  for tried, slots in rarest_first {
    if tried <= may_lack {
      count_all(edit @hits, slots, edit found)
    } else if found.size > 1 and slots.size <= min(cost_of_comparing * found.size, common) {
      count_found(edit @hits, slots)
      drop_below(tried + 1 - may_lack, edit @hits, edit found)
    } else {
      break
    }
  }

  for slot in found { @hits[slot] = 0 }
  found
}

// Most of a search's time is in these three. They don't branch, since the hits can't be predicted.
fn count_all(edit hits: [u8], slots: [Slot], edit found: List<Slot>) {
  var size = found.size
  found.grow_by(slots.size, 0)
  for slot in slots {
    found[size] = slot
    size += Int(hits[slot] == 0)
    hits[slot] += 1
  }

  found.truncate(size)
}

fn count_found(edit hits: [u8], slots: [Slot]) {
  for slot in slots { hits[slot] += u8(hits[slot] > 0) }
}

fn drop_below(fewest: Int, edit hits: [u8], edit found: List<Slot>) {
  var size = 0
  for at in 0..found.size {
    slot = found[at]
    is_kept = hits[slot] >= fewest
    found[size] = slot
    size += Int(is_kept)
    hits[slot] *= u8(is_kept)
  }

  found.truncate(size)
}
