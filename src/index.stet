// Finds exactly the patterns that share enough words with a template, in the same order, to fold
// with it. It knows only their words. Template.fold has the last say, since it also compares their
// levels, their colors and whether they're failed requests.
//
// Where lines share many words, each is tried against most of the patterns. So words and patterns
// are numbered here, and nothing is hashed or allocated for a pair.
import ./hits { Hits, Slot }
import ./overlap { Overlap, Word }
import ./tally { Id }
import ./template { Template }

// In weighing two ways to search, the unit is the time to count one hit. Comparing with a pattern
// takes about one for each word, and this many to fetch its entry and its words from wherever they
// are in memory. It's a rough figure. Another would change the speed, but never what's found.
const cost_of_fetching = 50

// A word, and how many times it has come before in its template. So one that's repeated is rarer
// each time, and a pattern that has it once gets one hit for it.
type Use = (Word, Size)

// `with_word[word][before]` has the patterns with that use, in order. No word leads to those that
// have none, so they're in `wordless`. `entries` are in the order of their ids, and a pattern's
// slot is its place there. `hits` and `overlap` are room for a search to work in.
pub type Index {
  numbers: Map<Text, Word> = Map(),
  with_word: List<List<List<Slot>>> = [],
  wordless: List<Id> = [],
  entries: List<Entry> = [],
  hits: Hits = Hits.new(),
  overlap: Overlap = Overlap.new(),
}

type Entry { id: Id, words: List<Word>, longest: Size }

pub fn Index.new() -> Index { Index {} }

// Lists a pattern that's newer than all the others.
pub fn Index.add(edit self, id: Id, template: Template) {
  require (@entries.last()?.id else -1) < id

  slot = Slot(@entries.size)
  words = @number_words(template)
  for (word, before) in uses_of(words) {
    edit lists = @with_word[word]
    if before == lists.size { lists.push([slot]) } else { lists[before].push(slot) }
  }

  if words.is_empty() { @wordless.push(id) }
  @entries.push(Entry { id, words, longest: template.longest })
  @hits.add_slot()
}

// Gives a pattern a template that covers the one that it had.
pub fn Index.widen(edit self, id: Id, wider: Template) {
  slot = @slot_of(id)
  @keep_words(slot, @number_words(wider))
  @entries[slot].longest = wider.longest
}

// The pattern's entry stays, since taking it out would change every later slot in all the lists.
// It's left with no words, so no search can return it.
pub fn Index.remove(edit self, id: Id) {
  slot = @slot_of(id)
  if @entries[slot].words.is_empty() { @wordless.retain(other => other != id) }
  @keep_words(slot, [])
}

fn Index.slot_of(self, id: Id) -> Slot { Slot(@entries.partition_point(entry => entry.id < id)) }

fn Index.keep_words(edit self, slot: Slot, take kept: List<Word>) {
  for (word, before) in uses_of(@entries[slot].words) {
    if before < kept.count(each => each == word) { continue }
    edit slots = @with_word[word][before]
    slots.remove(slots.partition_point(other => other < slot))
  }

  @entries[slot].words = kept
}

fn uses_of(words: [Word]) -> List<Use> {
  var all = List<Use>()
  all.reserve(words.size)
  for word in words.sorted() {
    before = if all.last() is some((last, earlier)) and last == word { earlier + 1 } else { 0 }
    all.push((word, before))
  }

  all
}

fn Index.number_words(edit self, of: Template) -> List<Word> {
  of.words.map(text => {
    word = @numbers.get_or_insert(text, Word(@with_word.size))
    if word == @with_word.size { @with_word.push([]) }
    word
  })
}

// Returns just the patterns that share enough words with it in the same order, oldest first.
pub fn Index.candidates(edit self, wanted: Template) -> List<Id> {
  if wanted.words.is_empty() { return @wordless }

  // No pattern has a word that isn't numbered.
  words = wanted.words.filter_map(text => @numbers.get(text))
  found = @with_enough(words, template.words_to_keep(wanted.longest))
  @overlap.compare_with(words, @with_word.size)
  var ids = found.filter_map(slot => {
    entry = @entries[slot]
    needed = template.words_to_keep(max(entry.longest, wanted.longest))
    is_long_enough = min(entry.words.size, words.size) >= needed
    if is_long_enough and @overlap.count(entry.words) >= needed { some(entry.id) } else { none }
  })

  ids.sort()
  ids
}

// Returns every pattern that has `needed` of the words, and some that haven't.
//
// One that does can lack only so many of them. So it has at least one of any selection that's
// larger than that, and the rarest are the quickest to try. More words narrow it down, while
// they're cheap. It's inline since a call here measured up to 3% more instructions in all.
inline fn Index.with_enough(edit self, words: [Word], needed: Size) -> List<Slot> {
  rarest_first = lists_for(words, @with_word)
  if rarest_first.size < needed { return [] }
  may_lack = rarest_first.size - needed

  // A word that most patterns have would rule out too few.
  common = @entries.size / 2
  if rarest_first[0].size > common { return List.filled_by(@entries.size, at => Slot(at)) }

  for slots in rarest_first[..may_lack + 1] { @hits.count_all(slots) }

  cost_of_comparing = words.size + cost_of_fetching
  for tried in may_lack + 1..rarest_first.size {
    (slots, left) = (rarest_first[tried], @hits.found_count())
    if left <= 1 or slots.size > min(cost_of_comparing * left, common) { break }
    @hits.narrow(slots, tried + 1 - may_lack)
  }

  @hits.finish()
}

// For each use of a word, the patterns that have it too. The shortest lists come first.
fn lists_for(words: [Word], with_word: [List<List<Slot>>]) -> List<[Slot]> {
  var lists = List<[Slot]>()
  lists.reserve(words.size)
  for (word, before) in uses_of(words) {
    if before < with_word[word].size { lists.push(with_word[word][before][..]) }
  }

  lists.sort_by(slots => slots.size)
  lists
}
