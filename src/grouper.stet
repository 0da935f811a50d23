// Chooses a pattern for each line, and merges patterns that have become alike.
import ./index { Index }
import ./pattern { Line }
import ./tally { Id, Tally }
import ./template { Template }

// A line that's only loosely like one pattern may be a different message. If it's loosely like this
// many, they're one message with several parts that change.
const crowd = 4

// `stages` has the words that a pattern has had, and those of the patterns that were merged into
// it. A pattern that's still as it began has no entry.
pub type Grouper {
  pub readonly tally: Tally = Tally.new(),
  index: Index = Index.new(),
  stages: Map<Id, List<Stage>> = Map(),
}

// The words that a pattern was left with by the line whose number is `since`.
type Stage { since: Size, words: List<Text> }

// A pattern that a template folds with, and the template that would cover both.
type Match { id: Id, both: Template, is_close: Bool }

pub fn Grouper.new() -> Grouper { Grouper {} }

pub fn Grouper.add_line(edit self, line: Line) {
  claim @tally.lines_read == old @tally.lines_read + 1

  _ = @place(line.template(), line)
}

pub fn Grouper.mark(edit self, id: Id, shown: [Text]) { @tally.mark(id, shown) }

pub fn Grouper.unmark(edit self, id: Id) { @tally.unmark(id) }

// Counts a line in the pattern that suits it best, or else in a new one, and returns that pattern.
fn Grouper.place(edit self, take alone: Template, line: Line) -> Id {
  proved require alone == line.template()

  claim @tally.lines_read == old @tally.lines_read + 1

  var matches = @matches(alone)
  if matches.size < crowd or matches.any(found => found.is_close) {
    matches.retain(found => found.is_close)
  }

  // Most lines have one match, and ranking it would search its stages for nothing.
  chosen = if matches.size == 1 {
    some(0)
  } else {
    matches.find_min_by(found => @rank(found, alone))
  }

  at = chosen else {
    id = @tally.start(alone, line)
    @index.add(id, @tally.patterns[id].template)
    return id
  }

  best = matches[at]
  has_lost_words = @loses_words(best)
  number = @tally.lines_read
  @widen(best.id, best.both, number)
  @tally.count_in(best.id, alone, line)
  if has_lost_words { @merge_alike(best.id, number) } else { best.id }
}

// The lowest is the best. A pattern that already covers the line is better than one that would have
// to lose words. Of those that do, the first to have covered it is where it has gone before, if it
// has come before. So a line stays with its pattern, though no line is remembered.
fn Grouper.rank(self, found: Match, alone: Template) -> (Bool, Int, Id) {
  if @loses_words(found) { return (true, -found.both.words.size, found.id) }
  (false, @covered_since(found.id, alone), found.id)
}

// The number of the line from which on a pattern has covered this one, as it now must.
fn Grouper.covered_since(self, id: Id, alone: Template) -> Size {
  stages = @stages.get(id) else return id
  first = stages.first_where(stage => alone.has_in_order(stage.words))
  first?.since else panic("the words that it has now are one of its stages")
}

// Removes and returns a pattern's stages, the oldest first.
fn Grouper.take_stages(edit self, id: Id) -> List<Stage> {
  @stages.swap_remove(id) else [Stage { since: id, words: @template(id).words }]
}

fn Grouper.loses_words(self, found: Match) -> Bool {
  found.both.words.size < @template(found.id).words.size
}

// Merges a pattern that has just lost words with all that are now like it, and returns the result.
// `number` is that of the line which it lost them to.
fn Grouper.merge_alike(edit self, changed: Id, number: Size) -> Id {
  claim @tally.lines_read == old @tally.lines_read

  // Patterns that are only loosely alike may be different messages, so they never merge.
  claim before Tally.merge(_, _, _) {
    last Grouper.match_with returned some(found) and found.is_close
  }

  var id = changed
  loop {
    others = @matches(@template(id))
      .filter(found => found.is_close and found.id != id)
      .map(found => found.id)
    if others.is_empty() { return id }
    for other in others {
      // An earlier merge in this round may have changed the template.
      found = @match_with(other, @template(id)) else continue
      if not found.is_close { continue }

      (older, newer) = (min(id, other), max(id, other))
      prove found.both.covers(@template(older)) and found.both.covers(@template(newer))

      @index.remove(newer)
      stages = @take_stages(older) + @take_stages(newer)
      @stages[older] = stages.sorted_by(stage => stage.since)
      @widen(older, found.both, number)
      proof template.covers_itself(found.both)
      @tally.merge(older, newer)
      id = older
    }
  }
}

fn Grouper.widen(edit self, id: Id, both: Template, number: Size) {
  proved require @tally.patterns.has(id) and both.covers(@template(id))

  claim @tally.lines_read == old @tally.lines_read
  claim @tally.patterns.has(id) and @template(id) == both
  claim every other: Id {
    other == id or identical(@tally.patterns.get(other), (old @tally.patterns).get(other))
  }

  if both == @template(id) { return }
  if both.words.size < @template(id).words.size {
    stages = @take_stages(id) + [Stage { since: number, words: both.words }]
    @stages[id] = stages
  }

  @tally.widen(id, both)
  @index.widen(id, both)
}

fn Grouper.template(self, id: Id) -> read Template { @tally.patterns[id].template }

// Returns every pattern that folds with `wanted`, the oldest first.
fn Grouper.matches(edit self, wanted: Template) -> List<Match> {
  claim identical(@tally, old @tally)
  claim every found in result {
    @tally.patterns.has(found.id)
      and found.both.covers(@template(found.id))
      and found.both.covers(wanted)
  }

  @index.candidates(wanted).filter_map(id => @match_with(id, wanted))
}

fn Grouper.match_with(self, id: Id, wanted: Template) -> Match? {
  claim if result is some(found) {
    found.id == id
      and @tally.patterns.has(id)
      and found.both.covers(@template(id))
      and found.both.covers(wanted)
  }

  both = try @template(id).fold(wanted)
  Match { id, is_close: @template(id).is_close(wanted, both), both }
}
