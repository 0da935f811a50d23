// The patterns and their counts. This module doesn't choose where a line goes. It makes sure that
// no choice can lose a line or count it twice.
import ./pattern { Line, Pattern }
import ./template { Template }

// A pattern is known by how many lines were read before its first, so older ones have lower ids.
pub type Id = Size

// The patterns are Frozen so that the screen can hold on to them without a copy.
pub type Tally {
  pub readonly patterns: Map<Id, Frozen<Pattern>> = Map(),
  pub readonly lines_read: Size = 0,
  merged_into: Map<Id, Id> = Map(),
}
  // The counts add up to the number of lines read.
  claim @patterns.values().sum(each => each.count) == @lines_read

  claim every id, _ in @patterns { id < @lines_read }

pub fn Tally.new() -> Tally {
  claim result.lines_read == 0

  Tally {}
}

// Counts a line as the first of a new pattern.
pub fn Tally.start(edit self, take alone: Template, line: Line) -> Id {
  proved require alone == line.template()

  claim @lines_read == old @lines_read + 1
  claim not (old @patterns).has(result) and @patterns[result].count == 1

  id = @lines_read
  @patterns[id] = Frozen.of(Pattern.new(alone, line, @lines_read))
  @lines_read += 1
  id
}

// Counts a line in a pattern that's already there.
pub fn Tally.count_in(edit self, id: Id, alone: Template, line: Line) {
  require @patterns.has(id)
  proved require alone == line.template() and @patterns[id].template.covers(alone)

  claim @lines_read == old @lines_read + 1
  claim @patterns[id].count == (old @patterns)[id].count + 1

  @patterns[id].edit_value(each => each.add(alone, line, @lines_read))
  @lines_read += 1
}

pub fn Tally.widen(edit self, id: Id, template: Template) {
  require @patterns.has(id)
  proved require template.covers(@patterns[id].template)

  claim @lines_read == old @lines_read
  claim @patterns.has(id) and @patterns[id].template == template
  claim every other: Id {
    other == id or identical(@patterns.get(other), (old @patterns).get(other))
  }

  @patterns[id].edit_value(each => each.widen(template))
}

// Moves the newer pattern's lines into the older one.
pub fn Tally.merge(edit self, older: Id, newer: Id) {
  require older < newer and @patterns.has(older) and @patterns.has(newer)
  proved require @patterns[older].template.covers(@patterns[newer].template)

  claim @lines_read == old @lines_read and not @patterns.has(newer)
  claim @patterns[older].count == (old @patterns)[older].count + (old @patterns)[newer].count

  gone = @patterns.swap_remove(newer) else panic("it's required to be there")
  @patterns[older].edit_value(each => each.absorb(gone.value))
  @merged_into[newer] = older
}

pub fn Tally.mark(edit self, id: Id, shown: [Text]) {
  claim @lines_read == old @lines_read

  @patterns[@current_id(id)].edit_value(each => each.mark(shown))
}

pub fn Tally.unmark(edit self, id: Id) {
  claim @lines_read == old @lines_read

  @patterns[@current_id(id)].edit_value(each => each.unmark())
}

// Returns the pattern that now has the lines of the one that had this id.
pub fn Tally.current_id(self, id: Id) -> Id {
  var current = id
  while @merged_into.get(current) is some(older) { current = older }
  current
}
