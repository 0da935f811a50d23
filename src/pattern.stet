// All that's known about one group of similar lines.
import ./absence { Absence }
import ./history { History }
import ./pace { Arrival, WatchSecond }
import ./template { Template }
import ./timeline { Outlook, Stamp, Timeline }
import ./trend { Trend }

const max_samples = 5

// A complete line, the file that it's from, and when it came. It has an `absence` if it piled up
// while that file was away, and a `stamp` if --since is given. If it `is_cut`, `text` is only its
// start.
pub data Line {
  text: Str,
  is_cut: Bool = false,
  source: Str = "",
  arrival: Arrival,
  absence: Absence? = none,
  stamp: Stamp? = none,
}

pub fn Line.template(self) -> Template { Template.of_line(@text, @is_cut) }

// `number` is how many lines were read before this one.
pub data Sample { number: Size, source: Text, text: Text }

fn Line.sample(self, number: Size) -> Sample { Sample { number, source: @source, text: @text } }

// `samples` are its latest lines, the oldest first. `away` has its lines' absences. The last three
// fields are only there for the claims. They have the words that were shown when it was last
// marked, and for each line that it has counted, when it came and its template by itself.
pub type Pattern {
  pub readonly template: Template,
  pub readonly is_familiar: Bool = false,
  pub readonly count: Size,
  pub readonly first_seen: WatchSecond?,
  pub readonly history: History,
  pub readonly away: List<Absence>,
  pub readonly timeline: Timeline,
  pub readonly samples: List<Sample>,
  pub readonly marked_words: ProofOnly<List<Text>> = proof_only([]),
  pub readonly arrivals: ProofOnly<List<Arrival>>,
  pub readonly originals: ProofOnly<List<Template>>,
}
  claim @count == @arrivals.size and @count == @originals.size

  // However it's widened or merged, it keeps most of each line's words, and has its levels and
  // color. It's a failed request just if each line is.
  claim every alone in @originals { @template.covers(alone) }

  // A familiar pattern still has every word that it showed when it was marked.
  claim if @is_familiar { @template.words == @marked_words }

  // It's as old as its oldest line, and has no age if one of them was in a file at the start.
  claim (@first_seen is none) == @arrivals.has(:existing)
  claim if @first_seen is some(first) {
    (@arrivals.has(:late(first)) or @arrivals.has(:live(first))) and every arrival in @arrivals {
      arrival is :late(second) | :live(second) and first <= second
    }
  }

  // Its history has its own lines and no others, as far back as 310 seconds before the latest.
  claim every from: Int, to: Int, away: List<Absence> {
    if has_none_after(@arrivals, from + 310) {
      @history.total_between(from, to, away) == count_between(@arrivals, from, to, away)
    }
  }

// Lines that had piled up are in no period.
spec fn count_between(arrivals: [Arrival], from: Int, to: Int, away: [Absence]) -> Int {
  arrivals.count(arrival => {
    arrival is :live(second) and from <= second < to and not absence.is_in(second, away)
  })
}

spec fn has_none_after(arrivals: [Arrival], now: Int) -> Bool {
  every arrival in arrivals {
    if arrival is :live(second) { second <= now }
  }
}

spec fn Pattern.lines_in(self, second: WatchSecond) -> Int {
  @history.total_between(second, second + 1, [])
}

spec fn Pattern.was_away(self, second: Int) -> Bool { absence.is_in(second, @away) }

spec fn Line.stamps(self) -> [Stamp] {
  if @stamp is some(stamp) { [stamp] } else { [] }
}

pub fn Pattern.new(take alone: Template, first: Line, number: Size) -> Pattern {
  proved require alone == first.template()

  claim result.template == alone and result.originals == [alone]
  claim result.count == 1 and result.arrivals == [first.arrival] and not result.is_familiar
  claim result.timeline.stamps == first.stamps()
  claim result.away == if first.absence is some(away) { [away] } else { [] }

  var lines = History.new()
  if first.arrival is :live(second) { lines.add_line(second) }
  var stamps = Timeline.new()
  if first.stamp is some(stamp) { stamps.add(stamp) }
  proof template.covers_itself(alone)
  Pattern {
    template: alone,
    count: 1,
    first_seen: first.arrival.second(),
    history: lines,
    away: if first.absence is some(away) { [away] } else { [] },
    timeline: stamps,
    samples: [first.sample(number)],
    arrivals: proof_only([first.arrival]),
    originals: proof_only([alone]),
  }
}

pub fn Pattern.add(edit self, alone: Template, line: Line, number: Size) {
  proved require alone == line.template() and @template.covers(alone)

  claim @template == old @template and @originals == old @originals + [alone]
  claim @count == old @count + 1 and @arrivals == old @arrivals + [line.arrival]
  claim @timeline.stamps == old @timeline.stamps + line.stamps()
  claim @is_familiar == old @is_familiar and @marked_words == old @marked_words

  // A line is in the rate of the second that it arrived in, unless it had piled up.
  claim match line.arrival {
    :live(now) => every second: WatchSecond {
      if second >= now - history.kept_seconds {
        @lines_in(second) == (old self).lines_in(second) + (if second == now { 1 } else { 0 })
      }
    }
    else => identical(@history, old @history)
  }

  // Its past loses the seconds in which this line's file was away, and no others.
  claim match line.absence {
    some(away) => every second: Int {
      if second >= away.last - 310 {
        @was_away(second) == ((old self).was_away(second) or away.first <= second <= away.last)
      }
    }
    none => @away == old @away
  }

  @count += 1
  @arrivals = proof_only(@arrivals + [line.arrival])
  @originals = proof_only(@originals + [alone])
  @first_seen = earlier(@first_seen, line.arrival.second())
  if line.arrival is :live(second) { @history.add_line(second) }
  if line.absence is some(away) { absence.add(edit @away, away) }
  if line.stamp is some(stamp) { @timeline.add(stamp) }
  if @samples.size == max_samples { @samples.remove(0) }
  @samples.push(line.sample(number))
}

// A mark is for the words that the user saw, and goes when one of them does. A pattern never gains
// a word, so any difference is a loss.
fn keeps_mark(now: Template, seen: [Text]) -> Bool { now.words == seen }

// `shown` are the words that the user saw, on a board that may be out of date.
pub fn Pattern.mark(edit self, shown: [Text]) {
  claim @is_familiar == (@template.words == shown) and @marked_words == shown
  claim identical(self, Pattern {
    ..old self,
    is_familiar: @is_familiar,
    marked_words: @marked_words,
  })

  @is_familiar = keeps_mark(@template, shown)
  @marked_words = proof_only(copy shown)
}

pub fn Pattern.unmark(edit self) {
  claim identical(self, Pattern { ..old self, is_familiar: false })

  @is_familiar = false
}

pub fn Pattern.widen(edit self, take wider: Template) {
  proved require wider.covers(@template)

  claim identical(self, Pattern { ..old self, template: wider, is_familiar: @is_familiar })
  claim @is_familiar == (old @is_familiar and wider.words == old @template.words)

  prove every alone in @originals { wider.covers(alone) } by {
    template.covering_carries_over(wider, @template, alone)
  }

  @is_familiar = @is_familiar and keeps_mark(wider, @template.words)
  @template = wider
}

pub fn Pattern.absorb(edit self, other: Pattern) {
  proved require @template.covers(other.template)

  claim @template == old @template and @originals == old @originals + other.originals
  claim @count == old @count + other.count and @arrivals == old @arrivals + other.arrivals
  claim every second: WatchSecond {
    @lines_in(second) == (old self).lines_in(second) + other.lines_in(second)
  }

  claim @away == old @away + other.away and @marked_words == old @marked_words
  claim @timeline.stamps == old @timeline.stamps + other.timeline.stamps

  // A merge never makes lines familiar that the user hasn't marked, or keeps a mark without its
  // words.
  claim @is_familiar
    == (old @is_familiar and other.is_familiar and @template.words == other.template.words)

  prove every alone in other.originals { @template.covers(alone) } by {
    template.covering_carries_over(@template, other.template, alone)
  }

  @count += other.count
  @originals = proof_only(@originals + other.originals)
  @arrivals = proof_only(@arrivals + other.arrivals)
  @is_familiar = @is_familiar and other.is_familiar and keeps_mark(@template, other.template.words)
  @first_seen = earlier(@first_seen, other.first_seen)
  @history.merge(other.history)
  @away.extend(other.away)
  @timeline.merge(other.timeline)
  all = (@samples + other.samples).sorted_by(sample => sample.number)
  @samples = copy all.last_items(max_samples)
}

// None stands for a time before the start.
fn earlier(a: WatchSecond?, b: WatchSecond?) -> WatchSecond? { min(try a, try b) }

pub fn Pattern.trend(self, now: WatchSecond) -> Trend {
  // It compares this pattern's last ten seconds with as much of five minutes as it had before them,
  // less the seconds in which its file was away and the lines in those.
  spec age = max(min(now - 10 - (@first_seen else 0), 300), 0)
  claim result.recent.seconds == min(now, 10)
  claim result.past.seconds
    == range_list(now - 10 - age, now - 10).count(second => not @was_away(second))
  claim if has_none_after(@arrivals, now) {
    result.recent.lines == count_between(@arrivals, now - 10, now, [])
      and result.past.lines == count_between(@arrivals, now - 10 - age, now - 10, @away)
  }

  trend.of(@history, @first_seen else 0, now, @away)
}

pub fn Pattern.trend_since(self, outlook: Outlook) -> Trend {
  @timeline.trend(outlook.now, @away.map(away => outlook.seconds_of(away)))
}
