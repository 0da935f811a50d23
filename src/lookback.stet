// Stamps each line for --since: by its written time until the first LIVE, and then by the clock.
import ./follow { Batch, Source }
import ./onset { Onset }
import ./pace { Arrival }
import ./survey { ShortLogs, Survey }
import ./timeline { Outlook, Stamp, Start, second_of }

// `settled` is none until all the lines that were there at the start have been counted.
pub type Lookback { pub readonly onset: Onset, survey: Survey, settled: Settled? = none }

// `live_at` is when the watch's clock started.
type Settled { live_at: Moment, short: ShortLogs }

pub fn Lookback.new(take onset: Onset, followed: [Text]) -> Lookback {
  Lookback { onset, survey: Survey.new(followed) }
}

// Returns a stamp for each line of a batch that was read at `now`, or `watched` on the watch's
// clock.
pub fn Lookback.stamps(
  edit self,
  batch: Batch,
  arrival: Arrival,
  now: Moment,
  watched: Duration,
) -> List<Stamp> {
  source = @survey.source_number(batch.source)
  settled = @settled else {
    times = @survey.time_lines(batch, @onset, now)
    return times.map(time => Stamp.written(source, time, @onset.moment, now))
  }

  second = second_of(settled.live_at + watched)
  stamp = Stamp {
    source,
    era: :after(Start { time: now, second }),
    second: if arrival is :live(_) { some(second) } else { none },
  }

  List.filled(batch.lines.size, stamp)
}

// Call this when all the lines of a round that was read at `now` have been counted.
pub fn Lookback.finish_round(edit self, sources: [Source], is_live: Bool, now: Moment) {
  if @settled is not none { return }
  @survey.note_sources(sources, is_live)
  if is_live {
    @settled = Settled { live_at: now, short: @survey.short_logs(@onset.moment) }
  }
}

// There's none before the first LIVE, since half a log would give false tags.
pub fn Lookback.outlook(self, watched: Duration) -> Outlook? {
  settled = try @settled
  Outlook {
    start: second_of(settled.live_at),
    now: second_of(settled.live_at + watched),
    short: settled.short,
  }
}
