// The moment when the trouble began, as --since gives it.
import time { TimeOfDay }
import zone { LocalTime, Zone }

const longest_ago = 24h

// An old pattern's fixed past is this long, and ends at the onset.
pub const past_length = 300s

pub type When = ago(Duration) | at(TimeOfDay)

pub When is Shown, FromText {
  misfit = "must be a whole number with s, m or h, up to 24h, or a local HH:MM or HH:MM:SS"

  fn text(self) -> Text {
    match self {
      :ago(length) => "{length.seconds()}s"
      :at(time_of_day) => "{time_of_day}"
    }
  }

  fn read(text: Str) -> When? {
    if text.has(':') {
      // The library would also take milliseconds.
      return if text.has('.') { none } else { :at(try TimeOfDay.parse(text)) }
    }

    letter = try text.bytes.last()
    unit = match letter {
      's' => 1s
      'm' => 1m
      'h' => 1h
      else => return none
    }

    count = try text.bytes[..text.size - 1].parse_digits(10)
    if count <= longest_ago / unit { :ago(count * unit) } else { none }
  }
}

// `moment` is a whole second, so that a line that has the time in the header isn't before it.
pub data Onset { moment: Moment, local: Zone }

pub fn Onset.new(when: When, start: Moment, take local: Zone) -> Onset {
  moment = match when {
    :ago(length) => start.round_down(1s) - length
    :at(time_of_day) => latest(time_of_day, start, local)
  }

  Onset { moment, local }
}

// The last time that the clocks showed this, up to `start`. When they change, they may skip it on
// one day, show it twice, or go back across midnight.
fn latest(time_of_day: TimeOfDay, start: Moment, local: Zone) -> Moment {
  today = local.to_local(start).date
  var moments = List<Moment>()
  for date in [-2, -1, 0, 1].filter_map(days => today.plus_days(days)) {
    match local.to_moment(LocalTime { date, time: time_of_day }) {
      :unique(moment) => moments.push(moment)
      :ambiguous(first, second) => moments.extend([first, second])
      :skipped(_, _) => {}
    }
  }

  moments.filter(moment => moment <= start).max()
    else panic("no zone skips a time two days running")
}

// A moment as the local clocks show it.
pub fn Onset.clock_text(self, moment: Moment) -> Text { @local.format("%H:%M:%S", moment) }
