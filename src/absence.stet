// The seconds in which a file went unread. They say nothing of how busy its patterns were.
import ./history { Second }

// The seconds at both ends are part of it, since some of their lines may have piled up.
pub data Absence { first: Second, last: Second }

pub fn includes(absences: [Absence], second: Int) -> Bool {
  absences.any(absence => absence.first <= second <= absence.last)
}

// Adds an absence, and forgets those that are too old to be in any past.
pub fn add(edit absences: List<Absence>, added: Absence) {
  claim every second: Int {
    if second >= added.last - 310 {
      includes(absences, second)
        == (includes(old absences, second) or added.first <= second <= added.last)
    }
  }

  if absences.has(added) { return }
  absences.retain(absence => absence.last >= added.last - history.kept_seconds)
  absences.push(added)
}

// The number of seconds from `from` until `to` that are in none of the absences.
pub fn seconds_outside(absences: [Absence], from: Second, to: Second) -> Int {
  require from <= to

  claim result == range_list(from, to).count(second => not includes(absences, second))

  // This is so of nearly every pattern, and each is asked twice a second.
  if absences.all(absence => absence.last < from) { return to - from }
  var seconds = 0
  for second in from..to {
    if not includes(absences, second) { seconds += 1 }
  }

  seconds
}
