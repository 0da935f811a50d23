// The seconds in which a file went unread. They say nothing of how busy its patterns were.
import ./history { Second }

// The seconds at both ends are part of it, since some of their lines may have piled up.
pub data Absence { first: Second, last: Second }

pub spec fn is_in(second: Int, absences: [Absence]) -> Bool {
  any absence in absences { absence.first <= second <= absence.last }
}

pub fn includes(absences: [Absence], second: Second) -> Bool {
  claim result == is_in(second, absences)

  absences.any(absence => absence.first <= second <= absence.last)
}

// Adds an absence, and forgets those that are too old to be in any past.
pub fn add(edit absences: List<Absence>, added: Absence) {
  claim every second: Int {
    if second >= added.last - 310 {
      is_in(second, absences)
        == (is_in(second, old absences) or added.first <= second <= added.last)
    }
  }

  if absences.has(added) { return }
  absences.retain(absence => absence.last >= added.last - history.kept_seconds)
  absences.push(added)
}

// The number of seconds from `from` until `to` that are in none of the absences.
pub fn seconds_outside(absences: [Absence], from: Second, to: Second) -> Int {
  require from <= to

  claim result == range_list(from, to).count(second => not is_in(second, absences))

  // This is so of nearly every pattern, and each is asked twice a second.
  if absences.all(absence => absence.last < from) { return to - from }
  var seconds = 0
  for second in from..to {
    if not includes(absences, second) { seconds += 1 }
  }

  seconds
}
