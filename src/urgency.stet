// The rule for a line's color. A failed request is an error. Otherwise a JSON line's own level
// decides, and if it has none, the first level that the line names.
import ./json_key
import ./level { Level }
import ./shape

// Red, yellow and the usual color.
pub type Urgency = error | warning | ordinary

// Takes a line as it was written, and the levels that it names.
pub fn of(line: Str, named: [Level], is_failed_request: Bool) -> Urgency {
  claim if is_failed_request { result is :error }

  if is_failed_request { return :error }
  match own_level(line) else named.first() {
    some(:error) => :error
    some(:warning) => :warning
    some(:info | :debug) | none => :ordinary
  }
}

// The level that a JSON line names under its own first "level" key. Colors that are written out are
// only taken from the value, since in JSON within JSON that would leave a stray backslash.
fn own_level(line: Str) -> Level? {
  if not line.has('{') { return none }  // Most lines needn't be copied.
  json = shape.without_sequences(line)
  value = try json_key.after_own(json, `"level"`)
  (name, some(_)) = (try value.strip_prefix(`"`)).cut('"') else return none
  level.of_name(shape.without_colors(name))
}
