// Made-up words, for the scripts and for the tests in src/.

// A different word for each number. It's spelled in letters, since digits would be blanked.
pub fn spelled(number: Int) -> Text {
  var word = "id"
  for digit in "{number}".bytes { word.push(digit - '0' + 'a') }
  word
}
