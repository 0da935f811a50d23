import random

// The textbook table, a row at a time.
fn slow_count(a: [Word], b: [Word]) -> Int {
  var row = List.filled(b.size + 1, 0)
  for mine in a {
    var next: List<Int> = [0]
    for at, theirs in b {
      next.push(if mine == theirs { row[at] + 1 } else { max(row[at + 1], next[at]) })
    }

    row = next
  }

  row[b.size]
}

test "it counts the words that are shared in order, whatever it was used for before" (seed: u16) {
  var rng = random.new(seed), overlap = Overlap.new()
  for size in [200, 0, 1, 63, 64, 65, 128, 129, rng.below(201)] {
    vocabulary = [1, 2, 20, 300][rng.below(4)]
    words = List.filled_by(size, _ => Word(rng.below(vocabulary)))
    other = List.filled_by(rng.below(201), _ => Word(rng.below(vocabulary)))
    overlap.compare_with(words, vocabulary)
    expect overlap.count(other) == slow_count(words, other) and overlap.count(words) == size
  }
}
