// Free text is read in seconds, however long its lines are and however many words it draws on.
import ./common { free_text, read_within }

fn main() {
  for (fewest, most) in [(40, 60), (5, 300), (190, 200)] {
    // With only 50 words, any two lines have most of them in common, but in another order.
    for (vocabulary, lines) in [(50, 3000), (2000, 5000), (200_000, 10_000)] {
      read_within(30s, free_text(lines, fewest, most, vocabulary), "{lines.with_commas()} lines")
    }
  }
}
