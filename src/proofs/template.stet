// Lemmas about when one template covers another.
part of template

pub proof fn covers_itself(template: Template) {
  claim template.covers(template)

  subsequence_of_itself(template.words)
}

pub proof fn covering_carries_over(widest: Template, wide: Template, narrow: Template) {
  require widest.covers(wide) and wide.covers(narrow)

  claim widest.covers(narrow)

  subsequence_carries_over(widest.words, wide.words, narrow.words)
}

proof fn subsequence_of_itself(words: [Text]) { claim is_subsequence(words, words) }

proof fn subsequence_carries_over(a: [Text], b: [Text], c: [Text]) {
  claim if is_subsequence(a, b) and is_subsequence(b, c) { is_subsequence(a, c) }
  decreases c.size

  if a.is_empty() or b.is_empty() or c.is_empty() { return }
  subsequence_carries_over(a, b, c[..c.size - 1])
  subsequence_carries_over(a, b[..b.size - 1], c[..c.size - 1])
  subsequence_carries_over(a[..a.size - 1], b[..b.size - 1], c[..c.size - 1])
}
