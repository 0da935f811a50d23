# Notes

## Open questions
- **How much is "most of their words"?** Taken as two thirds for two lines that meet for the first time, and more than half once a pattern has learned which of its words change.
- **What about the lines that are in a file at the start?** They're counted, and their patterns aren't new. They're in no rate, since nothing says when they were written.
- **Does "familiar" hide a burst?** Taken as no. The burst is still lifted, but below the patterns that aren't familiar.

## Rules that must always hold
1. The patterns' counts add up to the number of complete lines read, even when patterns merge.
2. Each complete line is counted once, even when its file is rotated, emptied or replaced. Half a line is never counted, or joined to another file's text.
3. A line is only folded into a pattern that keeps most of its words, and an error is never folded in with lines of another level.
4. A burst is judged against that pattern's own past. A steady pattern is never a burst, however busy it is.
5. A new or bursting pattern is never listed below a quiet one, unless it's only new and I've marked it as familiar.
6. Freezing holds the screen still, and never stops the counting.
