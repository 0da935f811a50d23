# Notes

## Open questions
- **Is a message steady if it only began a minute ago?** Taken as no, once its pattern has merged with an old, quiet one. The merged pattern has the older one's past, so a row that was NEW can turn into a BURST, as if its lines had gone to the old pattern all along. The alternative is to drop the past from before it began, but then it would be neither new nor a burst, and would sink.
- **Has a name been away if it has never been read?** Taken as yes, from the start. So when it first appears, the patterns in it lose their past up to then, and can't burst for 20 seconds. The alternative is to keep that past, and then a steady pattern that's also in an older file shows as a burst.

## Rules that must always hold
1. The patterns' counts add up to the number of complete lines read, even when patterns merge.
2. Each complete line is counted once, even when its file is rotated, emptied or replaced. Half a line is never counted, or joined to another file's text.
3. A line is only folded into a pattern that keeps most of its words, and an error is never folded in with lines of another level. Only the forms that are listed below, in a line's first 4,096 bytes, are levels.
4. A burst is judged against that pattern's own past. A steady pattern is never a burst, however busy it is. Nor does a message that comes at a steady rate become one because another pattern widened, or because its file was away or rewritten, within README.md's limits.
5. A new or bursting pattern is never listed below a quiet one, unless it's only new and I've marked it as familiar.
6. Freezing holds the screen still, and never stops the counting.
7. Once a line has gone to a pattern, later lines with the same words and levels go there too, or to the pattern that it has merged into. Memory doesn't grow with the number of different lines that one pattern already covers.

## Other rules
Patterns
- A pattern always keeps more than half of each line's words. A line joins one at once if they share two thirds of the words of whichever has fewer. Between a half and two thirds, it joins only when it's that much like four patterns. So short messages behind a long common prefix, as in JSON logs with many keys, fold together unless their levels differ.
- A word with a digit in it is a blank from the start, and doesn't count as a word. So a status of 200 and one of 500 don't separate two lines.
- Lines fold only if they name the same levels (debug, info, warning, error and their usual synonyms, in any case). Errors are red and warnings yellow.
- The levels are the names in src/level.stet, klog's `E0106 12:00:01`, Android's `E/Tag:`, syslog's `<3>`, a number under the JSON key `"level"`, read as syslog's (0 to 7) or pino's (10 to 60), and MongoDB's and Redis's.
- In a line that begins `{"t":{"$date":`, as MongoDB's do, the first `"s"` key is a level: F and E are errors, W is a warning, I is info, and D or D1 to D5 is debug.
- In a line that begins like Redis's `7:M 06 Jan 2027 06:00:01.123 # `, with the role M, S, C or X, the mark is a level: `#` is a warning, `*` is info, and `-` and `.` are debug.
- A level also counts inside a longer word if it's in capitals or ends a dotted name, as in `01-ERROR-disk` and `daemon.err`, but not in `error.log` or `user-info`. Beside an underscore it has to be in capitals and come last, as in `LOG_ERR`.
- Color codes, also when JSON has written them out, and extra spaces are ignored. Lines from different files share patterns.
- A line of any length is counted. Only its first 4,096 bytes are kept, after any zero bytes that it begins with, and only its first 200 words are compared.
- A line that several patterns cover goes to the one that covered it first, even if another keeps more of its words.
- Patterns are never forgotten, and never split.
- A merged pattern is as old as the older of the two, and is familiar only if both were. A mark that's made in a frozen view goes to the pattern that now has those lines. Marks aren't saved.

Rates
- The header says CATCHING UP until every file has been read to its end, and the clock starts then. The lines that were read by then are in no rate, since the times that are written in lines aren't read.
- It says BEHIND if the files have grown faster than they could be read for 3 seconds. No line is skipped.
- After the reading has stopped for over 3 seconds, as at Ctrl-Z, the lines that piled up are counted and can be new, but are in no rate. The clock leaves that time out.
- So are the lines that a file holds when it appears, takes another's name or is found to be rewritten, or when it's read after failing for over 3 seconds, but the clock goes on. A rotation thus leaves up to a tenth of a second's lines out of the rates.
- When a name has been missing or unreadable for over 3 seconds of the clock and is read again, those seconds, and any lines timed in them, leave the past of each pattern that has lines among those that piled up. The part seconds at both ends go too. The rest of its past stays, and if under 10 seconds are left, it has no past yet. The lines stay in its graphs, and count toward its place in the list.
- A merged pattern's past lacks the seconds that either's did.
- The second that's under way is in the count, but not yet in a rate or a graph. Each graph is scaled to its own peak.

The list
- The sharpest burst comes first, then the newest pattern, and the rest go by their lines in the last five minutes. It's refreshed twice a second.
- The cursor follows its pattern, except on the top row, and after f has sent its pattern down.
- Right scrolls on past the end of the longest pattern.
- In a frozen view, f changes a row's mark but not its place. The count of lines since and the line about unreadable files stay live.

Files
- Only regular files are followed. A name that can't be read is shown in red, and tried again ten times a second.
- A file that begins as gzip (1F 8B), zstd (28 B5 2F FD), xz (FD 37 7A 58 5A 00) or bzip2 (`BZh`, a digit, `1AY&SY`) does is such a name, whatever it's called, and also with --tail or if it was empty at first. None of it is counted. If the name later holds plain text, that's read from its start.
- A file that several names lead to is read once.
- A file that has lost its name is still read, until it has been quiet for a minute. If it gets a followed name after that, it's read on from where it was.
- A file counts as rewritten when the last 1,024 bytes that were read from it are no longer there. It's then read from its start. Lines that are written and destroyed between two looks are never read, and nor are those that replace the very same text.
