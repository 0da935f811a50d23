# Notes

## Open questions
None.

## Rules that must always hold
1. The patterns' counts add up to the number of complete lines read, even when patterns merge.
2. Each complete line is counted once, even when its file is rotated, emptied or replaced. Half a line is never counted, or joined to another file's text.
3. A line is only folded into a pattern that keeps most of its words, and an error is never folded in with lines of another level. Only the forms that are listed below, in a line's first 4,096 bytes, are levels.
4. A burst is judged against that pattern's own past. A steady pattern is never a burst, however busy it is. Nor does a message that comes at a steady rate become one because another pattern widened, or because its file was away or rewritten, within README.md's limits.
5. A new or bursting pattern is never listed below a quiet one, unless it's only new and I've marked it as familiar.
6. Freezing holds the screen still, and never stops the counting.
7. Once a line has gone to a pattern, later lines with the same words and levels go there too, or to the pattern that it has merged into. Memory doesn't grow with the number of different lines that one pattern already covers.
8. With --since, an old pattern's fixed past is exactly its own lines in the 300 seconds before the onset, through every merge, and a pattern with a line before the onset is never NEW.
9. --since changes no count and no pattern, and memory doesn't grow with how far back the onset is.
10. Within README.md's limits, a message that has been steady throughout is never a burst with --since, wherever its logs begin.
11. Pressing e changes only the order: no row is lost or shown twice, and no count, rate or tag changes.
12. A failed request is never counted in one pattern with a line that isn't one, such as a request that succeeded.
13. A familiar pattern still has every word that it showed when I marked it.
14. A pattern's color is that of every line in it.

## Other rules
Patterns
- A pattern always keeps more than half of each line's words. A line joins one at once if they share two thirds of the words of whichever has fewer. Between a half and two thirds, it joins only when it's that much like four patterns. So short messages behind a long common prefix, as in JSON logs with many keys, fold together unless their levels differ.
- A word with a digit in it is a blank from the start, and doesn't count as a word. So a status of 200 and one of 404 don't separate two lines.
- Lines fold only if they name the same levels (debug, info, warning, error and their usual synonyms, in any case), and have the same color. A line is red if its first level is an error, and yellow if that's a warning, unless it has a JSON level of its own or is a failed request.
- A line that begins with `{` has a level of its own if the object's first `"level"` key, not nested or inside a string, has just a level's name in quotes. Spaces may be around the colon, and the closing quote has to be in the first 4,096 bytes. If that key has any other value, a later one doesn't count.
- A failed request has, in a row: `HTTP/`, one or more digits and dots, `"` or `\"`, one space, three digits from 500 to 599, and a space or the line's end. It's red whatever other levels it names, though those still keep failed requests apart from each other. Other statuses are no level.
- All of that, with the last space, has to be in the first 4,096 bytes. Where a longer line is cut isn't its end.
- The levels are the names in src/level.stet, klog's `E0106 12:00:01`, Android's `E/Tag:`, syslog's `<3>`, a number under the JSON key `"level"`, read as syslog's (0 to 7) or pino's (10 to 60), and MongoDB's and Redis's.
- In a line that begins `{"t":{"$date":`, as MongoDB's do, the first `"s"` key is a level: F and E are errors, W is a warning, I is info, and D or D1 to D5 is debug.
- In a line that begins like Redis's `7:M 06 Jan 2027 06:00:01.123 # `, with the role M, S, C or X, the mark is a level: `#` is a warning, `*` is info, and `-` and `.` are debug.
- A level also counts inside a longer word if it's in capitals or ends a dotted name, as in `01-ERROR-disk` and `daemon.err`, but not in `error.log` or `user-info`. Beside an underscore it has to be in capitals and come last, as in `LOG_ERR`.
- In finding levels, U+00C0 to U+024F apart from × and ÷, U+1E00 to U+1EFF and the combining accents U+0300 to U+036F are letters of a word. Any other character that isn't ASCII ends one, so a level is found beside Chinese text, a quotation mark or a symbol.
- Color codes, also when JSON has written them out, and extra spaces are ignored. Lines from different files share patterns.
- A line of any length is counted. Only its first 4,096 bytes are kept, after any zero bytes that it begins with, and only its first 200 words are compared.
- A line that several patterns cover goes to the one that covered it first, even if another keeps more of its words.
- Patterns are never forgotten, and never split.
- A merged pattern is as old as the older of the two. It has the older one's past, so a NEW row can turn into a BURST by merging with an old, quiet one.
- A mark doesn't take if the pattern has lost a word since its row was drawn, in a frozen view or a live one. A merged pattern is familiar only if both were, and neither lost a word. Marks aren't saved.

Rates
- The header says CATCHING UP until every file has been read to its end, and the clock starts then. Without --since, the lines that were read by then are in no rate.
- It says BEHIND if the files have grown faster than they could be read for 3 seconds. No line is skipped.
- After the reading has stopped for over 3 seconds, as at Ctrl-Z, the lines that piled up are counted and can be new, but are in no rate. The clock leaves that time out.
- So are the lines that a file holds when it appears, takes another's name or is found to be rewritten, or when it's read after failing for over 3 seconds, but the clock goes on. A rotation thus leaves up to a tenth of a second's lines out of the rates.
- When a name has been missing or unreadable for over 3 seconds of the clock and is read again, those seconds, and any lines timed in them, leave the past of each pattern that has lines among those that piled up. The part seconds at both ends go too. The rest of its past stays, and if under 10 seconds are left, it has no past yet. The lines stay in its graphs, and count toward its place in the list.
- A name that has never been read has been away from the start. So when it first appears, the patterns in it lose their past up to then, and can't burst for 20 seconds.
- A merged pattern's past lacks the seconds that either's did.
- The second that's under way is in the count, but not yet in a rate or a graph. Each graph is scaled to its own peak.

The list
- In the usual order, the sharpest burst comes first, then the newest pattern (with --since, the NEW one with the most lines), and the rest go by their lines in the last five minutes. It's refreshed twice a second.
- With errors first, the red rows come first, then the yellow and then the rest, among the lifted rows and again among the untagged ones. Each group keeps the usual order, and so do the fam. rows at the bottom. A familiar pattern's burst is a lifted row.
- e also works while the list is empty. Like f, it refreshes a live list, so lines that came since the last refresh show with it.
- The cursor follows its pattern, except on the top row, and after f has sent its pattern down.
- Right scrolls on past the end of the longest pattern.
- With --since, where NEW lasts the whole run, many NEW rows can keep an old, quiet error down, even with errors first, until they're marked familiar.
- In a frozen view, f changes a row's mark and e changes the key help, but no row moves until it's resumed. The count of lines since and the line about unreadable files stay live.

Files
- Only regular files are followed. A name that can't be read is shown in red, and tried again ten times a second.
- A file that begins as gzip (1F 8B), zstd (28 B5 2F FD), xz (FD 37 7A 58 5A 00) or bzip2 (`BZh`, a digit, `1AY&SY`) does is such a name, whatever it's called, and also with --tail or if it was empty at first. None of it is counted. If the name later holds plain text, that's read from its start.
- A file that several names lead to is read once.
- A file that has lost its name is still read, until it has been quiet for a minute. If it gets a followed name after that, it's read on from where it was.
- A file counts as rewritten when the last 1,024 bytes that were read from it are no longer there. It's then read from its start. Lines that are written and destroyed between two looks are never read, and nor are those that replace the very same text.

The onset
- It's a whole second: the start's fraction is dropped. A time of day that the clocks skipped is looked for on the day before, and of one that they showed twice, it's the later that has come.
- If TZ names no zone that the machine has, --since is refused as a bad option.
- Until the first LIVE, the rows are as they'd be without --since, and no log is named as short.
- An old pattern's fixed past is over all 300 seconds, even if it began within them. Absences and pauses take nothing from it.
- A new pattern's samples page gives its earliest line's time also while it's a burst or familiar. For a line that's read after the first LIVE, that's when it was read.
- The rates that have written times in them go by the wall clock's seconds. So an absence takes up to a second more from a new pattern's past than it would without --since.

Times in lines
- Only lines that are read before the first LIVE, with --since, are timed by what they say. The first of these forms counts:
  - `2027-01-06T11:55:00`, also with slashes in the date or a space for the T, and then any `Z`, `+01:00` or `+0100` (or minus), with no space before it.
  - `06/Jan/2027:11:55:00` or `06 Jan 2027 11:55:00`, and then any ` +0100`.
  - `Jan  6 11:55:00`, or klog's `E0106 11:55:00` with I, W, E or F, in the year that's nearest to now.
  - 10 digits for seconds or 13 for milliseconds, in quotes or not, under the JSON key `"ts"` or `"time"`.
- Any of them may have a fraction. A day beside a month's name may have one digit. Color codes are ignored, and a number that's part of a longer one doesn't count.
- No zone means local time. An impossible date or time is passed over, and so is a local one that the clocks skipped. Of one that they showed twice, it's the one nearer to the line before, unless that's still to come.
- A line with no time takes that of the line before it in its file. Those before a file's first time count as before the onset, and are in no rate and no fixed past.
- That's so however few of a file's lines have times. After a dated banner and nothing else, the log reaches back and the fixed past is empty, so a steady message is a burst.
- A line whose time is later than its reading is in no rate, and counts as after the onset.

Short logs
- Names are compared as they're typed, so `./app.log` and `app.log.1` are two logs. A short log is named by its shortest name, and the first on the command line is the one that's shown.
- A name "can't be read at the start" if that's so at the first look, or at the last before the first LIVE.
- A log is also short if the start's reading left part of one of its files out: its reads failed partway until the first LIVE, or it was rewritten before it had been read to its end.
- A file that several logs' names lead to is in each of them.
- Which logs are short is settled at the first LIVE. A pattern goes back to what it would be without --since as soon as it gets a line from one, even later or by a merge.
