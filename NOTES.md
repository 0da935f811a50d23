# Notes

## Open questions
None.

## Rules that must always hold
1. Each complete line is counted once, so the patterns' counts add up to the number read, even when patterns merge or a file is rotated, emptied or replaced. Half a line is never counted, or joined to another file's text.
2. A pattern keeps more than half of the words of each line in it. Its lines all name the same levels and have its color, and either all of them are failed requests or none is.
3. Once a line has gone to a pattern, later lines with the same words and levels go there too, or to the pattern that it has merged into.
4. A burst is judged against that pattern's own past. Within README.md's limits, a steady message is never a burst, however busy it is. That holds when another pattern widens, when its file has been away or rewritten, and with --since wherever its logs begin.
5. With --since, an old pattern's fixed past is exactly its own lines in the 300 seconds before the onset, through every merge, and a pattern with a line before the onset is never NEW.
6. A new or bursting pattern is never listed below a quiet one, unless it's only new and I've marked it as familiar.
7. A familiar pattern still has every word that it showed when I marked it.
8. How I look at the logs never changes what's counted. Freezing holds the screen still while the counting goes on, e changes only the order of the rows, and --since changes no count and no pattern.
9. Memory doesn't grow with the number of different lines that one pattern already covers, or with how far back the onset is.

## Other rules
Patterns
- A line joins a pattern at once if they share two thirds of the words of whichever has fewer. Between a half and two thirds, it joins only when it's that much like four patterns. So short messages behind a long common prefix, as in JSON logs with many keys, fold together unless their levels differ.
- A word with a digit in it is a blank from the start, and doesn't count as a word. So a status of 200 and one of 404 don't separate two lines.
- Color codes, also when JSON has written them out, and extra spaces are ignored. Lines from different files share patterns.
- A line of any length is counted. Only its first 4,096 bytes are kept, after any zero bytes that it begins with, and only its first 200 words are compared.
- A line that several patterns cover goes to the one that covered it first, even if another keeps more of its words.
- Patterns are never forgotten, and never split.
- A merged pattern is as old as the older of the two, and its past lacks the seconds that either's did.
- A mark doesn't take if the pattern has lost a word since its row was drawn, in a frozen view or a live one. A merged pattern is familiar only if both were, and neither lost a word. Marks aren't saved.

Levels
- The levels are debug, info, warning and error. They're known by the names in src/level.stet, in any case, by klog's `E0106 12:00:01`, Android's `E/Tag:` and syslog's `<3>`, and by the forms below.
- A number after `"level":` is a level, at any depth and in any line. It's read as syslog's (0 to 7) or pino's (10 to 60).
- In a line that begins `{"t":{"$date":`, as MongoDB's do, the first `"s"` key is a level: F and E are errors, W is a warning, I is info, and D or D1 to D5 is debug.
- In a line that begins like Redis's `7:M 06 Jan 2027 06:00:01.123 # `, with the role M, S, C or X, the mark is a level: `#` is a warning, `*` is info, and `-` and `.` are debug.
- A level also counts inside a longer word if it's in capitals or ends a dotted name, as in `01-ERROR-disk` and `daemon.err`, but not in `error.log` or `user-info`. Beside an underscore it has to be in capitals and come last, as in `LOG_ERR`.
- In finding levels, U+00C0 to U+024F apart from × and ÷, U+1E00 to U+1EFF and the combining accents U+0300 to U+036F are letters of a word. Any other character that isn't ASCII ends one, so a level is found beside Chinese text, a quotation mark or a symbol.
- A JSON line's own `"level"` key isn't nested or inside a string, and has just a level's name in quotes. Spaces may be around the colon. If the first such key has any other value, a later one doesn't count.
- Failed requests that name different levels stay apart from each other. A failed request's whole form, with its last space, has to be in the first 4,096 bytes, and where a longer line is cut isn't its end.

Rates
- The clock starts when every file has been read to its end. Without --since, the lines that were read by then are in no rate.
- No line is skipped while the header says BEHIND.
- Lines that piled up, as at Ctrl-Z or in a file that takes another's name, are counted and can be new, but are in no rate. A rotation thus leaves up to a tenth of a second's lines out of the rates. The clock leaves out a pause of the whole reading, but goes on while one file is away.
- When a name has been missing or unreadable for over 3 seconds of the clock and is read again, those seconds, and any lines timed in them, leave the past of each pattern that has lines among those that piled up. The part seconds at both ends go too. The rest of its past stays, and if under 10 seconds are left, it has no past yet. The lines stay in its graphs, and count toward its place in the list.
- A name that has never been read has been away from the start. So when it first appears, the patterns in it lose their past up to then, and can't burst for 20 seconds.
- The second that's under way is in the count, but not yet in a rate or a graph. Each graph is scaled to its own peak.

The list
- In the usual order, the sharpest burst comes first, then the NEW rows, the newest first unless --since is given, and the rest go by their lines in the last five minutes. It's refreshed twice a second.
- With errors first, a familiar pattern's burst is among the lifted rows, and the fam. rows keep their usual order.
- e also works while the list is empty. Like f, it refreshes a live list, so lines that came since the last refresh show with it.
- The cursor follows its pattern, except on the top row, and after f has sent its pattern down.
- Right scrolls on past the end of the longest pattern.
- In a frozen view, f changes a row's mark and e changes the key help. The count of lines since and the line about unreadable files stay live.

Files
- Only regular files are followed. A name that can't be read is shown in red, and tried again ten times a second.
- A file that begins as gzip (1F 8B), zstd (28 B5 2F FD), xz (FD 37 7A 58 5A 00) or bzip2 (`BZh`, a digit, `1AY&SY`) does is such a name, whatever it's called, and also with --tail or if it was empty at first. None of it is counted. If the name later holds plain text, that's read from its start.
- A file that several names lead to is read once.
- A rotated file that has been dropped is read on from where it was, if it gets a followed name again.
- Lines that are written and destroyed between two looks are never read, and nor are those that replace the very same text.

The onset
- It's a whole second: the start's fraction is dropped. A time of day that the clocks skipped is looked for on the day before, and of one that they showed twice, it's the later that has come.
- If TZ names no zone that the machine has, --since is refused as a bad option.
- Until the first LIVE, the rows are as they'd be without --since, and no log is named as short.
- An old pattern's fixed past is over all 300 seconds, even if it began within them. Absences and pauses take nothing from it.
- A new pattern's samples page gives its earliest line's time also while it's a burst or familiar. For a line that's read after the first LIVE, that's when it was read.
- The rates that have written times in them go by the wall clock's seconds. So an absence takes up to a second more from a new pattern's past than it would without --since.

Times in lines
- Only lines that are read before the first LIVE, with --since, are timed by what they say. The first of these forms counts:
  - `2027-01-06T11:55:00`, also with slashes in the date or a space for the T, and then any `Z`, `+01:00` or `+0100` (or minus), with no space before it.
  - `06/Jan/2027:11:55:00` or `06 Jan 2027 11:55:00`, and then any ` +0100`.
  - `Jan  6 11:55:00`, or klog's `E0106 11:55:00` with I, W, E or F, in the year that's nearest to now.
  - 10 digits for seconds or 13 for milliseconds, in quotes or not, under the JSON key `"ts"` or `"time"`.
- Any of them may have a fraction. A day beside a month's name may have one digit. Color codes are ignored, and a number that's part of a longer one doesn't count.
- No zone means local time. An impossible date or time is passed over, and so is a local one that the clocks skipped. Of one that they showed twice, it's the one nearer to the line before, unless that's still to come.
- A line with no time takes that of the line before it in its file, however few of them have times. Those before a file's first time count as before the onset, and are in no rate and no fixed past.
- A line whose time is later than its reading is in no rate, and counts as after the onset.

Short logs
- Names are compared as they're typed, so `./app.log` and `app.log.1` are two logs. A short log is named by its shortest name, and the first on the command line is the one that's shown.
- A name "can't be read at the start" if that's so at the first look, or at the last before the first LIVE.
- A log is also short if the start's reading left part of one of its files out: its reads failed partway until the first LIVE, or it was rewritten before it had been read to its end.
- A file that several logs' names lead to is in each of them.
- Which logs are short is settled at the first LIVE. A pattern goes back to what it would be without --since as soon as it gets a line from one, even later or by a merge.
