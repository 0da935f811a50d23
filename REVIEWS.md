# Reviews

## 2027-01-06, at 62141fb
All of this was seen in the built program, on a terminal.

These were tried and were right:
- `e` with the cursor, `f`, a frozen view and new lines. Failed requests with colors, with CR LF and at the cut of 4,096 bytes. The ticket's case 7.
- 150 random steps of writing, rotating, emptying, deleting and replacing a file, with half lines, a link and freezes. All 185,183 lines were counted once.
- A 40 s stop with a rotation in it, which lost no line and gave no burst.
- Control codes, invalid UTF-8, screens down to 1 by 1, odd options and time zones, and output sent to a followed file, which is refused.

### Bug: a 6 MB JSON log takes minutes if its keys aren't in a fixed order
A service writes such lines when it logs a hash map, such as Rust's HashMap.

**Input.** The 20,000 lines that this prints, in a file at the start:

```python
import json, random
random.seed(1)
keys = "time host pid bytes duration user_id request_id peer region version retries tenant session port thread zone queue shard".split()
for _ in range(20000):
    pairs = [("level", "info"), ("msg", "request completed")] + [(k, random.randrange(1000)) for k in keys]
    random.shuffle(pairs)
    print(json.dumps(dict(pairs)))
```

**Right answer.** It's read in seconds. README.md warns that lines which hardly fold are slow, but puts that at 10 s for 100,000 of them. Here 100,000 lines of free text took 5 s, in 96,195 patterns, and this log took 1 s without the shuffle.

**What it did.** It took 152 s, and showed the one message as 9,504 patterns. The first 5,000 lines took 10 s and the first 10,000 took 37 s, so twice the lines take four times as long. With 30 keys, it was still CATCHING UP after 200 s, at 9,592 lines of 20,000.

### For the owner to decide
These follow from the ticket, README.md or NOTES.md, but could hurt.

Errors that `e` doesn't bring up
- **NEW rows stay above an old error.** With --since, 25 NEW INFO rows filled a screen of 24 lines. After `e`, an ERROR from 5 s before was still out of sight. This is the first open question in NOTES.md. The second was seen too: `e` moves no row in a frozen view.
- **The first word like a level decides the color.** `{"component":"trace","level":"error","msg":"export failed"}` isn't red. `{"error":null,"level":"info","msg":"all well"}` is. So were 33 requests with status 200 to `/api/alert/17` and `/error`, which `e` put above 7 real 503s.
- **Some 503s still fold with 200s:** `"status":503`, and a Docker line whose status comes last, as in `HTTP/1.1\" 503\n"`.
- **`failed` is no level.** `INFO payment failed for order 8` folds with `INFO payment succeeded for order 7`.

False alarms
- **A buffered writer looks like a burst.** One line a second, flushed every 40 s, was a BURST after each flush, also with --since. README.md's limits don't name this, though rules 4 and 10 say that a steady message is no burst.
- **So does a file that comes back empty.** After 12 s at 2 lines a second, a file was missing for 50 s. It then began empty, at the same rate, and that was BURST ×5.0.
- **A client can make its own request count as failed.** A 200 whose user agent has `HTTP/1.1\" 503 x` was counted with the real 503s.
- **A zone after a space is ignored.** With --since, TZ=Europe/Berlin and times like `2027-01-06 16:30:00.000 +00:00`, a steady message was a BURST and a new error wasn't NEW, with no warning.
- **A log can seem to reach back when it doesn't.** With app.log, app.log.1.gz and a plain app.log.2, a steady message was a BURST. In a log of two minutes that began `app 1.2 built 2026-12-01T10:00:00Z`, it was NEW. Neither log was named as short.
- **A file that appears later isn't timed by its lines.** With `--since 10m`, an error from 83 minutes before was NEW when its rotated file appeared after the first LIVE.

Wrong counts, with no warning
- **Lines written into a file's padding are never read,** as with a logger that maps its file into memory. Of one line, and then 50 written over the 1 MB of zeros after it, 1 was counted. README.md's limits don't name this.
- **A copy is counted again.** Following app.log and app.log.1 through a copytruncate made 100 lines 200.
- **A rotated file is dropped after a quiet minute.** An error that was written to it 63 s later wasn't counted.

## 2027-01-06, at d51c2af
A second look at the same code, where the review above didn't go. All of this was seen in the built program, on a terminal.

These were tried and were right:
- A terminal that took no output for 30 s, while the log was rotated five times. All 300 lines were counted.
- SIGTERM, SIGHUP, SIGINT and Ctrl-C, which each put the terminal's modes back, and a terminal that was closed.
- --tail at a line's edge, inside a line, at 0 and at its largest. Two copytruncates under a writer that keeps its offset.
- A merge and an `f` under a frozen samples page. Times in the years 0, 1 and 9999, and levels of 23 digits.
- 2,000 files at once, and a log of 2 million lines (256 MB). That took 12 s alone, and 27 s beside 365 gzip files.

### Bug: a 21 MB log of long free text takes minutes
A service writes such lines when it logs prompts, comments or mail.

**Input.** The 20,000 lines of about 1 KB that this prints, in a file at the start:

```python
import itertools, random, string
random.seed(1)
words = ["".join(random.choices(string.ascii_lowercase, k=6)) for _ in range(20000)]
zipf = list(itertools.accumulate(1 / n for n in range(1, 20001)))
for _ in range(20000):
    print("INFO prompt:", *random.choices(words, cum_weights=zipf, k=150))
```

**Right answer.** It's read in seconds. README.md warns that free text is slow, but puts five times as many lines at 10 s. These are within its 200 words and 4,096 bytes.

**What it did.** It was CATCHING UP for 166 s. The first 10,000 lines took 37 s. With `k=12` in place of `k=150`, all 20,000 took 1 s. This may be the same fault as the JSON bug above, so try a fix on both inputs.

### Bug: part of a word with an accent is taken for a level
**Input.** This file, in UTF-8, and then `e`:

    INFO cache hit
    INFO cache hit
    INFO cache hit
    [tracé] ERROR export impossible
    [tracé] ERROR export impossible
    user Errázuriz logged in

**Right answer.** The ERROR is red and on top, and the login is an ordinary row, so the counts are 2, 3, 1. By NOTES.md, a level counts inside a longer word if it's in capitals or ends a dotted name, and neither is so of `trac` or `Err` here. The program gives that answer with `tracer` and `Errazuriz`.

**What it did.** The login was red and on top, and the ERROR was last and not red: 1, 3, 2. Likewise `le client a été alerté par courriel` was red, and `GET /blog/infância ERROR database timeout now` wasn't.

### For the owner to decide
These follow from README.md or NOTES.md, but could hurt. None is in the list above.

Trouble that isn't shown
- **A new error can vanish into a familiar row.** `{"time": "…", "level": "error", "service": "shop", "msg": "client closed connection"}` was marked familiar. A line with `"msg": "disk is full"` then folded into it, though the log has only four keys. The row stayed fam. and at the bottom, also with `e`, and five more of the usual lines pushed the new one out of the samples.
- **A file that first appears ends a real burst.** A message in a.log went from 1 to 30 lines a second, and was a BURST. Then b.log appeared with one such line. The tag went at once and didn't come back, and 30 s later the row said ×1.0.
- **Without --since, a burst soon becomes its own past.** After a minute at 1 line a second, a rise to 30 lost its tag within 40 s, though it went on.
- **A compressed file hides a missing one.** With `app.log* db.log` and no db.log, the screen said only `Waiting for app.log.1.gz: it's compressed (and 1 more)`. No key shows the other names.
- **Python's level numbers are read as pino's.** With `"level":40,"levelname":"ERROR"` a line was yellow, and with `"level":30,"levelname":"WARNING"` it had no color.
- **A UTF-16 log is read a letter to a word,** with no warning. `ERROR connection to the database refused` folded with `INFO connection to the database opened`, and wasn't red.

Misleading tags
- **A line from seven months ago can be NEW.** With `--since 10m`, an Apache error in error.log.1 that began `[Mon Jun 01 09:00:00.000000 2026]` was NEW and on top. The nearest year is taken, and not the written one, so it's in the future. As a log's first line, it made the log short, though the log reached back.
- **A merge can make a steady message a BURST.** A NEW row at 2 lines a second became BURST ×15 when one line widened an old, quiet pattern and the two merged. NOTES.md allows that under "Patterns", while its rule 4 seems to forbid it.
- **LIVE can show before the counting is done.** With 1,000 files of 1,000 lines, the header said LIVE at 129,263 lines, and reached 1,000,000 two seconds later.
