# Reviews

## 2027-01-07, of 8e31c64
Two bugs, both with a server that limits the rate of calls. Each stops the report with exit code 3. No saved report broke the rules in NOTES.md.

Tried on the built program, with fake servers:
- 1,500 random editions, with and without `--since` and `--similarity`, against a model of the statuses that was written for this review. All agreed.
- 33 spellings of a time, ties at TIME, a leap second, and ids and wording that look like URLs, HTML, numbers and formulas.
- Answers that were cut short, compressed, doubled, slow, refused, changed between pages, or at and over 16 MiB. A FOLDER that's a link, or appears during the run.
- A chain of 100,000 requirements (17 s), a million gaps (6 s), and one requirement with 200,000 runs (3 s) or 20,000 procedures (6 s).

The files were read as text, and not in a browser or a spreadsheet. https wasn't tried.

### Bugs
1. **A rate limit stops the report, even though the server sends Retry-After.**
   - Input: `ED --hardware CFG-B --out report`, where ED has 20 requirements, each linking P and with one pass on `CFG-B`. The test server answers the first 2 calls in each second of the clock. It gives the others a 429 with `Retry-After: 1`, and has no other callers.
   - Right answer: `20 of 20 satisfied` and exit code 0, in about 10 seconds. The server is healthy, and sending Retry-After is all that NOTES.md asks of it.
   - What it did: exit code 3 after 3 seconds, 5 times out of 5, with a message such as `can't read the runs of R7: the peer is busy: 429`. So running it again doesn't help.
   - Higher limits do it too. With 1,000 requirements, 20 ms for each answer, and a bucket of 50 calls that refills at 50 a second, it stopped 10 times out of 10. With 300 requirements and 10 calls in each second, it stopped 3 times out of 5.
2. **A Retry-After of a few minutes isn't obeyed.**
   - Input: one such requirement. The first call for its runs gets a 429 with `Retry-After: 180`, and any later one would be answered.
   - Right answer: wait, call again and exit with 0. NOTES.md says that Retry-After is obeyed, and neither it nor README.md gives a limit to that.
   - What it did: exit code 3 at once, after one try, with `the peer is busy: 429` and no word of how long to wait. It obeyed 120 and not 129. Given `Retry-After: 60` three times, it stopped without a fourth try.

### For the owner to decide
Each of these was seen, and follows from what README.md or NOTES.md says.

These sign a requirement off, with exit code 0 and no warning. In each, P passed on `CFG-B` in April and failed later.
- **The failure's hardware is spelled in a way that isn't noticed:** `CFG.B`, `CFG-B (SN 12)`, `unknown`, `N/A` or `-`. The same goes for `Gerät-B` when `GERÄT-B` is chosen. Should the report list the failures that it sets aside?
- **The failure is against other wording:** an older one with no approval, or a newer one, even if an approval carries the edition's wording over to it.
- **The failure isn't read.** It was recorded under `r` in place of `R`, or while the command was working, or the server left it out of both its list and its total.

These are about `--since`:
- **A dry run's failure can still hold a requirement back,** though the ticket leaves out every dry run. P passed in April, and Q, which isn't linked, failed in January. With TIME in March, the ticket gives `satisfied`, and the program gives a `failed` gap and exit code 1. It's the open question in NOTES.md. Until P passes, the report doesn't mention Q, so closing the last gap opens a new one.
- **The CSV files can lack TIME altogether,** since only a `missing` gap gives it. Their reader can't tell whether dry runs were left out.
- **TIME may end in `+0200` or `+02`,** as a run's time may, though the ticket refuses all but RFC 3339. Both are read correctly.

The rest:
- A failure of a linked procedure that's no longer on the test server isn't mentioned. The only gap is `broken link`.
- `PN-12-3` looks like `PN-1-23`, so one build's failure is a gap for the other.
- One bad record stops the whole report, even a voided dry run on other hardware whose name has a no-break space. So does `"hardware": ""`.
- A 429 with no Retry-After uses up the four tries in 0.6 seconds. And if the first try of every call gets a 503, calls stop being tried again after 20 seconds, so an edition of 5,000 requirements exits with 3.
- The CSV files change wording to keep spreadsheets safe: `5,-3` becomes `5,'-3`.
