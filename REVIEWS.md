# Reviews

## 2027-01-07, of 8e31c64
Two bugs, both with a server that limits the rate of calls. Each stops the report with exit code 3. No saved report broke the rules in NOTES.md.

Tried on the built program, with fake servers:
- 1,500 random editions, with and without `--since` and `--similarity`, against a model of the statuses that was written for this review. All agreed.
- 33 spellings of a time, ties at TIME, a leap second, and ids and wording that look like URLs, HTML, numbers and formulas.
- Answers that were cut short, compressed, doubled, slow, refused, changed between pages, or at and over 16 MiB. A FOLDER that's a link, or appears during the run.
- A chain of 100,000 requirements (17 s), a million gaps (6 s), and one requirement with 200,000 runs (3 s) or 20,000 procedures (6 s).

The files were read as text, and not in a browser or a spreadsheet. https wasn't tried.

### Bugs
1. **A rate limit stops the report, even though the server sends Retry-After.**
   - Input: `ED --hardware CFG-B --out report`, where ED has 20 requirements, each linking P and with one pass on `CFG-B`. The test server answers the first 2 calls in each second of the clock. It gives the others a 429 with `Retry-After: 1`, and has no other callers.
   - Right answer: `20 of 20 satisfied` and exit code 0, in about 10 seconds. The server is healthy, and sending Retry-After is all that NOTES.md asks of it.
   - What it did: exit code 3 after 3 seconds, 5 times out of 5, with a message such as `can't read the runs of R7: the peer is busy: 429`. So running it again doesn't help.
   - Higher limits do it too. With 1,000 requirements, 20 ms for each answer, and a bucket of 50 calls that refills at 50 a second, it stopped 10 times out of 10. With 300 requirements and 10 calls in each second, it stopped 3 times out of 5.
2. **A Retry-After of a few minutes isn't obeyed.**
   - Input: one such requirement. The first call for its runs gets a 429 with `Retry-After: 180`, and any later one would be answered.
   - Right answer: wait, call again and exit with 0. NOTES.md says that Retry-After is obeyed, and neither it nor README.md gives a limit to that.
   - What it did: exit code 3 at once, after one try, with `the peer is busy: 429` and no word of how long to wait. It obeyed 120 and not 129. Given `Retry-After: 60` three times, it stopped without a fourth try.

### For the owner to decide
Each of these was seen, and follows from what README.md or NOTES.md says.

These sign a requirement off, with exit code 0 and no warning. In each, P passed on `CFG-B` in April and failed later.
- **The failure's hardware is spelled in a way that isn't noticed:** `CFG.B`, `CFG-B (SN 12)`, `unknown`, `N/A` or `-`. The same goes for `Gerät-B` when `GERÄT-B` is chosen. Should the report list the failures that it sets aside?
- **The failure is against other wording:** an older one with no approval, or a newer one, even if an approval carries the edition's wording over to it.
- **The failure isn't read.** It was recorded under `r` in place of `R`, or while the command was working, or the server left it out of both its list and its total.

These are about `--since`:
- **A dry run's failure can still hold a requirement back,** though the ticket leaves out every dry run. P passed in April, and Q, which isn't linked, failed in January. With TIME in March, the ticket gives `satisfied`, and the program gives a `failed` gap and exit code 1. It's the open question in NOTES.md. Until P passes, the report doesn't mention Q, so closing the last gap opens a new one.
- **The CSV files can lack TIME altogether,** since only a `missing` gap gives it. Their reader can't tell whether dry runs were left out.
- **TIME may end in `+0200` or `+02`,** as a run's time may, though the ticket refuses all but RFC 3339. Both are read correctly.

The rest:
- A failure of a linked procedure that's no longer on the test server isn't mentioned. The only gap is `broken link`.
- `PN-12-3` looks like `PN-1-23`, so one build's failure is a gap for the other.
- One bad record stops the whole report, even a voided dry run on other hardware whose name has a no-break space. So does `"hardware": ""`.
- A 429 with no Retry-After uses up the four tries in 0.6 seconds. And if the first try of every call gets a 503, calls stop being tried again after 20 seconds, so an edition of 5,000 requirements exits with 3.
- The CSV files change wording to keep spreadsheets safe: `5,-3` becomes `5,'-3`.

## 2027-01-07, second review, of 9baf8fc
Two small bugs, both with rare input. The code is the same as in the review above, so its two bugs are still open, and they matter more.

Tried on the built program, where that review didn't look:
- 2,000 random editions, half of them with lists of several pages, against a model of every cell in the four tables, written for this review. So it checked the citations, the words of each gap and which of several tied runs is named, but not the order of the gaps. All agreed, and report.html had the same cells as the CSV files.
- https, with a good certificate, an untrusted one and one for another host. Each token went to its own server's paths, and not to a redirect's target or a proxy. No message showed one.
- Addresses with a path or a query, 14 statuses, HTTP/1.0, chunks, connections that are dropped or stall, and fields of the wrong type.
- Repeated and empty options, and 36 spellings of FOLDER. Four commands saving to one FOLDER, a write that fails, and four kinds of signal during the save. No report was partial or replaced.
- 200 statements that each list 5,000 requirements, with 500,000 runs. Also 577,000 links to children, 300,000 procedures, pages of one item, and wording of up to 8 MB. None took over 5 s.

The files still haven't been seen in a browser or a spreadsheet, since neither was at hand.

### Bugs
1. **One blank character, U+2800, is accepted, so it can hide a failure or sign an approval.** It's the empty Braille cell, which shows as a space.
   - Input: `ED --hardware CFG-B --out report`, where R links P. P passed on `CFG-B` in April, and failed in May with `"hardware": "CFG-B\u2800"`. Or R is at revision 2, P passed against revision 1, and the approval has `"approved_by": "\u2800"`.
   - Right answer: exit code 3 and no report, as with a zero-width space in either place. NOTES.md refuses an id with a character that can't be seen, and a name with none that can.
   - What it did: `1 of 1 satisfied` and exit code 0, both times. The failure is in none of the files, and the approval reads `approved by   in AP1`.
2. **A date or a time with AM or PM isn't marked in the CSV files.**
   - Input: an edition named `12/1/2026 10:00 AM`, `1-Dec-2026 10:00 AM` or `Dec 1, 2026 10:00 AM`. Or a requirement with the id `9:30 AM`, `1 PM` or `€5`.
   - Right answer: the cell begins with a `'`, as it does for `12/1/2026 10:00`, `12:30` and `$5`. NOTES.md promises that for a cell that a spreadsheet could take for a number or a date.
   - What it did: wrote each with no mark. That a spreadsheet then converts them is expected, and wasn't seen.

### For the owner to decide
Each of these was seen, and follows from what README.md or NOTES.md says.

These sign a requirement off, with exit code 0 and no warning:
- **A placeholder is taken for a real time.** A failure dated `0001-01-01T00:00:00Z` or `1970-01-01T00:00:00Z`, as some servers write an unknown time, is cleared by a pass of any real date. A pass dated in the year 1 is cited.
- **A failure's hardware can look just like the chosen one, and still be set aside:** `CFG-B` with a Cyrillic В, or `Gerät-B` with its accent as a separate character. So is a failure on `CFG-A, CFG-B`.
- **Any approval that's listed counts,** even with `"status": "withdrawn"` and `"approved_by": "TBD"`. Nothing tells the writer of an adapter to leave out drafts and withdrawn ones.
- **The edition is only checked at the start.** It was unfrozen and lost a requirement before its list was read, and the report covered what was left. An approval that's removed while the runs are being read still counts.

These stop the report with exit code 3, and no setting helps:
- **A healthy server that can't take eight calls at once.** One that serves four connections and queues the rest, at 0.1 s a call, stalls the command for 30 s with 40 requirements, and stops it after two minutes with 6,000. So does one that works on one call at a time for 5 s, with 24 requirements. Should the number of calls be a setting?
- **One second of 502s,** as when a server restarts. The four tries are over in half a second.

The rest:
- A procedure that has runs, but is neither linked nor in the server's list of procedures, isn't among the unlinked tests.
- If `--since` or `--hardware` is given twice, the last one wins with no warning.
- If the folder that's to hold FOLDER doesn't exist, that's only found after all of the calls. The message, `no such file or folder`, doesn't say which.
- A timeout's message says `10 s by default`, though the limit is 30 s. Others name settings that only a programmer can change, such as `Request.max_redirects`.
