# Notes

## Rules that must always hold
1. Every requirement in the edition has exactly one row.
2. A parent is satisfied only when all of its children are.
3. A requirement that nobody has tested is never shown as satisfied, and each one that isn't satisfied has a gap that says why.
4. A pass against older wording doesn't count without a recorded approval.
5. A pass on other hardware counts only with `--similarity`, under a statement for that very requirement, from that hardware to mine, and then that hardware's failures count too. A pass on a name that only looks like mine never counts.
6. A later applicable failure overrides a pass. A requirement that failed on my hardware, or on a name that looks like it, is never satisfied until that failure is cleared. No failure is cleared by a pass against older wording than its own, and none on my hardware is cleared by a pass on other hardware. Which wordings a failure applies to is given below.
7. A row that says just `satisfied` would also be satisfied without `--similarity`.
8. A dry run is never cited as evidence, on my hardware or on any other.
9. If no run finished before `--since`, each requirement has the same status and evidence as without the option.
10. A pass or failure dated before 1971 never goes into a report.
11. If I get a report, it's made from all of the servers' records. A server that's down, or sends part of a list, never looks like "no failures", and if the command gives up on a server, I get no report.
12. A server that says when to call again, and answers some call at least every 15 minutes, gives me the same report as one with no limit.

## Other rules

### Passes, approvals and statements
- An approval covers all runs of one requirement at one older revision, for one later revision. Approvals don't chain: 1 to 2 and 2 to 3 don't make 1 to 3. A pass against newer wording than the edition's never counts, even with an approval.
- A similarity statement doesn't reach the children of the requirements that it lists. A listed id that isn't in the edition is ignored. Wherever several statements would do, the first in the server's order is named.
- A passing procedure is cited by its latest counting pass on the chosen hardware, if that's later than all of its applicable failures, and otherwise by its latest pass that counts. That needn't be the one that cleared a failure.

### Failures
- A failure applies if it's on the chosen hardware, on credited hardware or on a name that looks like either, and against the edition's wording or any wording back to the oldest approved one. That holds even if its procedure isn't linked, or it's dated after the report. Unrecorded hardware is taken to be the chosen one, and unrecorded wording to be the edition's. Any other failure is set aside, and the report doesn't mention it. That includes one against newer wording, even if an approval carries the edition's wording over to it.
- The pass that clears a failure has to be strictly later, so a pass and a failure at the same instant count as a failure. README.md gives the other conditions. The requirement's other procedures don't have to be run again.

### Gaps
- A procedure with failures that haven't been cleared gets one gap and no evidence, apart from the dry runs that are left out. The gap cites the latest of them, with its hardware as the run spelled it, and the statement that made it apply, if one did. If any later pass counts, it also names the latest of those. The reason is `other hardware` if that pass's hardware can't clear the failure, and otherwise `older wording`. It names no pass that doesn't count.
- A linked procedure with no such failure and no pass that counts gets one gap. It cites the pass that came nearest to counting. From the nearest, that's one that's misdated, outdated, against newer wording, against unrecorded wording, on unrecorded hardware or on other hardware, and the latest of its kind.

### Times and ids
- Times are compared to the microsecond, and finer digits are dropped. Where several runs tie for the latest, the first in the server's order is named.
- The TIME of `--since` is read and written just as a run's finishing time is, so both may have a space for the `T`, or a zone such as `+0200` or `+02`.
- Ids are compared exactly, apart from the hardware of a failure, and a statement's `from_hardware` when it's compared with the chosen name.
- The invisible characters that an id can't have include a tab, a no-break space, a zero-width space, the empty Braille cell (U+2800) and four other blanks that Unicode calls printable: U+13441, U+13442, U+16FE4 and U+1D159. An approver's name only needs one character that can be seen.

### Calls to the servers
- The 15 minutes that a busy server is given run from the first refusal in a row. Any other end to a try starts them again, even an error or a timeout. A wait that ends at exactly 15 minutes is made.
- Only the refused call waits, and the others go on. So a call may wait for over 15 minutes while the server answers others. The command gives up as soon as every call that it could make is waiting until too late.
- A Retry-After that's a date is compared with this machine's clock. Messages round a wait up to whole seconds, and give one of over a billion as a billion.
- A server that limits the rate of calls has to send Retry-After. Without it, the four tries are used up within a second, so a large edition can stop with exit code 3 every time.
- If the server closes a kept connection before it sends anything, the call is sent once more on another, within the same try.
- The runs are read one requirement at a time, so a run that is recorded while the command is working may be left for the next report.
- A page that repeats an id gets the message that the id is listed twice, even if that page's total has changed too.

### The files
- With `--similarity`, the summary always gives the number that are satisfied by similarity, even 0, and there's always a fourth table, "Credit for other hardware". Its lines are in the evidence table's order, and include rows that aren't satisfied. A run that only a gap names has no line.
- Safety in a spreadsheet comes before exact wording. So in the CSV files, a `=`, `@`, `+` or `-` straight after a line break, a tab, a comma or a semicolon can get a `'` before it, and a bulleted line reads `'- start`.
- For a cell to be marked as a time, it may have only one plain space before AM or PM, and a letter of any script counts as another letter.
- In report.html, a row's id, its status and its kind of gap stay on one line. Every other column wraps, including titles.
