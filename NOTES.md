# Notes

## Open questions
None.

## Rules that must always hold
1. Every requirement in the edition has exactly one row.
2. A parent is satisfied only when all of its children are.
3. A pass against older wording doesn't count without a recorded approval.
4. A pass on other hardware counts only with `--similarity`, under a statement for that very requirement, from that hardware to mine, and then that hardware's failures count too. A pass on a name that only looks like mine never counts.
5. A later applicable failure overrides a pass. A requirement that failed on my hardware, or on a name that looks like it, is never satisfied until that failure is cleared. Which wordings a failure applies to is given below.
6. A requirement that nobody has tested is never shown as satisfied, and each one that isn't satisfied has a gap that says why.
7. A failure is never cleared by a pass against older wording than its own.
8. If I get a report, it's made from all of the servers' records. A server that's down, or sends part of a list, never looks like "no failures".
9. A failure on my hardware is never cleared by a pass on other hardware.
10. A row that says just `satisfied` would also be satisfied without `--similarity`.
11. A dry run is never cited as evidence, on my hardware or on any other.
12. If no run finished before `--since`, each requirement has the same status and evidence as without the option.
13. A pass or failure dated before 1971 never goes into a report.
14. A server that says when to call again, and answers some call at least every 15 minutes, gives me the same report as one with no limit.
15. If the command gives up on a server, I get no report.

## Other rules
- With `--since TIME`, a run that finished before TIME is a dry run, on any hardware. One that finished at TIME is formal. Times are compared to the microsecond, and finer digits are dropped.
- TIME is read just as a run's finishing time is, so both may have a space for the `T`, or a zone such as `+0200` or `+02`.
- A dry run's pass doesn't count, and no gap names it. It still clears an earlier dry run's failure, if it would without the option.
- A dry run's failure that applies and hasn't been cleared is a `failed` gap only where leaving it out would break a rule above. For a linked procedure, that's when it has a formal pass that counts, which would otherwise be cited. For a procedure that isn't linked, it's when the requirement has no gap of any other sort. The gap says that the failure was in a dry run.
- With `--since`, the summary and the `missing` gap of a procedure with no pass give TIME in UTC, written as a run's time is.
- A similarity statement credits its `from_hardware` for each requirement that it lists, if its `to_hardware` is exactly the chosen one. It doesn't reach children, work backwards or chain with another. It credits nothing if its `from_hardware` looks like the chosen name. A listed id that isn't in the edition is ignored.
- A pass on the exact name of credited hardware is judged as one on the chosen hardware is, so against older wording it needs an approval too.
- A failure is applicable if it's on the chosen hardware, on credited hardware or on a name that looks like either, and against the edition's wording or any wording back to the oldest approved one. A failure that doesn't record its hardware or its wording is taken to match. It needn't come from a linked procedure.
- A failure against other wording, or on other hardware, is set aside, and the report doesn't mention it. That includes a later failure against newer wording, even if an approval carries the edition's wording over to it.
- An approval covers all runs of one requirement at one older revision, for one later revision. Approvals don't chain: 1 to 2 and 2 to 3 don't make 1 to 3.
- Each linked procedure needs a pass, and that goes for a parent's own procedures too.
- The tests that "support no requirement" are the procedures on the test server that no requirement of this edition links. A linked procedure that has no usable pass is a gap instead.
- A failure is cleared only by a strictly later pass of the same procedure that counts, and whose revision is at least the failure's. The pass has to be on the chosen hardware, or on credited hardware that looks like the failure's. A failure with no recorded revision is taken to be against the edition's, and one with no recorded hardware to be on the chosen one. This goes for procedures that aren't linked too. The requirement's other procedures don't have to be run again.
- A pass and a failure that finished at the same instant count as a failure. Where several runs tie for the latest, the first in the server's order is named.
- A procedure with open failures gets one gap and no evidence, apart from the dry runs that are left out. The gap cites the latest of them, and the statement that made it apply, if one did. If any later pass counts, it also names the latest of those. The reason is `other hardware` if that pass's hardware can't clear the failure, and otherwise `older wording`. It names no pass that doesn't count.
- A procedure that's passing is cited by its latest counting pass on the chosen hardware, if that's later than all of its applicable failures, and otherwise by its latest pass that counts. That needn't be the one that cleared a failure.
- A pass on credited hardware is cited with its statement's id and approver, beside any approval of wording. Wherever several statements would do, the first in the server's order is named.
- A satisfied requirement reads `satisfied by similarity` if it cites a pass on credited hardware, or any child has that status. It counts as satisfied for its parents, the summary and the exit code. With `--similarity`, the summary always gives their number, even 0.
- With `--similarity` there's always a fourth table, "Credit for other hardware". It has a line for each pass on credited hardware that the evidence table cites, in that table's order, whether or not its row is satisfied. A run that only a gap names has no line.
- A pass that's dated after the report doesn't count, since it could hide every real failure until that date. A failure that's dated after the report does.
- A pass against newer wording than the edition's never counts, even with an approval.
- Ids are compared exactly, apart from the hardware of a failure, and a statement's `from_hardware` when it's compared with the chosen name. A failure's gap shows the name as the run spelled it.
- An id is refused, and no report is made, if it's blank, starts or ends with a space, or has a character that can't be seen, such as a tab, a no-break space or a zero-width space. That includes the empty Braille cell (U+2800) and four other blanks that Unicode calls printable: U+13441, U+13442, U+16FE4 and U+1D159. An approver's name only needs one character that can be seen.
- The two servers speak the small JSON API in README.md. A real server needs an adapter, or a change to the two modules that call it.
- A refusal is a 429 or 503 with a readable Retry-After. The 15 minutes run from the first refusal in a row. Any other end to a try starts them again, even an error or a timeout. A wait that ends at exactly 15 minutes is made.
- Only the refused call waits, and the others go on. So a call may wait for over 15 minutes while the server answers others. The command gives up as soon as every call that it could make is waiting until too late.
- A Retry-After that's a date is compared with this machine's clock. Messages round a wait up to whole seconds, and give one of over a billion as a billion.
- If the server closes a kept connection before it sends anything, the call is sent once more on another, within the same try.
- A server that limits the rate of calls has to send Retry-After. Without it, the four tries are used up within a second, so a large edition can stop with exit code 3 every time.
- The runs are read one requirement at a time, so a run that is recorded while the command is working may be left for the next report. A list of more than one page is read twice. If it changes size between two pages, or the two readings differ, the command stops, and can be run again.
- The command stops at the first page that repeats an id, in any list, and says that the id is listed twice. It says so even if that page's total has changed too.
- In the CSV files, a cell that a spreadsheet could run as a formula begins with a `'`, and so do the forms of numbers and dates that README.md lists. Before AM or PM, only one plain space is allowed, and a letter of any script counts as another letter.
- Safety in a spreadsheet comes before exact wording. So in the CSV files, a `=`, `@`, `+` or `-` straight after a line break, a tab, a comma or a semicolon can get a `'` before it, and a bulleted line reads `'- start`. report.html has no such marks.
- In report.html, a row's id, its status and its kind of gap stay on one line. Every other column wraps, including titles.
- A child that isn't in the edition, a link to a procedure that isn't on the test server, and a breakdown that goes in a circle are gaps, so the rest of the edition can still be reported on.
- A linked procedure with no open failure and no pass that counts gets one gap. It cites the pass that came nearest to counting. From the nearest, that's one that's misdated, outdated, against newer wording, against unrecorded wording, on unrecorded hardware or on other hardware, and the latest of its kind.
