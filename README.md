# Requirement Evidence Matrix

Shows whether every requirement in a frozen edition has been tested on one hardware configuration. It reads the requirements from one server and the test results from another, and reports the evidence that's missing, outdated, failed or from the wrong hardware.

## Running it
Build it, and try it on the demo's servers, which need Python 3:

    stet build
    python3 demo/servers.py demo/brake-unit.json 0 tmp/main BCU-4 --hardware CFG-B --out tmp/report

That prints `Edition BCU-4 on CFG-B: 3 of 8 satisfied, 8 gaps, 1 unlinked test.` Add `--similarity`, with a new folder, and it prints `Edition BCU-4 on CFG-B: 4 of 8 satisfied (1 by similarity), 6 gaps, 1 unlinked test.` `stet release` builds a copy to ship, in out/.

For your own servers, set `REQUIREMENTS_URL` and `TESTS_URL`, and run the program with the same arguments: `EDITION --hardware CONFIGURATION [--similarity] [--since TIME] --out FOLDER`. If the servers need bearer tokens, set `REQUIREMENTS_TOKEN` and `TESTS_TOKEN`. A token is only sent over https, or to this machine.

FOLDER has to be new, so an earlier report is never replaced. It appears whole or not at all.

| File | What it has |
|-|-|
| evidence.csv | A row for each requirement: its status, its children, and the runs, approvals and statements that count |
| gaps.csv | Each reason why a requirement isn't satisfied: `missing`, `outdated`, `wrong wording`, `wrong hardware`, `misdated`, `failed`, `broken link` or `child` |
| unlinked-tests.csv | The procedures that support no requirement |
| similarities.csv | Only with `--similarity`: each pass on other hardware that the evidence cites, with its statement and who approved that |
| report.html | All of the tables, to read or print |

| Exit code | Meaning |
|-|-|
| 0 | The report is saved, and every requirement is satisfied |
| 1 | The report is saved, and has gaps |
| 2 | An argument or a setting is wrong, FOLDER exists, or the edition is unknown, empty or not frozen |
| 3 | A server couldn't be read, or sent something invalid or incomplete |
| 4 | The report couldn't be saved |
| 101 | The report is saved but its summary couldn't be printed, or the program has a bug |

## When a requirement is satisfied
- It has at least one child or linked procedure, and all of its children are satisfied.
- Each linked procedure is on the test server and has a pass that counts. That's one on the chosen hardware or on credited hardware, against the edition's wording or an approved older one, and not a dry run.
- Each applicable failure has been cleared. That takes a later such pass of the same procedure, though it may be a dry run, against wording that's at least as new as the failure's. It has to be on the chosen hardware, or on credited hardware that looks like the failure's.

A failure also applies if its hardware looks like the chosen one. Two names look alike if they're equal once the case of A to Z is ignored, and spaces, underscores, hyphens and dashes (U+002D, U+2010 to U+2015, and U+2212) are left out. So a failure on `cfg-b` or `CFG B` is a failure on `CFG-B`. A pass needs the exact name: one on `cfg-b` is `wrong hardware`, and clears nothing.

**No other misspelling is noticed.** A failure on `CFG.B` or `unknown` is on other hardware, so it's set aside with no warning, and an earlier pass on `CFG-B` stands.

NOTES.md has the details, such as which failures are applicable.

## Credit for other hardware
A similarity statement lists the requirements that a change of hardware can't affect. With `--similarity`, a statement to exactly the chosen hardware credits the hardware that it's from, for just the requirements that it lists. Statements don't chain, and one from a name that looks like the chosen one credits nothing. Without the option, no statements are read and no hardware is credited.

A pass on the exact name of credited hardware then counts as one on the chosen hardware would. That hardware's failures count too, on any name that looks like it, so **the option can open a gap as well as close one.** A failure on the chosen hardware is never cleared by a pass on other hardware.

A pass on the chosen hardware is cited if it's later than every applicable failure. A satisfied requirement reads `satisfied by similarity` if it cites a pass on credited hardware, or a child has that status. That counts as satisfied, for the exit code too.

## Leaving out dry runs
`--since TIME` says when formal testing began. TIME is in RFC 3339 with a zone, such as `2026-03-01T00:00:00Z`, and may be in the future. A run that finished before it is a dry run, on any hardware, and is never cited as evidence. Dry runs are still read, so an invalid one stops the report. Approvals and statements all still apply. The summary gives TIME in UTC, and so does the `missing` gap of a procedure with no formal pass.

**The option never signs off a failure that wasn't cleared.** A dry run's failure is left out if a later pass cleared it, even a dry one, or if its procedure is linked and has no formal pass that counts anyway. Otherwise it's still a `failed` gap, which says that it was a dry run. That happens when the formal pass is against older wording than the failure, or on hardware that can't clear it. It also happens when the procedure isn't linked, and the requirement has no other sort of gap. Retest it, or void the run. NOTES.md asks whether that's what you want.

## What the servers have to answer
All calls are GETs that return JSON. A list comes in pages, as `{"total": 120, "items": [...]}`, where `total` counts the whole list and `offset` is the number of items to skip. The server chooses the size of a page, up to 16 MiB. Ids are unique within a list, and the command stops at the first page that repeats one. A list's order stays the same from call to call. A list of more than one page is read twice, to see that it didn't change. demo/brake-unit.json has examples of each item.

| Server | Path | Fields |
|-|-|-|
| Requirements | `/editions/EDITION` | `frozen` |
| Requirements | `/editions/EDITION/requirements?offset=N` | `id`, `revision`, `text`, `children`, `procedures` |
| Requirements | `/editions/EDITION/approvals?offset=N` | `id`, `requirement`, `from_revision`, `to_revision`, `approved_by` |
| Requirements | `/editions/EDITION/similarities?offset=N`, only with `--similarity` | `id`, `from_hardware`, `to_hardware`, `requirements`, `approved_by` |
| Tests | `/procedures?offset=N` | `id`, `title` |
| Tests | `/runs?requirement=ID&offset=N` | `id`, `procedure`, `requirement`, `revision`, `hardware`, `outcome`, `finished_at` |

A revision is a whole number that rises with each rewording. An outcome is `passed`, `failed` or `voided`, and a time is in RFC 3339. A run's `revision` and `hardware` may be null or absent, and every other field is required. An id can't be blank, be padded or have an invisible character. Other fields are ignored. A call gets 30 seconds and up to four tries, and eight are made at a time.

## What's proved and what's tested
These are proved of the report's rows, for any requirements, approvals, statements and runs that it's given. Which names of hardware look alike is only tested.
- Each requirement has exactly one row.
- A requirement is satisfied only if it meets all three conditions above. If it meets them, it's satisfied unless it was found to be on a circle.
- Every way down from a satisfied requirement ends at one that has a formal pass on this hardware or under a statement of its own, so nothing on a circle is ever satisfied. That the gap for a circle goes to all of its members, and to no others, is only tested.
- A requirement that failed against this wording or an unrecorded one, on this hardware or a name that looks like it, is never satisfied without a later pass against this wording on the exact name.
- A satisfied requirement that cites a pass on other hardware has no failure on that hardware, against this wording, without a later pass on that hardware or this one.
- A row is `satisfied by similarity` exactly when it's satisfied, and it cites a pass on other hardware or a child has that status. A row that's just `satisfied` is also satisfied without the option, given the same records and time.
- A dry run is never cited as evidence, and no gap names a dry run's pass. A gap names a dry run's failure only in the cases given above. A row that's satisfied with `--since` is also satisfied without it.
- If no run finished before TIME, each row has the same status as without `--since`, and cites passes of the same procedures that finished at the same instants. That it picks the same one of several tied passes is only tested.
- A row cites a pass for each linked procedure that's passing. It cites only linked passes that count, that no applicable failure has overridden, and whose procedure has no open failure. It cites the latest on the chosen hardware unless that's overridden, and otherwise the latest of all.
- A pass against older wording is cited with an approval from that very wording to the edition's. A pass against the edition's wording is cited with none.
- A pass on other hardware is cited with the first statement that credits its exact name for that requirement. A pass on the chosen hardware is cited with none.
- The records bear out each gap, apart from a circle. For instance, a pass that's rejected for its hardware was on hardware that's neither chosen nor credited, or recorded none, and a failure that's cited applies and is the latest of its procedure that hasn't been cleared. It's named with the first statement that made it apply, if one did. If any later pass counts, the latest is named too, as on other hardware if its hardware can't clear the failure, and otherwise as against older wording, which it was. That every reason is listed, that a gap cites the nearest miss, and the words for each kind of gap are only tested.
- The unlinked tests are exactly the procedures that no requirement links.

These are proved of the way in and the way out:
- Each list that's used has every page of one reading, in its place, and nothing else. No report is made once a call has failed for good. Asking for the right address, and reading the JSON, are only tested.
- The report is made from all of the requirements and procedures that were read, and each requirement gets all of its approvals. With `--similarity` it gets just the statements that list it, in the server's order, and without it none are asked for. Carrying the runs from the eight parallel calls to their requirements is only tested.
- Runs are judged for the hardware that was asked for, with credit only if that was asked for, from the TIME that was given, at the clock's time once they've all been read. The clock itself is trusted, and reading TIME is only tested.
- The evidence table has each row's id and status, and the table of gaps has one line for each gap. The table of credit has a line for each pass that's cited with a statement, and none for any other. That it has no line twice, its order, that it's saved just when the option is given, the tables' other words, the summary, and writing the tables as CSV and HTML are only tested.
- Once a report is saved and its summary printed, the exit code is 0 if it has no gaps, and 1 if it has. If reading or saving fails, it's neither. Which of 2, 3 and 4 it is, and that the folder is whole or absent, are only tested.

These are checked on every run, which stops if one is false: the edition is frozen, each list has as many items as each of its pages counts, no id is blank or has an invisible character, no id is in a list twice, a list of several pages is the same when it's read again, and each run is about the requirement that was asked for. That this catches a list that's edited between two pages, and that no page is asked for after one that repeats an id, are only tested. A server is trusted to count all of its records, and is read for as long as it sends new ids within its total.

The tests compare the saved statuses, gaps and citations with a slow model, both directly and through fake servers. They run the command through server failures, kills and power cuts, and run the built program on 30,000 requirements, a third of them in one chain and a third in one circle. With `--similarity` they run it on 20,000 requirements and 1,020 statements, 20 of which list nearly all of them. With `--since` they run it on 10,000 requirements and 40,000 dry runs. Which of report.html's columns wrap is tested by reading its style sheet, and not in a browser.
