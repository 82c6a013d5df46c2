# Requirement Evidence Matrix

A certification writer has to show that every requirement of a part has been tested. This command reads the requirements from one server and the test results from another. It saves a report that gives the evidence for each requirement, and says where that evidence is missing, outdated, failed or from the wrong hardware.

## The words that it uses
- A **requirement** says what the part has to do. It may be broken down into smaller ones, which are its **children**. Its wording has a **revision** number, which rises with each rewording.
- An **edition** is a set of requirements, each at one revision. The command only reports on an edition that's **frozen**, which means closed to changes.
- A **hardware configuration** is one build of the part, such as `CFG-B`. The **chosen hardware** is the one that you're certifying.
- A **procedure** is a test. A requirement **links** the procedures that it has to pass.
- A **run** records one time that a procedure was carried out for a requirement. It gives the revision and the hardware that were tested, and whether the test passed, failed or was **voided**. A voided run shows nothing either way.
- An **approval** is someone's recorded decision that tests of a requirement's older wording stand for a later one.
- A **similarity statement** is an engineer's list of the requirements that a change from one configuration to another can't affect.
- A **dry run** is a run that finished before formal testing began. Any other run is **formal**.
- A **gap** is a reason why a requirement hasn't been shown to be met. A requirement with no gaps is **satisfied**.

## An example
Build the program, and run it on the demo's two servers, which need Python 3. They keep edition BCU-4 of a brake control unit.

    stet build
    python3 demo/servers.py demo/brake-unit.json 0 tmp/main BCU-4 --hardware CFG-B --out tmp/report

It prints this summary, and exits with 1 because there are gaps:

    Edition BCU-4 on CFG-B: 3 of 8 satisfied, 8 gaps, 1 unlinked test.

Open tmp/report/report.html to read the whole report. The same tables are saved as CSV. This line of evidence.csv shows a requirement that passed against older wording, with an approval:

    BRK-2,satisfied,3,The unit shall release a skidding wheel within 40 ms.,,"run T-102 of TP-11 passed at 2024-10-02T14:00:00Z against revision 2 on CFG-B, approved by Ines Roy in AP-31",BCU-4,CFG-B

These lines of gaps.csv say what's left to do:

    SYS-2,child,its child ENV-2 isn't satisfied,BCU-4,CFG-B
    ENV-2,wrong hardware,"run T-104 of TP-21 passed at 2024-10-09T11:10:00Z against revision 1 on CFG-A, but that isn't the hardware being certified",BCU-4,CFG-B
    ENV-4,missing,it links no procedure and has no children,BCU-4,CFG-B

## Running it on your own servers
`stet release` builds a copy to ship, in out/. Set `REQUIREMENTS_URL` and `TESTS_URL` to the servers' addresses, and run:

    out/main EDITION --hardware CONFIGURATION [--similarity] [--since TIME] --out FOLDER

If the servers need bearer tokens, set `REQUIREMENTS_TOKEN` and `TESTS_TOKEN`. A token is only sent over https, or to this machine. If `--hardware` or `--since` is given twice, the last one wins, with no warning.

FOLDER has to be new, so an earlier report is never replaced. It appears whole or not at all.

| File | What it has |
|-|-|
| evidence.csv | A row for each requirement: its status, its children, and the runs, approvals and statements that count |
| gaps.csv | Each reason why a requirement isn't satisfied: `missing`, `outdated`, `wrong wording`, `wrong hardware`, `misdated`, `failed`, `broken link` or `child` |
| unlinked-tests.csv | The procedures on the test server that no requirement of this edition links |
| similarities.csv | Only with `--similarity`: each pass on other hardware that the evidence cites, with its statement and who approved that |
| report.html | All of the tables, to read or print |

| Exit code | Meaning |
|-|-|
| 0 | The report is saved, and every requirement is satisfied |
| 1 | The report is saved, and has gaps |
| 2 | An argument or a setting is wrong, FOLDER exists, or the edition is unknown, empty or not frozen |
| 3 | A server couldn't be read, or sent something invalid or incomplete |
| 4 | The report couldn't be saved |
| 101 | The report is saved but its summary couldn't be printed, or the program has a bug |

## When a requirement is satisfied
A pass **counts** if it was on the chosen hardware, and against the edition's wording or an approved older one. It doesn't count if it's dated after the report, since it could hide every real failure until that date. The two options below change which passes count: `--similarity` adds those on other, **credited** hardware, and `--since` takes away the dry runs.

A requirement is satisfied when all three of these hold:
- It has at least one child or linked procedure, and all of its children are satisfied.
- Each procedure that it links is on the test server and has a pass that counts. That goes for a parent's own procedures too.
- Each failure that applies to it has been **cleared**, whether or not its procedure is linked. That takes a later pass of the same procedure that counts, though it may be a dry run, against wording that's at least as new as the failure's. The pass has to be on the chosen hardware, or on credited hardware that looks like the failure's.

A failure **applies** if it could bear on the hardware and the wording that are being certified. NOTES.md has the exact rule, and the other fine points.

A failure also applies if its hardware looks like the chosen one. Two names **look alike** if they're equal once the case of A to Z is ignored, and spaces, underscores, hyphens and dashes (U+002D, U+2010 to U+2015, and U+2212) are left out. So a failure on `cfg-b` or `CFG B` is a failure on `CFG-B`. A pass needs the exact name: one on `cfg-b` is `wrong hardware`, and clears nothing.

**No other misspelling is noticed.** A failure on `CFG.B` or `unknown` is on other hardware, so it's set aside with no warning, and an earlier pass on `CFG-B` stands.

A child that isn't in the edition, a link to a procedure that isn't on the test server, and a breakdown that goes in a circle are gaps, so the rest of the edition can still be reported on.

### Credit for other hardware
With `--similarity`, a statement to exactly the chosen hardware credits the hardware that it's from, for just the requirements that it lists. Statements don't chain or work backwards, and one from a name that looks like the chosen one credits nothing. Without the option, no statements are read and no hardware is credited.

A pass on the exact name of credited hardware then counts as one on the chosen hardware would, so against older wording it needs an approval too. That hardware's failures also count, on any name that looks like it, so **the option can open a gap as well as close one.** A failure on the chosen hardware is never cleared by a pass on other hardware.

A pass on the chosen hardware is cited if it's later than every failure that applies. A pass on credited hardware is cited with its statement's id and approver, beside any approval of wording. A satisfied requirement reads `satisfied by similarity` if it cites such a pass, or a child has that status. That counts as satisfied for its parents, the summary and the exit code. If you add `--similarity` to the example, with a new folder, it prints:

    Edition BCU-4 on CFG-B: 4 of 8 satisfied (1 by similarity), 6 gaps, 1 unlinked test.

### Leaving out dry runs
`--since TIME` says when formal testing began. TIME is in RFC 3339 with a zone, such as `2026-03-01T00:00:00Z`, and may be in the future. A run that finished before it is a dry run, on any hardware, and is never cited as evidence. One that finished at TIME is formal. No gap names a dry run's pass. Dry runs are still read, so an invalid one stops the report. Approvals and statements all still apply. The summary gives TIME in UTC, and so does the `missing` gap of a procedure with no formal pass.

**The option never signs off a failure that wasn't cleared.** A dry run's failure is left out if a later pass cleared it, even a dry one, or if its procedure is linked and has no formal pass that counts anyway. Otherwise it's still a `failed` gap, which says that it was a dry run. That happens when the formal pass is against older wording than the failure, or on hardware that can't clear it. It also happens when the procedure isn't linked, and the requirement has no other sort of gap. Retest it, or void the run.

## What's proved and what's tested
A proof covers every possible set of records, and a test covers only those that it tries. These are the proved rules that a certification writer relies on most:
1. Each requirement has exactly one row.
2. A requirement is satisfied only if it meets the three conditions under "When a requirement is satisfied". So a parent needs all of its children, older wording needs an approval, and a failure stands until it's cleared.
3. Nothing is satisfied without a test. Every way down from a satisfied requirement ends at one that has a formal pass, on the chosen hardware or under a statement of its own.
4. Every pass that a row cites counts, and is later than each failure of its procedure that applies. A dry run is never cited.
5. A requirement that isn't satisfied has at least one gap.
6. No report is made once a call has failed for good, or the command has given up on a busy server.

These jobs are only tested, and the proved rules all depend on them:
- The command has to read its arguments, including TIME, call the right addresses, read the JSON, and hand each requirement the runs that were read for it.
- It has to decide which names of hardware look alike.
- It has to write out the citations, the gaps, the unlinked tests and the summary, and save the tables as CSV and HTML. So which runs may be cited is proved, but that the files show those runs is only tested.

### Also proved of the statuses
- A requirement that meets the three conditions is satisfied, unless its breakdown was found to go in a circle. Nothing on a circle is ever satisfied.
- A requirement that failed on the chosen hardware, or a name that looks like it, against the edition's wording or an unrecorded one, is never satisfied without a later pass on the exact name against the edition's wording. If the failure was a dry run, that pass may be one too.
- If a satisfied requirement cites a pass on credited hardware, each of its failures there against the edition's wording was followed by a pass, there or on the chosen hardware.
- A row is `satisfied by similarity` exactly when it's satisfied, and it cites a pass on credited hardware or a child has that status. A row that's just `satisfied` is also satisfied without `--similarity`, given the same records and time.
- A row that's satisfied with `--since` is also satisfied without it.
- If no run finished before TIME, `--since` changes no status, and each row cites passes of the same procedures that finished at the same instants. That it picks the same one of several tied passes is only tested.

### Also proved of the evidence
- A row cites a pass for just those linked procedures that are on the test server, have a pass that counts, and have no failure left to clear.
- Of the passes that it could cite, it takes the latest on the chosen hardware, or if there's none, the latest on credited hardware.
- A pass against older wording is cited with an approval from that very wording to the edition's. A pass against the edition's wording is cited with none.
- A pass on credited hardware is cited with the first statement that credits its exact name for that requirement. A pass on the chosen hardware is cited with none.

### Also proved of the gaps and the unlinked tests
- One gap is proved for each requirement that isn't satisfied. That its other reasons are listed too, even a failure, is only tested.
- The records bear out each gap, apart from a circle. For instance, a `wrong hardware` gap names a pass whose hardware is unrecorded, or neither chosen nor credited. Which rejected pass is named is only tested. So is that a circle's gap goes to all of its members, and to no others.
- A `failed` gap names its procedure's latest applicable failure that hasn't been cleared, and the first statement that made it apply, if one did. If any later pass counts, it names the latest, with a true reason why that didn't clear the failure.
- No gap names a dry run's pass. A gap names a dry run's failure only in the cases under "Leaving out dry runs".
- The unlinked tests are exactly the procedures that no requirement links.

### Also proved of reading and saving
- Each list that's used has all the pages of one reading, in order, and nothing else. How long the command waits for a busy server, when it gives up, and that a rate limit doesn't change the report are only tested.
- The report is made from all of the requirements and procedures that were read, and each requirement gets all of its approvals. With `--similarity` it gets just the statements that list it, in the server's order, and without it none are asked for.
- Runs are judged with the `--hardware`, `--similarity` and `--since` that were read. The report's time is taken once all runs have been read, and the clock is trusted.
- The evidence table has each row's id and status, and the table of gaps has one line for each gap.
- The table of credit has a line for each pass that's cited with a statement, and none for any other. Its order, that it has no line twice, and that it's saved just with `--similarity` are only tested.
- Once a report is saved and its summary printed, the exit code is 0 if it has no gaps, and 1 if it has. If reading or saving fails, it's neither. Which of 2, 3 and 4 it is, and that the folder is whole or absent, are only tested.

### What's checked every time
The command stops unless all of these are true:
- The edition is frozen. **That's only checked at the start,** so the command doesn't notice if the edition is unfrozen while it works.
- Each list has as many items as each of its pages counts, and a list of several pages is the same when it's read again. If a list changed meanwhile, run the command again.
- No id is blank, has an invisible character, or is in a list twice.
- Each run is about the requirement that was asked for, and no pass or failure is dated before 1971.

That this catches a list that's edited between two pages, and that no page is asked for after one that repeats an id, are only tested. A server is trusted to count all of its records, and is read for as long as it sends new ids within its total.

### What the tests do
The tests compare the saved statuses, gaps and citations with a slow model, both directly and through fake servers. They run the command through server failures, rate limits, kills and power cuts. Waits of minutes are tested in simulated time, and those of seconds on the built program too.

They run the built program on 30,000 requirements, a third of them in one chain and a third in one circle. With `--similarity` they run it on 20,000 requirements and 1,020 statements, 20 of which list nearly all of them. With `--since` they run it on 10,000 requirements and 40,000 dry runs.

Which cells are marked for spreadsheets is tested by reading the files, and not in a spreadsheet. Which of report.html's columns wrap is tested by reading its style sheet, and not in a browser.

## Marks for spreadsheets
In the CSV files, a `'` is put before a cell that a spreadsheet could run as a formula, and before a cell with one of these forms:
- It has a digit, and otherwise only spaces, `E`, `e` and the signs `$ € £ ¥ % ( ) + - . , / :`, as in `3.10`, `E7`, `12:30` or `€5`. A whole number of up to 11 digits with no leading zero, such as `12`, isn't marked.
- It has a digit, and its only letters from A to Z spell an English month or its first three letters or more, in any case, as in `DEC-1`.
- It ends in a digit and then AM or PM, in any case and with or without a space, and has no other letters but such a month, as in `1PM` or `Dec 1, 2026 10:00 AM`.
- It's `true` or `false`, in any case.

A spreadsheet may still convert any other form, such as `₹5` or a month in another language. report.html has no marks.

## What the servers have to answer
The command speaks the small API below. A real server needs an adapter, or a change to src/requirements_server.stet and src/test_server.stet. demo/brake-unit.json has examples of each item.

| Server | Path | Fields |
|-|-|-|
| Requirements | `/editions/EDITION` | `frozen` |
| Requirements | `/editions/EDITION/requirements?offset=N` | `id`, `revision`, `text`, `children`, `procedures` |
| Requirements | `/editions/EDITION/approvals?offset=N` | `id`, `requirement`, `from_revision`, `to_revision`, `approved_by` |
| Requirements | `/editions/EDITION/similarities?offset=N`, only with `--similarity` | `id`, `from_hardware`, `to_hardware`, `requirements`, `approved_by` |
| Tests | `/procedures?offset=N` | `id`, `title` |
| Tests | `/runs?requirement=ID&offset=N` | `id`, `procedure`, `requirement`, `revision`, `hardware`, `outcome`, `finished_at` |

All calls are GETs that return JSON. A call gets 30 seconds and up to four tries, and eight are made at a time.

A list comes in pages, as `{"total": 120, "items": [...]}`, where `total` counts the whole list and `offset` is the number of items to skip. The server chooses the size of a page, up to 16 MiB. Ids are unique within a list, and the command stops at the first page that repeats one. A list's order stays the same from call to call. A list of more than one page is read twice, to see that it didn't change.

A revision is a whole number. An outcome is `passed`, `failed` or `voided`, and a time is in RFC 3339. A run's `revision` and `hardware` may be null or absent, and every other field is required. An id can't be blank, start or end with a space, or have an invisible character. Other fields are ignored.

**A server must list only approvals and statements that are in force.** Every one that's listed counts, even if another field marks it as a draft or as withdrawn.

A pass or failure dated before `1971-01-01T00:00:00Z` is invalid, on any hardware and with any options, since some servers give an unknown time as 1970 or the year 1. The command stops with exit code 3, and names the run and its requirement. A voided run may have such a date, and so may `--since`. **No later placeholder is noticed.** A failure dated `2000-01-01T00:00:00Z` is taken to have finished then, so a later pass clears it.

### Busy servers
If either server sends a 429 or 503 with a readable Retry-After, in seconds or as a date, the command waits that long, and at least a second, and then repeats the call. Such a refusal doesn't use up one of the four tries. Before a wait of over ten seconds, it says on standard error how many seconds that is.

It gives up only if the wait would make it over 15 minutes of nothing but refusals from that server. Then it stops at once, with exit code 3 and no report, and says how many seconds the server asked for. As long as the server answers some call every 15 minutes, there's no limit on the whole time.

## Finding your way in the code
src/main.stet reads the records through the two servers' modules, which share service.stet and busy.stet. matrix.stet makes the rows, with evidence.stet to weigh each requirement's runs. tables.stet puts the rows into words, and report.stet turns the tables into files through spreadsheet.stet and page.stet.

promises.stet and harms.stet state the rules again for the proofs, and model.tests does so for the tests. They repeat the code's logic on purpose, so don't merge them with it. src/matrix/ holds only proofs. src/command/ tests the whole command on a simulated machine, and the scripts in test/ run the built program. To check a change, run `stet prove --thorough` and then `stet test --thorough --scripts`.
