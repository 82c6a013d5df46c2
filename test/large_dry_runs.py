#!/usr/bin/env python3
# Runs the built program with --since, on a large edition that was all rehearsed, and on a
# requirement that has very many dry runs. An argument sets how large.
from editions import make_report, requirement, run, size, table

since = "2024-01-03T00:00:00Z"

# Each of these failed and then passed in rehearsal, and every other one has passed formally.
leaves = [f"LEAF-{i}" for i in range(size)]
runs = [run(0, id, "failed", day=1) for id in leaves] + [run(1, id, "passed", day=2) for id in leaves]
runs += [run(2, id, "passed", day=3) for id in leaves[::2]]

# This failed many dry runs of an unlinked procedure, and only the last failure wasn't cleared.
runs += [run(i, "REHEARSED", "failed", day=1, procedure="TP-1") for i in range(size)]
runs += [run(size + i, "REHEARSED", "passed", day=2, procedure="TP-1") for i in range(size)]
runs += [run("OPEN", "REHEARSED", "failed", day=2, procedure="TP-1"), run("FORMAL", "REHEARSED", "passed", day=3)]

requirements = [requirement(id, procedures=["TP-0"]) for id in leaves + ["REHEARSED"]]
exit_code = make_report(requirements, runs, options=["--since", since])
assert exit_code == 1, exit_code

cited = f"run T-2 of TP-0 passed at {since} against revision 2 on CFG-B"
assert [(row[1], row[5]) for row in table("evidence")[:-1]] == [
    ("not satisfied", "") if i % 2 else ("satisfied", cited) for i in range(size)
]

*missing, (id, kind, detail) = table("gaps")
assert missing == [[id, "missing", f"TP-0 has no pass on record for this requirement since {since}"] for id in leaves[1::2]]
assert (id, kind) == ("REHEARSED", "failed") and detail.startswith("run T-OPEN ") and "dry run" in detail
