#!/usr/bin/env python3
# Runs the built program with --since, on a large edition that was all rehearsed, and on a
# requirement that has very many dry runs. An argument sets how large.
import csv
import json
import os
import pathlib
import subprocess
import sys

size = int(sys.argv[1]) if len(sys.argv) > 1 else 10_000
demo = pathlib.Path(__file__).resolve().parent.parent / "demo"
since = "2024-01-03T00:00:00Z"


def requirement(id):
    return {"id": id, "revision": 1, "text": f"{id} shall hold.", "children": [], "procedures": ["TP-0"]}


def run(number, requirement, outcome, day, procedure="TP-0"):
    return {
        "id": f"T-{number}", "procedure": procedure, "requirement": requirement, "revision": 1,
        "hardware": "CFG-B", "outcome": outcome, "finished_at": f"2024-01-{day:02}T00:00:00Z",
    }


# Each of these failed and then passed in rehearsal, and every other one has passed formally.
leaves = [f"LEAF-{i}" for i in range(size)]
runs = [run(0, id, "failed", 1) for id in leaves] + [run(1, id, "passed", 2) for id in leaves]
runs += [run(2, id, "passed", 3) for id in leaves[::2]]

# This failed many dry runs of an unlinked procedure, and only the last failure wasn't cleared.
runs += [run(i, "REHEARSED", "failed", 1, "TP-1") for i in range(size)]
runs += [run(size + i, "REHEARSED", "passed", 2, "TP-1") for i in range(size)]
runs += [run("OPEN", "REHEARSED", "failed", 2, "TP-1"), run("FORMAL", "REHEARSED", "passed", 3)]

records = {
    "edition": "BIG", "requirements": [requirement(id) for id in leaves + ["REHEARSED"]], "approvals": [],
    "procedures": [{"id": "TP-0", "title": "A test"}], "runs": runs,
}
pathlib.Path("records.json").write_text(json.dumps(records))

command = [os.environ["PROGRAM"], "BIG", "--hardware", "CFG-B", "--since", since, "--out", "report"]
ended = subprocess.run([sys.executable, demo / "servers.py", "records.json", os.environ["PORT"], *command])
assert ended.returncode == 1, ended.returncode


def table(name):
    with open(f"report/{name}.csv", encoding="utf-8-sig", newline="") as file:
        return [row[:-2] for row in csv.reader(file)][1:]


cited = f"run T-2 of TP-0 passed at {since} against revision 1 on CFG-B"
assert [(row[1], row[5]) for row in table("evidence")[:-1]] == [
    ("not satisfied", "") if i % 2 else ("satisfied", cited) for i in range(size)
]

*missing, (id, kind, detail) = table("gaps")
assert missing == [[id, "missing", f"TP-0 has no pass on record for this requirement since {since}"] for id in leaves[1::2]]
assert (id, kind) == ("REHEARSED", "failed") and detail.startswith("run T-OPEN ") and "dry run" in detail
