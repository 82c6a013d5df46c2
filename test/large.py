#!/usr/bin/env python3
# Runs the built program on an edition that's both very deep and very wide. An argument sets how
# deep and wide.
import csv
import html
import json
import os
import pathlib
import re
import subprocess
import sys

size = int(sys.argv[1]) if len(sys.argv) > 1 else 10_000
demo = pathlib.Path(__file__).resolve().parent.parent / "demo"


def requirement(id, children=(), procedures=()):
    text = f"{id} shall hold in all of the conditions that the unit meets."
    return {"id": id, "revision": 2, "text": text, "children": children, "procedures": procedures}


def run(number, procedure, requirement, outcome="passed", day=1):
    return {
        "id": f"T-{number}", "procedure": procedure, "requirement": requirement, "revision": 2,
        "hardware": "CFG-B", "outcome": outcome, "finished_at": f"2024-01-{day:02}T00:00:00Z",
    }


# The last requirement of the chain has many passes, and then one failure on its last page.
chain = [requirement(f"DEEP-{i}", [f"DEEP-{i + 1}"]) for i in range(size)]
chain.append(requirement(f"DEEP-{size}", procedures=["TP-0"]))
runs = [run(i, "TP-0", f"DEEP-{size}") for i in range(size)]
runs.append(run(size, "TP-0", f"DEEP-{size}", "failed", day=2))

leaves = [requirement(f"LEAF-{i}", procedures=[f"TP-{i}"]) for i in range(size)]
wide = [requirement("WIDE", [leaf["id"] for leaf in leaves])] + leaves
runs += [run(5 * i + n, f"TP-{i}", f"LEAF-{i}") for i in range(size) for n in range(5)]

# No member of this circle has a test.
circle = [requirement(f"ROUND-{i}", [f"ROUND-{(i + 1) % size}"]) for i in range(size)]

# This passed against the wording that only the last of its many approvals covers.
reworded = {**requirement("REWORDED", procedures=["TP-0"]), "revision": size + 2}
runs.append(run(0, "TP-0", "REWORDED"))
approvals = [
    {"id": f"AP-{i}", "requirement": "REWORDED", "from_revision": i, "to_revision": size + 2, "approved_by": "Ines Roy"}
    for i in reversed(range(2, size + 2))
]

# This failed many times on misspelled hardware, and has since passed only its older wording.
retested = requirement("RETESTED", procedures=["TP-0"])
runs += [{**run(i, "TP-0", "RETESTED", "failed"), "hardware": "cfg b"} for i in range(size)]
runs += [{**run(size + i, "TP-0", "RETESTED", day=2), "revision": 1} for i in range(size)]
approvals.append({**approvals[0], "id": "AP-1", "requirement": "RETESTED", "from_revision": 1, "to_revision": 2})

procedures = [{"id": f"TP-{i}", "title": "A test"} for i in range(size + 2)]
requirements = chain + circle + [retested] + wide + [reworded]
records = {"edition": "BIG", "requirements": requirements, "approvals": approvals, "procedures": procedures, "runs": runs}
pathlib.Path("records.json").write_text(json.dumps(records))

command = [os.environ["PROGRAM"], "BIG", "--hardware", "CFG-B", "--out", "report"]
ended = subprocess.run([sys.executable, demo / "servers.py", "records.json", os.environ["PORT"], *command])
assert ended.returncode == 1, ended.returncode


def table(name):
    with open(f"report/{name}.csv", encoding="utf-8-sig", newline="") as file:
        return [row[:-2] for row in csv.reader(file)][1:]


def saved(name):
    return [row[:2] for row in table(name)]


csv.field_size_limit(sys.maxsize)
assert saved("evidence") == (
    [[r["id"], "not satisfied"] for r in chain + circle + [retested]]
    + [[r["id"], "satisfied"] for r in wide + [reworded]]
)
assert table("evidence")[-1][-1].endswith("approved by Ines Roy in AP-2")
assert saved("gaps") == (
    [[r["id"], "child"] for r in chain[:-1]]
    + [[f"DEEP-{size}", "failed"]]
    + [[r["id"], kind] for r in circle for kind in ["broken link", "child"]]
    + [["RETESTED", "failed"]]
)
assert re.fullmatch(f"run T-0 .* on cfg b, and run T-{size} .* older wording", table("gaps")[-1][-1])
assert saved("unlinked-tests") == [[f"TP-{size}", "A test"], [f"TP-{size + 1}", "A test"]]

# The page has every cell of the three tables.
page = pathlib.Path("report/report.html").read_text(encoding="utf-8")
shown = [html.unescape(cell) for cell in re.findall("<td>(.*?)</td>", page, re.DOTALL)]
assert shown == [cell for name in ["evidence", "gaps", "unlinked-tests"] for row in table(name) for cell in row]
