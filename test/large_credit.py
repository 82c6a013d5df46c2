#!/usr/bin/env python3
# Runs the built program with --similarity, on statements that list a whole large edition and on a
# requirement that has very many statements. An argument sets how large.
import csv
import json
import os
import pathlib
import subprocess
import sys

size = int(sys.argv[1]) if len(sys.argv) > 1 else 10_000
builds = size // 10
demo = pathlib.Path(__file__).resolve().parent.parent / "demo"


def requirement(id, children=(), procedures=()):
    return {"id": id, "revision": 1, "text": f"{id} shall hold.", "children": children, "procedures": procedures}


def run(number, requirement, hardware, outcome="passed", day=1):
    return {
        "id": f"T-{number}", "procedure": "TP-0", "requirement": requirement, "revision": 1,
        "hardware": hardware, "outcome": outcome, "finished_at": f"2024-01-{day:02}T00:00:00Z",
    }


def statement(id, hardware, listed):
    return {"id": id, "from_hardware": hardware, "to_hardware": "CFG-B", "requirements": listed, "approved_by": "Tomas Berg"}


# Only the last requirement of the chain has a test.
chain = [requirement(f"DEEP-{i}", [f"DEEP-{i + 1}"]) for i in range(size)]
chain.append(requirement(f"DEEP-{size}", procedures=["TP-0"]))
leaves = [requirement(f"LEAF-{i}", procedures=["TP-0"]) for i in range(size)]
credited = [r["id"] for r in chain[-1:] + leaves]
runs = [run(0, id, "OLD-19") for id in credited]
statements = [statement(f"ALL-{i}", f"OLD-{i}", [r["id"] for r in chain + leaves]) for i in range(20)]

# This failed many times on each of many builds, and has since passed on all of them but the last.
rebuilt = requirement("REBUILT", procedures=["TP-0"])
statements += [statement(f"ONE-{i}", f"MOD-{i}", ["REBUILT"]) for i in range(builds)]
runs += [run(i, "REBUILT", f"mod {i % builds}", "failed") for i in range(size)]
runs += [run(size + i, "REBUILT", f"MOD-{i}", day=2) for i in range(builds - 1)]

records = {
    "edition": "BIG", "requirements": chain + leaves + [rebuilt], "approvals": [], "similarities": statements,
    "procedures": [{"id": "TP-0", "title": "A test"}], "runs": runs,
}
pathlib.Path("records.json").write_text(json.dumps(records))

command = [os.environ["PROGRAM"], "BIG", "--hardware", "CFG-B", "--similarity", "--out", "report"]
ended = subprocess.run([sys.executable, demo / "servers.py", "records.json", os.environ["PORT"], *command])
assert ended.returncode == 1, ended.returncode


def table(name):
    with open(f"report/{name}.csv", encoding="utf-8-sig", newline="") as file:
        return [row[:-2] for row in csv.reader(file)][1:]


assert [row[:2] for row in table("evidence")] == (
    [[r["id"], "satisfied by similarity"] for r in chain + leaves] + [["REBUILT", "not satisfied"]]
)
assert table("similarities") == [[id, "TP-0", "T-0", "OLD-19", "ALL-19", "Tomas Berg"] for id in credited]

[[_, kind, detail]] = table("gaps")
assert kind == "failed" and f"on mod {builds - 1}, which applies under ONE-{builds - 1}," in detail
assert detail.endswith("on MOD-0, but that's other hardware")
