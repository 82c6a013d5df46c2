"""What the large*.py scripts share: making an edition, running the built program on it, and reading
the report. Unless a script says otherwise, records are about revision 2, TP-0 and CFG-B."""
import csv
import json
import os
import pathlib
import subprocess
import sys

SERVERS = pathlib.Path(__file__).resolve().parent.parent / "demo" / "servers.py"

# A script's argument sets how large its edition is.
size = int(sys.argv[1]) if len(sys.argv) > 1 else 10_000


def requirement(id, *, children=(), procedures=(), revision=2):
    text = f"{id} shall hold in all of the conditions that the unit meets."
    return {"id": id, "revision": revision, "text": text, "children": children, "procedures": procedures}


def approval(id, requirement, *, from_revision, to_revision):
    return {
        "id": id, "requirement": requirement, "from_revision": from_revision, "to_revision": to_revision,
        "approved_by": "Ines Roy",
    }


def statement(id, from_hardware, requirements):
    return {
        "id": id, "from_hardware": from_hardware, "to_hardware": "CFG-B", "requirements": requirements,
        "approved_by": "Tomas Berg",
    }


def run(number, requirement, outcome, *, day=1, procedure="TP-0", revision=2, hardware="CFG-B"):
    return {
        "id": f"T-{number}", "procedure": procedure, "requirement": requirement, "revision": revision,
        "hardware": hardware, "outcome": outcome, "finished_at": f"2024-01-{day:02}T00:00:00Z",
    }


def make_report(requirements, runs, *, approvals=(), statements=(), procedures=("TP-0",), options=()):
    """Serves these records to the program, and returns its exit code."""
    records = {
        "edition": "BIG", "requirements": requirements, "approvals": approvals, "similarities": statements,
        "procedures": [{"id": id, "title": "A test"} for id in procedures], "runs": runs,
    }
    pathlib.Path("records.json").write_text(json.dumps(records))

    command = [os.environ["PROGRAM"], "BIG", "--hardware", "CFG-B", *options, "--out", "report"]
    return subprocess.call([sys.executable, SERVERS, "records.json", os.environ["PORT"], *command])


def table(name):
    """Returns a saved table's rows, without the columns for the edition and the hardware."""
    csv.field_size_limit(sys.maxsize)
    with open(f"report/{name}.csv", encoding="utf-8-sig", newline="") as file:
        return [row[:-2] for row in csv.reader(file)][1:]
