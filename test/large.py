#!/usr/bin/env python3
# Runs the built program on an edition that's both very deep and very wide. An argument sets how
# deep and wide.
import html
import pathlib
import re

from editions import approval, make_report, requirement, run, size, table

# The last requirement of the chain has many passes, and then one failure on its last page.
chain = [requirement(f"DEEP-{i}", children=[f"DEEP-{i + 1}"]) for i in range(size)]
chain.append(requirement(f"DEEP-{size}", procedures=["TP-0"]))
runs = [run(i, f"DEEP-{size}", "passed") for i in range(size)]
runs.append(run(size, f"DEEP-{size}", "failed", day=2))

leaves = [requirement(f"LEAF-{i}", procedures=[f"TP-{i}"]) for i in range(size)]
wide = [requirement("WIDE", children=[leaf["id"] for leaf in leaves])] + leaves
runs += [run(5 * i + n, f"LEAF-{i}", "passed", procedure=f"TP-{i}") for i in range(size) for n in range(5)]

# No member of this circle has a test.
circle = [requirement(f"ROUND-{i}", children=[f"ROUND-{(i + 1) % size}"]) for i in range(size)]

# This passed against the wording that only the last of its many approvals covers.
reworded = requirement("REWORDED", procedures=["TP-0"], revision=size + 2)
runs.append(run(0, "REWORDED", "passed"))
approvals = [approval(f"AP-{i}", "REWORDED", from_revision=i, to_revision=size + 2) for i in reversed(range(2, size + 2))]

# This failed many times on misspelled hardware, and has since passed only its older wording.
retested = requirement("RETESTED", procedures=["TP-0"])
runs += [run(i, "RETESTED", "failed", hardware="cfg b") for i in range(size)]
runs += [run(size + i, "RETESTED", "passed", day=2, revision=1) for i in range(size)]
approvals.append(approval("AP-1", "RETESTED", from_revision=1, to_revision=2))

requirements = chain + circle + [retested] + wide + [reworded]
procedures = [f"TP-{i}" for i in range(size + 2)]
exit_code = make_report(requirements, runs, approvals=approvals, procedures=procedures)
assert exit_code == 1, exit_code


def saved(name):
    return [row[:2] for row in table(name)]


assert saved("evidence") == (
    [[r["id"], "not satisfied"] for r in chain + circle + [retested]]
    + [[r["id"], "satisfied"] for r in wide + [reworded]]
)
assert table("evidence")[-1][-1].endswith("approved by Ines Roy in AP-2")
assert saved("gaps") == (
    [[r["id"], "child"] for r in chain[:-1]]
    + [[f"DEEP-{size}", "failed"]]
    + [[r["id"], kind] for r in circle for kind in ["broken link", "child"]]
    + [["RETESTED", "failed"]]
)
assert re.fullmatch(f"run T-0 .* on cfg b, and run T-{size} .* older wording", table("gaps")[-1][-1])
assert saved("unlinked-tests") == [[f"TP-{size}", "A test"], [f"TP-{size + 1}", "A test"]]

# The page has every cell of the three tables.
page = pathlib.Path("report/report.html").read_text(encoding="utf-8")
shown = [html.unescape(cell) for cell in re.findall("<td>(.*?)</td>", page, re.DOTALL)]
assert shown == [cell for name in ["evidence", "gaps", "unlinked-tests"] for row in table(name) for cell in row]
