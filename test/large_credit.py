#!/usr/bin/env python3
# Runs the built program with --similarity, on statements that list a whole large edition and on a
# requirement that has very many statements. An argument sets how large.
from editions import make_report, requirement, run, size, statement, table

# Only the last requirement of the chain has a test.
chain = [requirement(f"DEEP-{i}", children=[f"DEEP-{i + 1}"]) for i in range(size)]
chain.append(requirement(f"DEEP-{size}", procedures=["TP-0"]))
leaves = [requirement(f"LEAF-{i}", procedures=["TP-0"]) for i in range(size)]
credited = [r["id"] for r in chain[-1:] + leaves]
runs = [run(0, id, "passed", hardware="OLD-19") for id in credited]
statements = [statement(f"ALL-{i}", f"OLD-{i}", [r["id"] for r in chain + leaves]) for i in range(20)]

# This failed many times on each of many builds, and has since passed on all of them but the last.
builds = size // 10
rebuilt = requirement("REBUILT", procedures=["TP-0"])
statements += [statement(f"ONE-{i}", f"MOD-{i}", ["REBUILT"]) for i in range(builds)]
runs += [run(i, "REBUILT", "failed", hardware=f"mod {i % builds}") for i in range(size)]
runs += [run(size + i, "REBUILT", "passed", day=2, hardware=f"MOD-{i}") for i in range(builds - 1)]

exit_code = make_report(chain + leaves + [rebuilt], runs, statements=statements, options=["--similarity"])
assert exit_code == 1, exit_code

assert [row[:2] for row in table("evidence")] == (
    [[r["id"], "satisfied by similarity"] for r in chain + leaves] + [["REBUILT", "not satisfied"]]
)
assert table("similarities") == [[id, "TP-0", "T-0", "OLD-19", "ALL-19", "Tomas Berg"] for id in credited]

[[_, kind, detail]] = table("gaps")
assert kind == "failed" and f"on mod {builds - 1}, which applies under ONE-{builds - 1}," in detail
assert detail.endswith("on MOD-0, but that's other hardware")
