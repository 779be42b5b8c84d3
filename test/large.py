#!/usr/bin/env python3
"""Pipes in a list of two million objects, far deeper than any stack, with sizes beyond 32 bits."""
import json
from pathlib import Path

from support import shrink, snapshot_of

COUNT, SIZE = 2_000_000, 5000
SUSPECT = COUNT // 2

# Node n has the id n, and links to both of its neighbors.
neighbors = lambda n: [m for m in (n + 1, n - 1) if 1 <= m <= COUNT]
snapshot = snapshot_of([[1]] + [neighbors(n) for n in range(1, COUNT + 1)], size=SIZE, name="Cell")

report, saved, _ = shrink("-", f"@{SUSPECT}", input=snapshot)
retained = f"{(COUNT - SUSPECT + 1) * SIZE:,}"
assert f"bytes that it retains {retained} {retained}" in " ".join(report.split()), report

# The entry, the root, the suspect, three objects at each end of the chain, and two stand-ins each
# for the chain and for the suspect's subtree, since both weigh over 4 GiB.
sizes = json.loads(saved)["nodes"][3::7]
assert len(sizes) == 13 and sum(sizes) == COUNT * SIZE and max(sizes) < 1 << 32, sizes

# Every object and every edge has a public name now, but only those that are shown singly keep it.
Path("words").write_text(" ".join(f"word{n}" for n in range(500_000)) + " Cell")
report = shrink("-", f"@{SUSPECT}", "--public", "words", input=snapshot).printed
assert report.endswith("Public words used (1): Cell\n") and report.count("object Cell") == 8, report

# All two million objects are Cells, and the class stands for the first.
report = shrink("-", "Cell", "--public", "words", input=snapshot).printed
retained = f"{COUNT * SIZE:,}"
row = f"Suspect 1 (@2, Cell) survives survives bytes that it retains {retained} {retained}"
assert row in " ".join(report.split()), report
