#!/usr/bin/env python3
"""Pipes in a list of two million objects, far deeper than any stack, with sizes beyond 32 bits."""
import json
import os
import subprocess

COUNT, SIZE = 2_000_000, 5000
SUSPECT = COUNT // 2

# Node n has the id n, and links to both of its neighbors.
neighbors = lambda n: [m for m in (n + 1, n - 1) if 1 <= m <= COUNT]
meta = {
    "node_fields": ["type", "name", "id", "self_size", "edge_count"],
    "node_types": [["synthetic", "object"]],
    "edge_fields": ["type", "name_or_index", "to_node"],
    "edge_types": [["property"]],
}
header = json.dumps({"meta": meta, "node_count": COUNT + 1, "edge_count": 2 * COUNT - 1})
nodes = "".join(f"\n,1,0,{n},{SIZE},{len(neighbors(n))}" for n in range(1, COUNT + 1))
edges = "".join(f"\n,0,0,{5 * m}" for n in range(1, COUNT + 1) for m in neighbors(n))
snapshot = f'{{"snapshot":{header},"nodes":[0,0,0,0,1{nodes}],"edges":[0,0,5{edges}],"strings":["Cell"]}}'

command = [os.environ["PROGRAM"], "-", f"@{SUSPECT}", "-o", "small"]
report = subprocess.run(command, input=snapshot, check=True, capture_output=True, text=True).stdout
retained = f"{(COUNT - SUSPECT + 1) * SIZE:,}"
assert f"bytes that it retains {retained} {retained}" in " ".join(report.split()), report

# The entry, the root, the suspect, three objects at each end of the chain, and two stand-ins each
# for the chain and for the suspect's subtree, since both weigh over 4 GiB.
with open("small") as file:
    sizes = json.load(file)["nodes"][3::7]
assert len(sizes) == 13 and sum(sizes) == COUNT * SIZE and max(sizes) < 1 << 32, sizes

# Every object and every edge has a public name now, but only those that are shown singly keep it.
with open("words", "w") as file:
    file.write(" ".join(f"word{n}" for n in range(500_000)) + " Cell")
command += ["--public", "words"]
report = subprocess.run(command, input=snapshot, check=True, capture_output=True, text=True).stdout
assert report.endswith("Public words used (1): Cell\n") and report.count("object Cell") == 8, report

# All two million objects are Cells, and the class stands for the first.
command[2] = "Cell"
report = subprocess.run(command, input=snapshot, check=True, capture_output=True, text=True).stdout
retained = f"{COUNT * SIZE:,}"
row = f"Suspect 1 (@2, Cell) survives survives bytes that it retains {retained} {retained}"
assert row in " ".join(report.split()), report
