"""What the scripts share. It has no #! line, so it isn't run as a test."""
import json
import os
import shutil
import subprocess
import sys
from collections import namedtuple
from pathlib import Path

PROGRAM = os.environ["PROGRAM"]

Shrunk = namedtuple("Shrunk", "printed saved message")


def shrink(*arguments, out="small", **options):
    """Runs the program, which has to succeed. The options are those of subprocess.run."""
    command = [PROGRAM, *arguments, "-o", out]
    ran = subprocess.run(command, check=True, capture_output=True, text=True, **options)
    return Shrunk(ran.stdout, Path(out).read_text(), ran.stderr)


def shell(command):
    """Runs a line of sh, in which "$0" is the program."""
    return subprocess.run(["sh", "-c", command, PROGRAM], capture_output=True, timeout=20)


def snapshot_of(holds, size=8, name=""):
    """Node n has the id n, and holds the nodes in holds[n]. Node 0 is the entry, and the others are
    objects of `size` bytes. Every node and every edge is called `name`."""
    meta = {
        "node_fields": ["type", "name", "id", "self_size", "edge_count"],
        "node_types": [["synthetic", "object"]],
        "edge_fields": ["type", "name_or_index", "to_node"],
        "edge_types": [["property"]],
    }
    header = json.dumps({"meta": meta, "node_count": len(holds), "edge_count": sum(map(len, holds))})
    objects = "".join(f"\n,1,0,{node},{size},{len(holds[node])}" for node in range(1, len(holds)))
    nodes = f"0,0,0,0,{len(holds[0])}{objects}"
    edges = "\n,".join(f"0,0,{5 * target}" for held in holds for target in held)
    return f'{{"snapshot":{header},"nodes":[{nodes}],"edges":[{edges}],"strings":{json.dumps([name])}}}'


def run_node(source, *arguments):
    """Runs JavaScript, or ends the script as skipped if there's no Node."""
    if not shutil.which("node"):
        Path(os.environ["SKIP_FILE"]).write_text("needs node, to write a real snapshot")
        sys.exit()
    subprocess.run(["node", "--max-old-space-size=8000", "-e", source, *arguments], check=True)
