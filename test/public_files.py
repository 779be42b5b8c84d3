#!/usr/bin/env python3
"""Public words may come through a pipe, but never from the original or from --out, by any name."""
import os
from pathlib import Path

from support import shell, snapshot_of

SNAPSHOT = snapshot_of([[1], []])
Path("in").write_text(SNAPSHOT)
Path("words").write_text("Pool\n")
os.symlink("words", "words_link")
os.link("words", "words_hard_link")
os.mkdir("folder")
os.mkfifo("fifo")

# The space and the escape keep this original from being known by what it holds.
Path("spaced").write_text(" " + SNAPSHOT.replace("node_fields", r"node\u005ffields"))
os.symlink("spaced", "spaced_link")

for command in [
    'cat words | "$0" in @1 -o small --public /dev/stdin --public words',
    'cat in | "$0" - @1 -o small --public words',
]:
    ran = shell(command)
    assert ran.returncode == 0, (command, ran)

for start, refused in [
    ('"$0" in @1 -o new', "folder"),
    ('"$0" spaced @1 -o new', "spaced_link"),
    ('"$0" - @1 -o new < spaced', "spaced"),
    ('"$0" - @1 -o new <> spaced', "spaced"),
    ('cat spaced | "$0" - @1 -o new', "/dev/stdin"),
    ('"$0" fifo @1 -o new', "fifo"),
    ('"$0" in @1 -o fifo', "fifo"),
    ('"$0" in @1 -o words_link', "words"),
    ('"$0" in @1 -o words_hard_link', "words"),
]:
    ran = shell(f"{start} --public words --public {refused}")
    assert ran.returncode == 2 and refused.encode() in ran.stderr, (start, ran)
    assert not Path("new").exists(), start

assert Path("words").read_text() == "Pool\n"
