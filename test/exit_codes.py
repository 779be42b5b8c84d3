#!/usr/bin/env python3
"""Checks the built program's exit codes, and that a snapshot gives the same however it arrives."""
import os
from pathlib import Path

from support import shell, shrink, snapshot_of

Path("in").write_text(snapshot_of([[1], []]))
os.mkfifo("fifo")

for command, code in [('"$0" --help', 0), ('"$0" in @4 -o small', 1), ('"$0" missing @1 -o small', 2)]:
    ran = shell(command)
    assert ran.returncode == code, (command, ran)

expected = shrink("in", "@1").saved
for start, out in [
    ('"$0" - < in', "piped"),
    ('cat in | "$0" -', "piped"),  # This replaces an earlier output.
    ('timeout 20 sh -c "cat in > fifo" & "$0" fifo', "from_fifo"),
]:
    ran = shell(f"{start} @1 -o {out}")
    assert ran.returncode == 0 and Path(out).read_text() == expected, (start, ran)
