#!/usr/bin/env python3
"""However the original arrives, whatever is aimed at it and however the run ends, it's unchanged."""
import gzip
import itertools
import json
import os
from pathlib import Path

from support import shell, snapshot_of

# It's indented, so that it doesn't begin as V8's own do.
SNAPSHOT = json.dumps(json.loads(snapshot_of([[1], []])), indent=1).encode()
PACKED = gzip.compress(SNAPSHOT)


def run(command, leak):
    for name in ["leak", "small"]:
        Path(name).unlink(missing_ok=True)
    if leak is not None:
        Path("leak").write_bytes(leak)
    return shell(command)


Path("live").write_bytes(SNAPSHOT)
os.symlink("leak", "link")
COMPARISON = run('"$0" live @1 -o small', None).stdout
SMALL = Path("small").read_bytes()

# Saves the original as `tee -a leak` would. The padding fills the pipe, so the run has begun by then.
Path("padding").write_bytes(b" " * (2 << 20))
TEE = '{ cat padding; cat live >> leak; cat live; } | "$0" -'

# A command's start, and what the file `leak` holds before and after it.
ARRIVALS = [
    ('"$0" leak', SNAPSHOT, SNAPSHOT),
    ('"$0" - < leak', SNAPSHOT, SNAPSHOT),
    ('"$0" - <> leak', SNAPSHOT, SNAPSHOT),
    ('cat leak | "$0" -', SNAPSHOT, SNAPSHOT),
    ('cat leak | "$0" /dev/stdin', SNAPSHOT, SNAPSHOT),
    ('gzip -dc < leak | "$0" -', PACKED, PACKED),
    (TEE, None, SNAPSHOT),
    (TEE, SMALL, SMALL + SNAPSHOT),
]

# Each run is refused if it would save or print to the original. A message just isn't written there.
AIMS = ["-o leak", "-o link", "-o small >> leak", "-o small 1<> link", "-o small >> leak 2>&1", "-o small 2>> leak"]
ENDS = [("@1", 0), ("@4", 1), ("@1 --ways 0", 2)]

wrong = []
for (start, before, after), aim, (suspect, code) in itertools.product(ARRIVALS, AIMS, ENDS):
    is_refused = not aim.endswith("2>> leak")
    if start == TEE and (code == 2 or code == 1 and is_refused):
        continue  # These end before there's an original, or before they'd save or print.
    command = f"{start} {suspect} {aim}"
    ran = run(command, before)
    expected = (2 if is_refused else code, b"" if is_refused or code else COMPARISON)
    if Path("leak").read_bytes() != after:
        wrong.append(f"{command}: changed the original")
    elif (ran.returncode, ran.stdout) != expected or Path("small").exists() != (expected[0] == 0):
        wrong.append(f"{command}: exited with {ran.returncode}")
assert not wrong, f"{len(wrong)} wrong:\n" + "\n".join(wrong)

# Any other file can be printed to, such as a log.
for (start, before, _), log in itertools.product(ARRIVALS, [b"", b"caf\xe9\n", b'{"level": 1}\n']):
    Path("log").write_bytes(log)
    assert run(f"{start} @1 -o small >> log 2>&1", before).returncode == 0, (start, log)
    assert run(f"{start} @4 -o small >> log 2>&1", before).returncode == 1, (start, log)
    assert Path("log").read_bytes() == log + COMPARISON + b"leakshare: the snapshot has no object @4\n"
