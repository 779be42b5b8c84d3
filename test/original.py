#!/usr/bin/env python3
"""However the original arrives, whatever is aimed at it and however the run ends, it's unchanged."""
import gzip
import itertools
import json
import os
from pathlib import Path

from support import shell, snapshot_of

PLAIN = snapshot_of([[1], []]).encode()
INDENTED = json.dumps(json.loads(PLAIN), indent=1).encode()  # It doesn't begin as V8's own do.


def run(command, leak):
    for name in ["leak", "hard_link", "small"]:
        Path(name).unlink(missing_ok=True)
    if leak is not None:
        Path("leak").write_bytes(leak)
        os.link("leak", "hard_link")
    return shell(command)


Path("live").write_bytes(INDENTED)
os.symlink("leak", "link")
os.mkfifo("fifo")
COMPARISON = run('"$0" live @1 -o small', None).stdout
SMALL = Path("small").read_bytes()

# Saves the original as `tee -a leak` would. The padding fills the pipe, so the run has begun by then.
Path("padding").write_bytes(b" " * (2 << 20))
TEE = '{ cat padding; cat live >> leak; cat live; } | "$0" -'

# A run that's refused may end before the writer has opened the pipe, which would then wait forever.
FIFO = 'cat leak > fifo & trap "kill $!; wait" EXIT; "$0" fifo'

STARTS = [
    '"$0" leak',
    '"$0" link',
    '"$0" - < leak',
    '"$0" - <> leak',
    '"$0" /dev/stdin < leak',
    'cat leak | "$0" -',
    'cat leak | "$0" /dev/stdin',
    FIFO,
]

# A command's start, and what the file `leak` holds before and after it.
ARRIVALS = [(TEE, None, INDENTED), (TEE, SMALL, SMALL + INDENTED)]
for snapshot in [PLAIN, INDENTED]:
    packed = gzip.compress(snapshot)
    ARRIVALS += [(start, snapshot, snapshot) for start in STARTS] + [('gzip -dc < leak | "$0" -', packed, packed)]

# Each run is refused if it would save or print to the original. A message just isn't written there.
AIMS = [
    "-o leak",
    "-o ./leak",
    "-o link",
    "-o hard_link",
    "-o small >> leak",
    "-o small 1<> link",
    "-o small >> leak 2>&1",
    "-o small 2>> leak",
]
ENDS = [("@1", 0), ("@4", 1), ("@1 --ways 0", 2)]

wrong = []
for (start, before, after), aim, (suspect, code) in itertools.product(ARRIVALS, AIMS, ENDS):
    is_refused = not aim.endswith("2>> leak")
    if start == TEE and (code == 2 or code == 1 and is_refused):
        continue  # These end before there's an original, or before they'd save or print.
    if before is None and aim == "-o hard_link":
        continue  # There's no file to link to yet.
    command = f"{start} {suspect} {aim}"
    ran = run(command, before)
    expected = (2 if is_refused else code, b"" if is_refused or code else COMPARISON)
    names = ["leak", "link"] if before is None else ["leak", "link", "hard_link"]
    if any(Path(name).read_bytes() != after for name in names):
        wrong.append(f"{command}: changed the original")
    elif (ran.returncode, ran.stdout) != expected or Path("small").exists() != (expected[0] == 0):
        wrong.append(f"{command}: exited with {ran.returncode}")
assert not wrong, f"{len(wrong)} wrong:\n" + "\n".join(wrong)

# Any other file can be printed to, such as a log.
for (start, before, _), log in itertools.product(ARRIVALS, [b"", b"caf\xe9\n", b'{"level": 1}\n']):
    Path("log").write_bytes(log)
    assert run(f"{start} @1 -o small >> log 2>&1", before).returncode == 0, (start, log)
    assert run(f"{start} @4 -o small >> log 2>&1", before).returncode == 1, (start, log)
    assert Path("log").read_bytes() == log + COMPARISON + b"leakshare: the snapshot has no object @4\n"
