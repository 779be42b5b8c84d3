#!/usr/bin/env python3
"""With no --ways, the output is that of the most ways, up to 4, that give at most 10,000 stand-ins."""
import json
import random
import re
from pathlib import Path

from support import shrink, snapshot_of

LIMIT = 10_000
ENTRY, ROOT, SUSPECT = 0, 1, 2


def save(holds):
    Path("in").write_text(snapshot_of(holds))


def stand_ins(saved):
    small = json.loads(saved)
    return sum(bool(re.match(r"\d|chain of ", small["strings"][name])) for name in small["nodes"][1::7])


def check(*suspects):
    """Returns the --ways that the default has to match, and the stand-ins that it gives."""
    given = {ways: shrink("in", *suspects, "--ways", str(ways)) for ways in [1, 2, 3, 4]}
    assert all(message == "" for _, _, message in given.values())
    used = max((ways for ways, (_, saved, _) in given.items() if stand_ins(saved) <= LIMIT), default=1)
    message = f"leakshare: used --ways {used}, since more ways would give over 10,000 stand-ins\n"
    is_right = shrink("in", *suspects) == (*given[used][:2], message if used < 4 else "")
    assert is_right, f"the default isn't --ways {used}"
    return used, stand_ins(given[used].saved)


def four_ways(crossed, count):
    """Each way has 7 objects. `count` others are each tied differently to the way `crossed`."""
    holds = [[ROOT], [], []]
    for _ in range(4):
        first = len(holds)
        holds[ROOT].append(first)
        holds += [[first + step] for step in range(1, 7)] + [[SUSPECT]]
    way = range(3 + 7 * (crossed - 1), 3 + 7 * crossed)

    # They're garbage, so they add no way.
    for ties in range(1, count + 1):
        holds.append([node for bit, node in enumerate([*way, *range(3, 10)]) if ties >> bit & 1])
    return holds


def ledger(seed):
    """Each transfer holds the previous one of its two accounts. Three accounts begin with a suspect."""
    rng = random.Random(seed)
    accounts = rng.choice([1000, 3000, 6000])
    holds, last = [[ROOT], [], [], [], []], {0: 2, 1: 3, 2: 4}
    for _ in range(rng.randrange(60_000, 150_000)):
        pair = rng.sample(range(accounts), 2)
        holds.append([last[account] for account in pair if account in last])
        last.update(dict.fromkeys(pair, len(holds) - 1))
    holds[ROOT] = list(last.values())
    return holds


# One stand-in either side of the limit, at each number of ways.
for crossed in [2, 3, 4]:
    save(four_ways(crossed, LIMIT))
    others = stand_ins(shrink("in", "@2", "--ways", "4").saved) - LIMIT
    save(four_ways(crossed, LIMIT - others))
    assert check("@2") == (4, LIMIT)
    save(four_ways(crossed, LIMIT - others + 1))
    assert check("@2")[0] == crossed - 1

# With an object of each way as a suspect, and those of the second too, no number of ways will do.
save(four_ways(2, LIMIT + 100))
used, count = check(*[f"@{node}" for node in range(2, 17)])
assert used == 1 and count > LIMIT

for seed in range(8):
    save(ledger(seed))
    check(*["@2", "@3", "@4"][:1 + seed % 3])
