#!/usr/bin/env python3
"""Has Node write WeakMap pairs with names of many lengths. Each key has to retain its value."""
import re

from collector import Heap
from support import run_node, shrink

WEIGHT = 100_000

# V8 names a pair's edges after its key and its value, and a function is named for its name. Each
# value holds at least WEIGHT bytes, and nothing but the pair keeps it.
SERVICE = """
const named = (name, weight) => {
  const made = new Function(`return function ${name}() {}`)();
  return Object.assign(made, { rows: new Array(weight / 4).fill(0) });
};
globalThis.notes = new WeakMap();
globalThis.keys = [];
for (const length of [1, 500, ...Array.from({ length: 100 }, (_, i) => 925 + i), 5000]) {
  for (const [key, value] of [['k'.repeat(length), 'v'], ['k', 'v'.repeat(length)], ['k', 'é'.repeat(length)]]) {
    keys.push(named('Key_' + key, 0));
    notes.set(keys.at(-1), named(value, WEIGHT));
  }
}
setImmediate(() => require('v8').writeHeapSnapshot('private.heapsnapshot'));
"""

run_node(SERVICE.replace("WEIGHT", str(WEIGHT)))
original = Heap("private.heapsnapshot")
keys = [
    f"@{node_id}"
    for kind, name, node_id in zip(original.kinds, original.names, original.ids)
    if kind == "closure" and name.startswith("Key_")
]

report = shrink("private.heapsnapshot", *keys, "--ways", "1").printed
retained = [int(size.replace(",", "")) for size in re.findall(r"it retains +(\S+)", report)]
assert len(retained) == 3 * 103, len(retained)
too_light = [size for size in retained if size < WEIGHT]
assert not too_light, f"{len(too_light)} keys don't retain their values"
