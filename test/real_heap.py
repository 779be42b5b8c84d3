#!/usr/bin/env python3
"""Shrinks a snapshot that Node wrote, and checks the result with a collector of its own."""
import json
import os
import re
import shutil
import subprocess
import sys

# Four suspects: one that a cache and a listener both keep, one at the end of a long list, one that's
# a WeakMap's value, and one that's only weakly held, until the current job ends.
SERVICE = """
class Royalty {
  constructor(i) { this.payee = 'Payee-' + i; this.cents = 918273645.5 + i; this[555000111] = [i]; }
}
class Statement {
  constructor() { this.royalties = Array.from({ length: 200 }, (_, i) => new Royalty(i)); }
}
globalThis.ledger = { cache: new Map(), notes: new WeakMap(), bus: new (require('events'))() };
(() => { const s = new Statement(); ledger.cache.set('Payee-Ann', s); ledger.bus.on('paid', () => s); })();
(() => { ledger.log = new Statement(); for (let i = 0; i < 5000; i++) ledger.log = { next: ledger.log }; })();
(() => { ledger.key = new Royalty(0); ledger.notes.set(ledger.key, new Statement()); })();
(() => { ledger.draft = new WeakRef(new Statement()); })();
require('v8').writeHeapSnapshot('private.heapsnapshot');
"""


class Heap:
    def __init__(self, path):
        with open(path) as file:
            data = json.load(file)
        meta = data["snapshot"]["meta"]
        fields, width = meta["node_fields"], len(meta["node_fields"])
        column = lambda name: data["nodes"][fields.index(name)::width]
        self.strings = data["strings"]
        self.kinds = [meta["node_types"][0][kind] for kind in column("type")]
        self.names = [self.strings[name] for name in column("name")]
        self.ids, self.sizes = column("id"), column("self_size")
        self.holds = []
        edges = zip(*[iter(data["edges"])] * 3)
        for node_id, count in zip(self.ids, column("edge_count")):
            self.holds.append([])
            for _ in range(count):
                code, name, target = next(edges)
                kind = meta["edge_types"][0][code]
                from_table = kind == "internal" and self.strings[name].endswith(f"(table @{node_id})")
                if kind != "weak" and not from_table:
                    self.holds[-1].append(target // width)

    def reached(self, start, released=()):
        seen, todo = {start}, [start]
        while todo:
            for target in self.holds[todo.pop()]:
                if target not in seen and target not in released:
                    seen.add(target)
                    todo.append(target)
        return seen

    def roots(self):
        found = [0] + self.holds[0]
        for root in found:
            if self.kinds[root] == "synthetic":
                found += {n for n in self.holds[root] if self.kinds[n] == "synthetic"} - set(found)
        return set(found)

    def behavior(self, suspects):
        """What each root reaches, and the bytes that survive releasing each set of suspects."""
        reach = []
        for root in self.roots():
            seen = self.reached(root)
            reach.append((self.kinds[root], self.sizes[root], [s in seen for s in suspects]))
        surviving = []
        for choice in range(1 << len(suspects)):
            released = {s for bit, s in enumerate(suspects) if choice >> bit & 1}
            surviving.append(sum(self.sizes[node] for node in self.reached(0, released)))
        return sorted(reach), surviving, sum(self.sizes)


if not shutil.which("node"):
    with open(os.environ["SKIP_FILE"], "w") as file:
        file.write("needs node, to write a real snapshot")
    sys.exit()

subprocess.run(["node", "-e", SERVICE], check=True)
original = Heap("private.heapsnapshot")
suspects = [n for n, name in enumerate(original.names) if (name, original.kinds[n]) == ("Statement", "object")]
assert len(suspects) == 4, suspects

ids = [f"@{original.ids[node]}" for node in suspects]
command = [os.environ["PROGRAM"], "private.heapsnapshot", *ids, "-o", "small.heapsnapshot"]
report = subprocess.run(command, check=True, capture_output=True, text=True).stdout
small = Heap("small.heapsnapshot")
small_suspects = [small.names.index(f"suspect {number} (object)") for number in range(1, 5)]
assert original.behavior(suspects) == small.behavior(small_suspects)

assert os.path.getsize("small.heapsnapshot") * 100 < os.path.getsize("private.heapsnapshot")
assert re.search(r"chain of 4,9\d\d objects", report), report
assert small.ids == list(range(1, len(small.ids) + 1))
with open("small.heapsnapshot") as file:
    shared = file.read() + report
for secret in ["Payee", "payee", "Royalty", "Statement", "ledger", "918273", "555000111"]:
    assert secret not in shared, secret

# The library's names come out, and no others. Of the public words, "Payee" is only ever a
# string's contents, and "cents" only names fields inside stand-ins.
def run_with(words, out):
    with open("words", "w") as file:
        file.write(words)
    command = [os.environ["PROGRAM"], "private.heapsnapshot", *ids, "-o", out, "--public", "words"]
    printed = subprocess.run(command, check=True, capture_output=True, text=True).stdout
    with open(out) as file:
        return printed, file.read()


printed, saved = run_with("class Statement { ledger; cache: Map; next; Payee; cents }", "named")
used = "Map Statement cache ledger next"
assert printed.endswith(f"\n\nPublic words used (5): {used}\n"), printed
assert re.search(r"object Map +\d+ B  via cache\n", printed), printed
assert run_with(used, "again") == (printed, saved)
named = Heap("named")
assert (named.kinds, named.ids, named.sizes, named.holds) == (small.kinds, small.ids, small.sizes, small.holds)
for secret in ["Payee", "cents", "Royalty", "notes"]:
    assert secret not in printed + saved, secret


# The class's own closure and its name are called Statement too, but don't count. Typing the name
# doesn't make it public.
def run_for(suspect):
    command = [os.environ["PROGRAM"], "private.heapsnapshot", suspect, "-o", "one"]
    printed = subprocess.run(command, check=True, capture_output=True, text=True).stdout
    with open("one") as file:
        return printed, file.read()


assert run_for("Statement") == run_for(f"@{min(original.ids[node] for node in suspects)}")

# However a prototype comes by a class's name, the class stands for an instance that leaked.
for other in [
    "globalThis.Monthly = class extends Statement {}",
    "globalThis.weekly = new (class Weekly extends (class Monthly extends Statement {}) {})()",
    "globalThis.kind = Statement; Statement.prototype[Symbol.toStringTag] = 'Statement'",
    "globalThis.Old = function () {}; Old.prototype = new Statement(0)",
    "globalThis.heir = Object.setPrototypeOf(new (class Heir {})(), new Statement(0))",
]:
    subprocess.run(["node", "-e", f"""
        class Statement {{ constructor(n) {{ this.rows = new Array(n).fill(0.5); }} }}
        {other};
        require('v8').writeHeapSnapshot('private.heapsnapshot');  // These now have the lower ids.
        globalThis.leaked = new Statement(80000);
        require('v8').writeHeapSnapshot('private.heapsnapshot');
    """], check=True)
    assert re.search(r"it retains +640,\d{3} ", run_for("Statement")[0]), other

# V8 gives an array two edges to each element. The listener still has to be the second way.
subprocess.run(["node", "-e", """
    class Statement {}
    globalThis.cache = new Map(); globalThis.bus = new (require('events'))();
    (() => {
      const ledger = { years: [[[new Statement()]]] };
      cache.set('q4', ledger); bus.on('paid', () => ledger);
    })();
    require('v8').writeHeapSnapshot('private.heapsnapshot');
"""], check=True)
printed = run_for("Statement")[0]
assert "closure" in printed.split("\nWay ")[2], printed
