#!/usr/bin/env python3
"""V8 gives an array two edges to each element. A listener still has to be the second way."""
from support import run_node, shrink

run_node("""
    class Statement {}
    globalThis.cache = new Map(); globalThis.bus = new (require('events'))();
    (() => {
      const ledger = { years: [[[new Statement()]]] };
      cache.set('q4', ledger); bus.on('paid', () => ledger);
    })();
    require('v8').writeHeapSnapshot('private.heapsnapshot');
""")
printed = shrink("private.heapsnapshot", "Statement").printed
assert "closure" in printed.split("\nWay ")[2], printed
