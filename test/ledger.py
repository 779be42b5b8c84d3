#!/usr/bin/env python3
"""Shrinks a ledger whose ways cross everywhere. `ledger.py 300000 6000000` makes one of 537 MB."""
import os
import sys

from support import run_node, shrink

# Each transfer points at the previous transfer of its two accounts.
LEDGER = """
let s = 1;
const pick = n => Math.floor((s = (Math.imul(s, 1103515245) + 12345) >>> 0) / 2 ** 32 * n);
class Statement {} class Invoice {} class Payout {}
const accounts = +process.argv[1], last = globalThis.last = Array(accounts).fill(null);
last[0] = new Statement; last[1] = new Invoice; last[2] = new Payout;
for (let i = 0; i < +process.argv[2]; i++) {
  const a = pick(accounts), b = pick(accounts);
  last[a] = last[b] = { from: last[a], to: last[b] };
}
require('v8').writeHeapSnapshot('ledger.heapsnapshot');
"""

run_node(LEDGER, *(sys.argv[1:] or ["50000", "1000000"]))
message = shrink("ledger.heapsnapshot", "Statement", "Invoice", "Payout", timeout=60).message
assert os.path.getsize("small") < 3_000_000, os.path.getsize("small")
assert "used --ways " in message, message
