#!/usr/bin/env python3
"""However a prototype comes by a class's name in Node, the class stands for an instance that leaked."""
import re

from support import run_node, shrink

for other in [
    "globalThis.Monthly = class extends Statement {}",
    "globalThis.weekly = new (class Weekly extends (class Monthly extends Statement {}) {})()",
    "globalThis.kind = Statement; Statement.prototype[Symbol.toStringTag] = 'Statement'",
    "globalThis.Old = function () {}; Old.prototype = new Statement(0)",
    "globalThis.heir = Object.setPrototypeOf(new (class Heir {})(), new Statement(0))",
]:
    run_node(f"""
        class Statement {{ constructor(n) {{ this.rows = new Array(n).fill(0.5); }} }}
        {other};
        require('v8').writeHeapSnapshot('private.heapsnapshot');  // These now have the lower ids.
        globalThis.leaked = new Statement(80000);
        require('v8').writeHeapSnapshot('private.heapsnapshot');
    """)
    printed = shrink("private.heapsnapshot", "Statement").printed
    assert re.search(r"it retains +640,\d{3} ", printed), other
