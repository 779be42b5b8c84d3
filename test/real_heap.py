#!/usr/bin/env python3
"""Shrinks a snapshot that Node wrote, and checks the result with a collector of its own."""
import os
import re
from pathlib import Path

from collector import Heap
from support import run_node, shrink

# Four suspects: one that a cache and a listener both keep, one at the end of a long list, one that's
# a WeakMap's value, and one that's only weakly held, until the current job ends.
SERVICE = """
class Royalty {
  constructor(i) { this.payee = 'Payee-' + i; this.cents = 918273645.5 + i; this[555000111] = [i]; }
}
class Statement {
  constructor() { this.royalties = Array.from({ length: 200 }, (_, i) => new Royalty(i)); }
}
globalThis.ledger = { cache: new Map(), notes: new WeakMap(), bus: new (require('events'))() };
(() => { const s = new Statement(); ledger.cache.set('Payee-Ann', s); ledger.bus.on('paid', () => s); })();
(() => { ledger.log = new Statement(); for (let i = 0; i < 5000; i++) ledger.log = { next: ledger.log }; })();
(() => { ledger.key = new Royalty(0); ledger.notes.set(ledger.key, new Statement()); })();
(() => { ledger.draft = new WeakRef(new Statement()); })();
require('v8').writeHeapSnapshot('private.heapsnapshot');
"""


def shrink_with_words(words, out):
    Path("words").write_text(words)
    return shrink("private.heapsnapshot", *ids, "--public", "words", out=out)


def check_it_collects_alike_and_is_small():
    small_suspects = [small.names.index(f"suspect {number} (object)") for number in range(1, 5)]
    assert original.behavior(suspects) == small.behavior(small_suspects)
    assert os.path.getsize("small") * 100 < os.path.getsize("private.heapsnapshot")
    assert re.search(r"chain of 4,9\d\d objects", plain.printed), plain.printed


def check_nothing_private_is_shared():
    assert small.ids == list(range(1, len(small.ids) + 1))
    for secret in ["Payee", "payee", "Royalty", "Statement", "ledger", "918273", "555000111"]:
        assert secret not in plain.saved + plain.printed, secret


def check_just_the_public_names_are_shown():
    """Of the public words, "Payee" is only ever a string's contents, and "cents" only names fields
    inside stand-ins."""
    shrunk = shrink_with_words("class Statement { ledger; cache: Map; next; Payee; cents }", "named")
    used = "Map Statement cache ledger next"
    assert shrunk.printed.endswith(f"\n\nPublic words used (5): {used}\n"), shrunk.printed
    assert re.search(r"object Map +\d+ B  via cache\n", shrunk.printed), shrunk.printed
    assert shrink_with_words(used, "again") == shrunk
    named = Heap("named")
    assert (named.kinds, named.ids, named.sizes, named.holds) == (small.kinds, small.ids, small.sizes, small.holds)
    for secret in ["Payee", "cents", "Royalty", "notes"]:
        assert secret not in shrunk.printed + shrunk.saved, secret


def check_a_class_gives_what_its_lowest_id_does():
    """The class's own closure and its name are called Statement too, but don't count. Typing the
    name doesn't make it public."""
    lowest = f"@{min(original.ids[node] for node in suspects)}"
    assert shrink("private.heapsnapshot", "Statement", out="one") == shrink("private.heapsnapshot", lowest, out="one")


run_node(SERVICE)
original = Heap("private.heapsnapshot")
suspects = [n for n, name in enumerate(original.names) if (name, original.kinds[n]) == ("Statement", "object")]
assert len(suspects) == 4, suspects
ids = [f"@{original.ids[node]}" for node in suspects]
plain = shrink("private.heapsnapshot", *ids, out="small")
small = Heap("small")

check_it_collects_alike_and_is_small()
check_nothing_private_is_shared()
check_just_the_public_names_are_shown()
check_a_class_gives_what_its_lowest_id_does()
