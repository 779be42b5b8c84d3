# Notes

## Open questions about the spec
- **Which format?** The spec names none. This reads and writes V8's `.heapsnapshot`, which Node,
  Deno and Chrome write, so that the maintainer needs no new viewer.
- **Are class and property names "strings"?** They're treated as strings and erased, since a
  property name can be a customer's name. The maintainer gets kinds, sizes and shape alone.
- **What's a root?** The snapshot's first node (the entry), whatever it holds directly, and each
  synthetic node that a synthetic root holds, such as V8's list of stack roots.
- **Does a WeakMap keep its values?** A collector needs both the map and the key, which a graph
  can't say. As in Chrome's DevTools, the key keeps the value and the map's table doesn't.

## Rules that must always hold
1. Each root reaches a suspect in the small snapshot exactly if it does in the original.
2. Every byte is counted once: a stand-in weighs exactly what the objects it replaces weighed.
3. None of my strings, field values or addresses get into the small snapshot or the comparison.
4. No way to a suspect is lost or invented: letting go of any objects that are shown frees the same
   suspects, and the same number of bytes, in both snapshots.
5. A damaged snapshot is refused, and never turned into a plausible small one.
6. My original is never changed, and I never get half of a small snapshot.
