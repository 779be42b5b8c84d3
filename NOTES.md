# Notes

## Open questions about the spec
- **Which format?** The spec names none. This reads and writes V8's `.heapsnapshot`, which Node,
  Deno and Chrome write, so that the maintainer needs no new viewer.
- **Are class and property names "strings"?** They're treated as strings and erased, since a
  property name can be a customer's name. The maintainer gets kinds, sizes and shape alone.
- **What's a root?** The snapshot's first node (the entry), whatever it holds directly, and each
  synthetic node that a synthetic root holds, such as V8's list of stack roots.
- **Does a WeakMap keep its values?** A collector needs both the map and the key, which a graph
  can't say. As in Chrome's DevTools, the key keeps the value and the map's table doesn't. So
  the owner of a WeakMap with an 8 MB value is said to retain 360 bytes, though releasing it frees the
  8 MB, and no way shows the map. Keeping both conditions would need more than this format can say.
- **May sizes be shared?** The spec asks for exact bytes and for no field values, but the size of a
  string or an array gives away about what its length is. Sizes are exact.
- **Exact or small, for many suspects?** Rule 4 takes a stand-in for each combination of landmarks
  that share objects, so 20 overlapping caches give 43 MB. It stays exact, and nothing warns of the
  size or limits `--ways`. The alternative is to be exact only about releasing one at a time.
- **How does the owner find the object that a maintainer points at?** Suspects are numbered in the
  order given, and a way can be followed back from one in a viewer. There's no file that maps new
  ids to old ones, since it would be an output that holds original addresses.

## Rules that must always hold
1. Each root reaches a suspect in the small snapshot exactly if it does in the original.
2. Every byte is counted once: a stand-in weighs exactly what the objects it replaces weighed.
3. None of my strings, field values or addresses get into the small snapshot or the comparison.
4. No way to a suspect is lost or invented: letting go of any suspects, or of objects shown on their
   ways, frees the same suspects and the same number of bytes in both snapshots.
5. A snapshot that's cut short or inconsistent is refused, and never turned into a plausible small
   one. The format has no checksum, so other damage can't be noticed.
6. My original is never changed, and I never get half of a small snapshot.

## Other rules
- A collection starts at the entry, and follows every edge but weak ones.
- A WeakMap's table is known by its id in the edge's name. If the name was too long and V8 left the
  id out, the table is whichever holder is a backing store.
- Weak edges are kept only if they lead to a suspect.
- The first way to a suspect is a shortest one. The others are detours around it, and those that
  rejoin it nearest to the suspect come first.
- A stretch of a way with no forks is collapsed if it has 8 objects or more. Three stay at each end.
- Where a way parts from earlier ones or meets them, only the first three and the last three places
  count as forks. Ways that run together between those share a chain, which counts all their objects.
- A synthetic root whose name is exactly that of one of V8's own, such as `(Stack roots)`, is named
  for it in our words. No other node's name matters.
- A stand-in is split before it reaches 4 GiB, since viewers keep sizes in 32 bits.
- New ids count up from 1, so one may equal an original id by chance.
- A pipe doesn't say what file it's fed from. So if the snapshot comes through one, `--out` has to be
  new, empty, or a small snapshot that this command saved, which rule 6 then doesn't protect.
- A suspect that's missing, named twice, or whose id belongs to two objects is refused.
- The members `snapshot`, `nodes`, `edges` and `strings` have to come in that order, as V8 writes
  them. Other members are skipped, and only their strings and brackets are checked.
- A node of an unknown type is shown as an engine object. An edge of an unknown type is refused,
  since it may or may not keep its target.
- A snapshot can have up to 2^30 nodes and 2^30 edges, and less than 2^53 bytes of objects.
- Messages on standard error may name a suspect's id or a file, but never quote the snapshot.
