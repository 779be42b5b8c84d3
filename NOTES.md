# Notes

## Open questions about the spec
- **Should a backing store's second holder get a way of its own?** Each detour takes one path to where
  it joins. If that goes through a store and is left out as a repeat, no other path to that store is
  tried, since the ticket only takes ways away. So if a root shares its own store with another root,
  a suspect can have one printed way and outlive that way's root. Both snapshots agree that it does.

## Rules that must always hold
1. Each root reaches a suspect in the small snapshot exactly if it does in the original.
2. Every byte is counted once: a stand-in weighs exactly what the objects it replaces weighed.
3. Nothing of mine gets into the small snapshot or the comparison but names that I made public: never
   a string's contents, a field's value or an address, whatever a `--public` FILE holds.
4. No way to a suspect is lost or invented: letting go of any suspects, or of objects shown on their
   ways, frees the same suspects and the same number of bytes in both snapshots.
5. A snapshot that's cut short, inconsistent or not valid JSON is refused, and never turned into a
   plausible small one. The format has no checksum, so other damage can't be noticed.
6. My original is never changed, and I never get half of a small snapshot.
7. The line `Public words used` is complete: a FILE of just those words gives the very same output.
8. Each name that's shown is that very object's or field's name in the original.
9. Names never alter the nodes, ids, sizes, edges, ways or figures.
10. Apart from its row and that table's widths, a class name gives just what its object's id would:
    the same comparison, and the same small snapshot, byte for byte.

## Other rules
The owner has settled these:
- The format is V8's `.heapsnapshot`, in and out, so that the maintainer needs no new viewer.
- Class and property names are private, unless `--public` makes them public.
- The roots are the snapshot's first node (the entry), whatever it holds directly, and each synthetic
  node that a synthetic root holds, such as V8's list of stack roots.
- As in Chrome's DevTools, a WeakMap's key keeps the value, and the map's table doesn't.
- Sizes are exact, though that gives away about how long a string or an array is.
- The result stays exact for any number of suspects. Only the default number of ways is lowered to
  keep it small. Nothing limits a `--ways` that's given, or warns of the size that it gives.
- No file maps new ids to old ones, since it would hold original addresses. Suspects are numbered in
  the order given, and a way can be followed back from one in a viewer.
- The entry stays `entry` unless it's a suspect, even if it's an object with a public name.
- A class name stands for the lowest id among the nodes of kind `object` that have that whole name
  and aren't prototypes, whether or not they survive.
- Typing a class as a SUSPECT doesn't make its name public. Its row has the name only if `--public`
  has made it public, and is otherwise the row that an id gets.

The rest:
- A collection starts at the entry, and follows every edge but weak ones.
- A WeakMap's table is known by its id in the edge's name. If the name was too long and V8 left the
  id out, the table is whichever holder is a backing store.
- Weak edges are kept only if they lead to a suspect.
- The first way to a suspect is a shortest one. The others are detours around it, and those that
  rejoin it nearest to the suspect come first.
- A backing store is a node of V8's kind `array`. A step through one is a repeat whatever kind of node
  it starts from, such as a closure.
- A stretch of a way with no forks is collapsed if it has 8 objects or more. Three stay at each end.
- Where a way parts from earlier ones or meets them, only the first three and the last three places
  count as forks. Ways that run together between those share a chain, which counts all their objects.
- A synthetic root whose name is exactly that of one of V8's own, such as `(Stack roots)`, is named
  for it in our words.
- A name is matched with public words and suspects' classes after its JSON escapes are decoded.
- An edge from an object to itself isn't in the small snapshot, so its name isn't a word that's used.
- A `--public` FILE needn't be UTF-8, and may be a pipe. It's refused before the snapshot is read.
  A snapshot in UTF-16 or UTF-32 is known for one if it has a byte order mark.
- The default's 10,000 stand-ins include chains, garbage and each part of one that was split. The
  message about fewer ways comes last, and only if the run succeeds.
- A stand-in is split before it reaches 4 GiB, since viewers keep sizes in 32 bits.
- New ids count up from 1, so one may equal an original id by chance.
- A pipe doesn't say what file it's fed from. So if the snapshot comes through one, `--out` has to be
  new, empty, or a small snapshot that this command saved, which rule 6 then doesn't protect. One
  that has been cut short or added to doesn't count.
- With a pipe or a wrong command line, a standard stream is taken for the original if its file's first
  64 KB look like a snapshot, or like the work of gzip, zstd, xz or bzip2. Any other log can be added to.
- `--help` prints nothing and exits with 2 if standard output is such a file.
- A suspect that's missing, named twice, or whose id belongs to two objects is refused. That goes for
  the id that a class stands for too, and then the message gives that id.
- The members `snapshot`, `nodes`, `edges` and `strings` have to come in that order, as V8 writes
  them. Other members are skipped, but have to be valid JSON too.
- Valid JSON is UTF-8. An escape for half of a surrogate pair is valid.
- A node of an unknown type is shown as an engine object. An edge of an unknown type is refused,
  since it may or may not keep its target.
- A snapshot can have up to 2^30 nodes and 2^30 edges, and less than 2^53 bytes of objects.
- Messages on standard error may name a suspect's id or class or a file, but never quote the snapshot.
