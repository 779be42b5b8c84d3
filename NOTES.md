# Notes

## Rules that must always hold
1. No way to a suspect is lost or invented, however many suspects there are. Each root reaches a suspect
   in the small snapshot exactly if it does in the original. Letting go of any suspects, or of objects
   shown on their ways, frees the same suspects and the same number of bytes in both.
2. Every byte is counted once: a stand-in weighs exactly what the objects it replaces weighed.
3. Nothing of mine gets into the small snapshot or the comparison but names that I made public: never
   a string's contents, a field's value or an address, whatever a `--public` FILE holds. The line
   `Public words used` is complete, so a FILE of just those words gives the very same output.
4. Each name that's shown is that very object's or field's name in the original, and names never alter
   the nodes, ids, sizes, edges, ways or figures.
5. Apart from its row and that table's widths, a class name gives just what its object's id would:
   the same comparison, and the same small snapshot, byte for byte.
6. A snapshot that's cut short, inconsistent or not valid JSON is refused, and never turned into a
   plausible small one.
7. My original is never changed, and I never get half of a small snapshot.

## Other rules
These are the ones that neither SPEC.md nor README.md gives.

### Reading a snapshot
- The members `snapshot`, `nodes`, `edges` and `strings` have to come in that order, as V8 writes
  them. Other members are skipped, but have to be valid JSON too.
- Valid JSON is UTF-8, and an escape for half of a surrogate pair is valid. A name is matched with
  public words and suspects' classes after its escapes are decoded.
- A node of an unknown type is shown as an engine object. An edge of an unknown type is refused,
  since it may or may not keep its target.
- A snapshot can have up to 2^30 nodes and 2^30 edges, and less than 2^53 bytes of objects.
- A WeakMap's table is known by its id in the edge's name. If the name was too long and V8 left the
  id out, the table is whichever holder is a backing store.
- A suspect's id that's missing, or that belongs to two objects, is refused. If a class stands for an
  id that two objects have, or that's named twice, the message gives that id.

### Roots and ways
- The roots are the snapshot's first node (the entry), whatever it holds directly, and each synthetic
  node that a synthetic root holds, such as V8's list of stack roots. A synthetic root whose name is
  exactly that of one of V8's own, such as `(Stack roots)`, is named for it in our words.
- A collection starts at the entry, and follows every edge but weak ones.
- The first way to a suspect is a shortest one. The others are detours around it, and those that
  rejoin it nearest to the suspect come first.
- A backing store is a node of V8's kind `array`. A step through one is a repeat whatever kind of node
  it starts from, such as a closure.
- A stretch of a way with no forks is collapsed if it has 8 objects or more, and three stay at each
  end. Where a way parts from earlier ones or meets them, only the first three and the last three
  places count as forks. Ways that run together between those share a chain, which counts all their
  objects.

### The small snapshot
- New ids count up from 1, so one may equal an original id by chance. No file maps them to the old
  ones, since it would hold original addresses. Suspects are numbered in the order given, and a way
  can be followed back from one in a viewer.
- A weak edge is kept only if it leads to a suspect. Any other edge from an object to itself is left
  out, so its name isn't a word that's used.
- A stand-in is split before it reaches 4 GiB, since viewers keep sizes in 32 bits. The default's
  10,000 stand-ins include chains, garbage and each part of one that was split.

### Files and messages
- A `--public` FILE needn't be UTF-8, and may be a pipe. It's refused before the snapshot is read.
  A snapshot in UTF-16 or UTF-32 is known for one if it has a byte order mark.
- With a pipe, an earlier output may be replaced even if it's what was piped in, so rule 7 doesn't
  protect it. One that has been cut short or added to doesn't count as an earlier output.
- With a pipe, a wrong command line or `--help`, a standard stream is taken for the original if its
  file's first 64 KB look like a snapshot, or like the work of gzip, zstd, xz or bzip2. Any other log
  can be added to. `--help` prints nothing to such a file, and exits with 2.
- Messages on standard error may name a suspect's id or class or a file, but never quote the snapshot.
  The one about fewer ways comes last, and only if the run succeeds.
