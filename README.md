# leakshare

Shrinks a private V8 heap snapshot (`.heapsnapshot`, from Node or Chrome) to a small one with no
contents, which keeps the same suspects for the same reasons. It saves the small snapshot in the same
format, and prints a comparison of the two that you can send along with it.

    leakshare SNAPSHOT SUSPECT... --out FILE [--ways N]

A suspect is an object's id as a viewer shows it, such as `@1234`. SNAPSHOT can be `-` for standard
input. To build it, and try it on a leak that Node makes:

    stet build -o tmp/leakshare
    suspect=$(node examples/leak.js)
    tmp/leakshare private.heapsnapshot $suspect --out small.heapsnapshot --ways 2

That turns 7 MB into about 5 KB, and prints something like this. The first way is a Map, and the
second is an event listener.

    Collecting either snapshot treats the suspects alike. Each @id is the small snapshot's.

                              original      small
    Nodes                       83,197         66
    Bytes                    5,207,364  5,207,364
    Bytes that survive       5,206,852  5,206,852
    Suspect 1 (@2)            survives   survives
      bytes that it retains    960,184    960,184
      roots that reach it            8          8

    Suspects that each root reaches
      original  small  roots
      1         1      @1 @3 @10 @20-@21 @29 @32 @41
      none      none   @11-@19 @22-@28 @30-@31 @33-@40

    Way 1 to suspect 1
      @3  root (object)        32 B
      @4  object               32 B
      @5  backing store       152 B
      @2  suspect 1 (object)   96 B

    Way 2 to suspect 1
      @3  root (object)        32 B
      @6  object              104 B
      @7  object               24 B
      @8  closure              56 B
      @9  object               40 B
      @2  suspect 1 (object)   96 B

It exits with 1 for a damaged snapshot or a suspect that it can't use, 2 for a wrong command line or
input that can't be read, and 3 if the output can't be written. A 1.4 GB snapshot with 19 million
nodes and three suspects took 8 seconds and 1.6 GB of memory on four cores.

## What the small snapshot has
- **Every root,** each as a node of its own.
- **The landmarks:** the suspects, and the objects on up to `--ways` ways to each (4 by default).
  Any other ways are still there, and lead through stand-ins.
- **A stand-in for the middle of each long chain** on those ways.
- **Stand-ins for everything else.** Objects are merged if the same landmarks hold them, and they
  hold the same landmarks. Each stand-in is named as private to one landmark, shared or garbage.

Strings, class and property names, values, array indexes, ids and source positions are all erased.
**What it does reveal** is the shape of those ways, the kinds of their objects and edges, how many
objects each stand-in has, and exact sizes. So if a suspect is a string, its size gives away roughly
how long it is.

## How sure it is
**Proved:** in the small heap that's built, each node weighs exactly what the original nodes that
were assigned to it weigh, each original node counts toward just one, and the totals are equal.
Reading the sizes and writing them out are only tested.

**Checked on every run,** before anything is saved: the small snapshot is read back from its bytes,
and both versions are collected. Each root has to reach the same suspects, each suspect has to
survive or not and retain the same bytes, and the total and surviving bytes have to be equal.
Otherwise it stops without saving. The collector and the reader that this uses are only tested.

**Only tested:**
- Heaps that differ only in their contents and ids give the very same output, byte for byte.
- Releasing any set of landmarks frees the same suspects and the same bytes in both versions. That's
  compared with a slow collector on generated heaps. For the suspects, it's also compared with a
  separate collector in Python, on a real snapshot from Node 22.
- A damaged or truncated snapshot is refused, the original is never replaced, and a crash or a failing
  disk leaves the old output or the whole new one.

The output follows V8's layout, but hasn't been tried in Chrome's DevTools.

## The code
src/shrink.stet runs the steps in order: `ways` finds the ways, `outline` picks the landmarks and
chains, `signature` and `places` decide what's merged, `small` builds the heap, `writer` writes it and
`comparison` checks it. `reader` is the only step that sees the original's strings.
