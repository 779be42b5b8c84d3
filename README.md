# leakshare

leakshare lets you ask someone for help with a memory leak without sending them your data. You give it
a private V8 heap snapshot (`.heapsnapshot`, from Node or Chrome) and a few **suspects,** which are
objects that you think have leaked. It saves a small snapshot in the same format, which has none of
your contents but keeps the same suspects for the same reasons. It also prints a comparison of the
two, which you can send along with it.

It works by keeping a few objects and merging the rest:
- A **root** is a node that keeps others alive by itself, such as the global object or the call stack.
- A **way** is a path of references from a root to a suspect, and so one reason why it's kept.
- The **landmarks** are the objects that are kept one by one to show those reasons. They're the suspects
  and the objects on a few ways to each, except for the middle of a long chain.
- A **stand-in** is one node that replaces a group of other objects, and weighs exactly what they did.

## Try it
You need Stet and Node. From the top of this project, these commands build the program, have Node leak
an object and write private.heapsnapshot, and shrink that snapshot:

    stet build -o tmp/leakshare
    suspect=$(node examples/leak.js)
    tmp/leakshare private.heapsnapshot $suspect --out small.heapsnapshot --ways 2

That turns 7 MB into about 5 KB, and prints this comparison. The totals and the roots differ a little
from one run of Node to the next.

    Collecting either snapshot treats the suspects alike. Each @id is the small snapshot's.

                              original      small
    Nodes                       83,197         66
    Bytes                    5,207,364  5,207,364
    Bytes that survive       5,206,852  5,206,852
    Suspect 1 (@2)            survives   survives
      bytes that it retains    960,184    960,184
      roots that reach it            8          8

    Suspects that each root reaches
      original  small  roots
      1         1      @1 @3 @10 @20-@21 @29 @32 @41
      none      none   @11-@19 @22-@28 @30-@31 @33-@40

    Way 1 to suspect 1
      @3  root (object)        32 B
      @4  object               32 B
      @5  backing store       152 B
      @2  suspect 1 (object)   96 B

    Way 2 to suspect 1
      @3  root (object)        32 B
      @6  object              104 B
      @7  object               24 B
      @8  closure              56 B
      @9  object               40 B
      @2  suspect 1 (object)   96 B

The suspect survives in both snapshots, and letting go of it would free 960,184 bytes in each. Two
things keep it: the first way is through a Map, and the second is through an event listener. You would
send on small.heapsnapshot and this text.

## The command
    leakshare SNAPSHOT SUSPECT... --out FILE [--ways N] [--public FILE]...

SNAPSHOT is the original, or `-` for standard input. A suspect is an object's id as a viewer shows it,
such as `@1234`, or a class name, such as `Statement`. The small snapshot is saved to `--out`. `--ways`
says how many ways to each suspect to show, and `--public` says which names may be shown.

It exits with 1 for a snapshot that's damaged or isn't valid JSON, or a suspect that it can't use, 2
for a wrong command line or input that can't be read, and 3 if the output can't be written. A 1.4 GB
snapshot with 19 million nodes and three suspects took 8 seconds and 1.6 GB of memory on four cores.
On an 840 MB one, `--public` added about a fifth to both.

## What the small snapshot has
- Every root has a node of its own, and so does every landmark.
- The landmarks come from up to `--ways` ways to each suspect. Any other ways are still there, and lead
  through stand-ins. A way that steps from an object, through a backing store (V8's storage for an
  array or a table), to something that the object also holds directly isn't shown or counted. A weak
  edge doesn't hold.
- The middle of each long chain on those ways becomes a stand-in.
- Everything else goes into stand-ins too. Objects are merged if the same landmarks hold them, and they
  hold the same landmarks. Each such stand-in is named as private to one landmark, shared or garbage.

Strings, values, array indexes, ids and source positions are all erased, and so are class and property
names that you haven't made public.
**What it does reveal** is the shape of those ways, the kinds of their objects and edges, which of
V8's own roots a root is, how many objects each stand-in has, and exact sizes. So if a suspect is a
string or an array, its size gives away roughly how long it is.

## Showing the names that are public
`--public FILE` takes any text, such as a library's source or a list of your own, and can be given
several times. Each whole run of ASCII letters, digits, `_` and `$` in it is a public word, unless it
begins with a digit. Case matters.

    tmp/leakshare private.heapsnapshot $suspect --out small.heapsnapshot --ways 2 --public examples/leak.js

The comparison now ends like this, and the small snapshot has the same names.

    Way 2 to suspect 1
      @3  root (object)                  32 B
      @6  object EventEmitter           104 B  via bus
      @7  object                         24 B
      @8  closure                        56 B  via paid
      @9  object                         40 B
      @2  suspect 1 (object Statement)   96 B  via statement

    Public words used (7): EventEmitter Map Statement bus cache paid statement

**Read that last line before you send anything.** A key in your data, such as a payee's name, may also
be a word in the library's comments, and then it's shown, as the event's name `paid` is here. The line
has every word that names something in the small snapshot, on a printed way or not. If one shouldn't
get out, put just the others in a file, and run again with that as the only `--public`.

- An object, closure or native object that's shown singly is named if its whole name is a public word.
  No other kind is named, and nor is a stand-in. Nor is the snapshot's first node, which is called
  `entry` unless it's a suspect.
- A property or context edge between two nodes that are shown singly keeps its name, if that is `WORD`,
  `#WORD` or `<symbol WORD>` for a public word. Several such names are joined by commas.
- It exits with 2 and saves nothing if FILE can't be read, is the same file as `--out` or the original,
  or looks like a snapshot. That's one that begins with `{"snapshot"`, or that begins with `{`, after
  any byte order mark and white space, and has `"node_fields"` anywhere, quotes included. **Private
  text in any other form isn't noticed,** such as a part of a snapshot, or one that's in an archive.

## Naming a suspect by its class
You don't have to look up an id. This command picks the same statement as before:

    tmp/leakshare private.heapsnapshot Statement --out small.heapsnapshot --public examples/leak.js

A class name is ASCII letters, digits, `_` and `$`, and doesn't begin with a digit. It stands for the
object with the lowest id among those whose kind is `object` and whose whole name is that, whether or
not it survives. Case matters, and a closure, native object or string of that name doesn't count. Nor
does a prototype, though you can give one by its id. Ids and classes can be mixed. It exits with 1 and
saves nothing if no object but a prototype has the class, or if two suspects are the same object.

The output is what that object's id would give, except that its row in the first table has the class:
`Suspect 1 (@2, Statement)`. **The row has the class only if it's a public word,** since the comparison
is for sending on. Typing a name as a suspect doesn't make it public.

## How many ways
Without `--ways`, it uses the largest of 4, 3, 2 and 1 that gives at most 10,000 stand-ins, or 1 if none
does. The comparison and the small snapshot are then exactly what that `--ways` gives. If it's below 4,
it says so on standard error, and still exits with 0:

    leakshare: used --ways 1, since more ways would give over 10,000 stand-ins

A `--ways` that you give is always obeyed, with no message.

**Ways that cross can make a result large,** even for a few suspects, since the objects around them are
then tied to many different sets of landmarks. They can also split a chain's middle into many rows. A
537 MB ledger, where each transfer points at two earlier ones, gave 65 MB for three suspects with
`--ways 4`. Without it, it gave 0.3 MB, and trying all four numbers took 9 seconds.

## How your original is protected
`--out` can't be the original under any name. Standard output can't be the original either, as after
`>> SNAPSHOT`. If the snapshot comes through a pipe, which doesn't say what file it's fed from, `--out`
has to be new, empty or an earlier output. All of that is checked at the start, and again just before
the save. A run that breaks it is refused with 2, and nothing is saved or printed. If standard error
is the original, messages are left out.

## Limits
- **A WeakMap's value counts as kept by its key alone.** So a suspect that owns a WeakMap isn't
  credited with its values, though releasing it would free them. And if such a value leads back to the
  suspect, a way from the key may keep nothing. No step is marked as a WeakMap's.
- **A prototype is any object that a property edge named exactly `prototype` or `__proto__` leads to.**
  So a class passes over an instance that your code keeps in a property of that name, and may stand
  for a prototype that no such edge leads to. Give an id then.
- **Only one path to a backing store is tried.** If it's from an object that also holds the store's
  contents directly, the store's other holders are on no printed way, and stay inside stand-ins.
- **A viewer's retained sizes are only right for landmarks.** Other roots share their stand-ins.
- **It's meant for a few suspects and ways.** Suspects that share objects need a stand-in for each
  combination of them: 10 caches of the same 300,000 records gave 130 KB, but 20 gave 43 MB. Memory
  grows with the square of the ways that are found: 10,000 took 140 MB, and 100,000 took 7 GB.
- **Time and memory grow with the ways' length too.** 100 ways along a chain of two million objects
  took about 20 seconds and 3.6 GB.
- **`--out` shouldn't be standard output.** `--out small > small` loses the comparison, and still exits
  with 0.
- **With a pipe, the original is known only by what a file holds.** Standard output or error is taken
  for it if its file begins as a snapshot or a compressed file does. And an original that another
  program only writes to `--out` after the pipe has closed can still be replaced.
- **Damage that leaves a consistent snapshot isn't noticed,** such as a changed digit in a size.
  The format has no checksum.
- **The output hasn't been tried in Chrome's DevTools,** though it follows V8's layout.

## How sure it is
- **It's proved** that shrinking the heap that was read keeps which roots reach which suspects, keeps
  what letting go of landmarks would free, and counts every byte once. It's also proved that, after the
  reading, the original's ids and the classes that you type only serve to find the suspects, and that
  each name that's picked to be shown is made of a public word.
- **Every run checks,** before it saves, that the small snapshot reads back as it was built, and that
  collecting both snapshots treats the suspects alike.
- **The rest is only tested.** That includes most of reading the original, and so that none of its
  strings gets past the reading. It also includes finding the roots and the ways, how small the result
  is, and telling which file is the original.

The proofs are about any run that finishes. That a valid snapshot is accepted is only tested. The rest
of this section gives the details.

### What's proved about shrinking
These hold from the heap that was read to the small one that's built (src/shrink.stet):
- Every root and every suspect has a node to itself.
- Each root reaches a suspect in the small heap exactly if it does in the original.
- Each original node counts toward just one small node, which weighs exactly what it replaces. So the
  totals are equal. The saved text has a row for each small node, with that weight (src/writer.stet).
- Releasing any set of landmarks frees the same suspects and the same number of bytes in both. A
  stand-in is freed exactly if all that it replaces is.
- Public names don't alter the small heap's nodes, sizes or edges, the ways or the figures.
- A `--ways` that you give is the one that's used. Without one, it's the largest from 2 to 4 that gives
  at most 10,000 stand-ins, or else 1 (src/plan.stet), and the output is just what that number gives.
  Counting the stand-ins is only tested.

Nothing else is proved about how small the result is. Finding the roots and the ways is only tested,
and so is that each object shown singly on a way is a landmark. So are the nodes' labels, such as
`suspect 2`, `private to @4` and `garbage`.

### What's proved about a class name
It stands for the lowest id among the nodes of kind `object` that the reader matched with it, leaving
out just those that a property edge leads to whose name the reader took for `prototype` or `__proto__`.
It's reported missing only if there are none (src/classes.stet, src/suspects.stet).

### What's proved about privacy
These hold once the snapshot has been read (src/share.stet, src/main.stet):
- The small snapshot and the comparison depend on nothing but:
  - the heap's shape: its kinds, sizes and edges, their order in the file, and which nodes are which
    of V8's own roots
  - `--ways`, and which nodes are the suspects
  - with `--public`: the public words, which nodes and edges have them as names, and, for the
    comparison alone, which suspects were given by class.

  So the original's ids, and the classes that you type, only serve to find the suspects.
- No public word is taken from a FILE that was found to be a snapshot. Finding that is only tested.
- Each name that's picked to be shown is made of a public word, and is the one that the reader gave to
  that very object or edge. That object, or each end of that edge, is shown singly (src/kept.stet).
  Writing the name in the right place is only tested.
- Nothing but the small snapshot is saved, and only to `--out`. Nothing but the comparison or the help
  goes to standard output, and the comparison is printed only once the snapshot has been saved. The
  proofs don't cover the messages on standard error.
- The check that protects the original has to pass after the shrinking, or nothing is saved and no
  comparison is printed. What that check refuses is only tested.

### What's proved about reading
All of the above relies on the reader, and only these parts of it are proved:
- It takes a node's kind, size and edge count, and an edge's kind and target, from the columns for those
  (src/rows.stet).
- A string is only taken for a public name if it's spelled exactly so (src/words.stet).
- Only objects, closures, native objects, and property and context edges get a name (src/names.stet).

The rest of it is only tested: finding the columns and rows, reading the ids, putting the heap together
and knowing a WeakMap's edges. So is decoding the strings, and matching them with their nodes and
edges and with the classes that you type.

### What's checked on every run
If either of these checks fails, it stops without saving.
- The small snapshot is read back from its bytes, and has to have just the kinds, sizes and edges of
  the heap that was built. This uses the same reader. Writing the edges isn't proved.
- Both versions are collected, which gives the figures in the comparison. Each root has to reach the
  same suspects, each suspect has to survive or not and retain the same bytes, and the total and
  surviving bytes have to be equal. This collector, and the comparison's wording, are only tested.

### What's only tested
- With ids alone and no `--public`, the original's strings say which edges are a WeakMap table's and
  which roots are V8's own, and change nothing else. Snapshots that differ in all their other contents
  and their ids give the very same output, byte for byte, even if their strings imitate those names.
- With `--public`, the right words are found in each FILE, and the saved file and the ways have every
  name that they should, in its place, and no other. The last line has exactly the words used, and a
  FILE of just those gives the very same output. That's compared with a plain model on generated heaps,
  and tried on a real snapshot from Node 22.
- A class name gives the output that its object's id does, but for the name in its row if that's
  public. That's compared with a plain model on generated heaps, and tried on a real snapshot.
- The saved file, read by a plain JSON parser, counts each object once and collects as the original
  does. That's compared with a slow collector on generated heaps. For the suspects, it's also
  compared with a separate collector in Python, on a real snapshot from Node 22.
- Just the ways that repeat a step through a backing store are left out, and the rest keep their
  order. That's compared with a plain filter on generated heaps, and tried on a real snapshot.
- A WeakMap's key retains its value, in real snapshots from Node 22, however long their names are.
- The result stays small however long the ways are through a list, a ladder or a braid, and no stand-in
  of several objects reaches 4 GiB.
- The message about `--ways` comes just when the default is below 4, and names the number used.
- A snapshot that's truncated, inconsistent or not valid JSON is refused, and so is a FILE that can't
  be used. The original is never replaced or added to, and a crash or a failing disk leaves the old
  output or the whole new one.

## The code
The modules are in src/, and NOTES.md has the rules that they must keep.
- **The command** is `main`, the only module that uses files. Its part `original` keeps the original
  from being changed, and `formats` tells whether another file could be a copy of it.
- **Reading** is led by `reader`, which goes through the snapshot's members with `scanner`. `layout`
  reads the header, `rows` reads the nodes and edges, and `damage` lists why they may be refused. Only
  `meanings` sees the strings, and it keeps none: it looks each up among V8's own names, the public
  `words` and the classes that you typed. `snapshot` then puts together all that gets past the reading,
  which is a `heap` with no contents, its ids, its public `names` and the ids that `classes` finds.
- **Shrinking** is led by `shrink`, which starts with a `plan`. For that, `ways` finds the ways,
  `outline` picks the landmarks and chains, and `components`, `signature` and `places` decide what's
  merged. Those are repeated with fewer ways if need be. Then `small` builds the heap, `kept` picks its
  names, `writer` writes it with the names from `labels`, and `comparison` checks it.
- **Sharing** is `share`, which makes all that's sent on. It finds the `suspects`, has the heap shrunk,
  and has `report` write the comparison.
- `reach`, `merging` and src/proofs/ are only for the proofs.

A module's tests are in it, or in the .tests file beside it, and many draw their heaps with `sketch` and
`disguise`. src/main.tests and src/end_to_end/ run the whole command on a simulated machine. The scripts
in test/ run the built program, some of them on snapshots from Node. They share support.py, and
collector.py is a separate collector to compare with. To check everything, run:

    stet prove --thorough
    stet test --thorough --scripts
