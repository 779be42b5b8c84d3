# Reviews

## 2027-01-09, at ea121a5
One bug, in how small the result is. I saw no wrong figure, private name, lost file or panic.

**Tried**
- 8,000 generated heaps against a separate model in Python: suspects by id and by class, garbage,
  WeakMaps, odd names and escapes, and `--public`. It compared reach, freed bytes, ways and labels.
- Real snapshots from Node 22, with suspects held by WeakMaps, WeakRefs, finalizers, timers, promises,
  bound functions, proxies and other contexts. Also allocation traces, 50,000 roots, grids, skip lists
  and random graphs of a million objects, and an 860 MB snapshot, which took 2 s, piped or not.
- Snapshots that were cut short, doubled, gzipped or pretty-printed, the output as input, odd
  suspects, the original as `--out` or `--public`, and a full standard output.

### Bug: three suspects and the default `--ways` can give a "small" snapshot of 65 MB
**Input.** Save this as ledger.js. Each transfer points at the previous transfer of its two accounts.

    let s = 1;
    const pick = n => Math.floor((s = (Math.imul(s, 1103515245) + 12345) >>> 0) / 2 ** 32 * n);
    class Statement {} class Invoice {} class Payout {}
    const accounts = +process.argv[2], last = globalThis.last = Array(accounts).fill(null);
    last[0] = new Statement; last[1] = new Invoice; last[2] = new Payout;
    for (let i = 0; i < +process.argv[3]; i++) {
      const a = pick(accounts), b = pick(accounts);
      last[a] = last[b] = { from: last[a], to: last[b] };
    }
    require('v8').writeHeapSnapshot('ledger.heapsnapshot');

Then run:

    node --max-old-space-size=8000 ledger.js 300000 6000000
    leakshare ledger.heapsnapshot Statement Invoice Payout --out small.heapsnapshot

**The right answer** is a snapshot that's small enough to share, as SPEC.md asks. README.md says that
the tool is "meant for a few suspects and ways", and that "the result stays small however long the
ways are and however they cross". The size that it warns of takes 20 suspects. The owner has settled
that nothing warns of the size for many suspects, but these are one to three, with the default ways.

**What it did.** It exited with 0, and the two snapshots compared alike, but it saved this much:

| ledger.js's arguments | original | suspects | saved | nodes saved |
|-|-|-|-|-|
| 300000 6000000 | 537 MB | all three | 65 MB | 637,490 |
| | | `Statement Invoice` | 25 MB | 151,594 |
| | | `Statement` | 3.5 MB | 14,039 |
| | | all three, with `--ways 1` | 0.3 MB | 1,258 |
| 50000 1000000 | 91 MB | all three | 12 MB | 124,856 |

The printed ways suffer on such a heap too. README.md promises "a stand-in for the middle of each long
chain". After `ledger.js 1000 1000000`, the middle of way 1 to `Statement` is 25 `chain of` rows, one
after another, and 14 of them are `chain of 1 object`.

### For the owner to decide
These follow the ticket or the documents, but could hurt. I saw each on a snapshot from Node 22.

1. **A class can stand for a prototype, with no warning.** With `class Monthly extends Statement {}`
   and two leaked statements of about 640 KB each, `Statement` picks `Monthly.prototype`. It's said to
   retain 168 bytes, and its way has nothing to do with the leak. A class with no instances at all is
   accepted in the same way. It also happens with no subclass, which README.md doesn't mention: after
   `Tagged.prototype[Symbol.toStringTag] = 'Tagged'`, `Tagged` picks that prototype. Should prototypes
   be passed over, or warned of?
2. **The four default ways can all be the same references.** Put a statement at `ledger.years[0][0][0]`,
   and keep the ledger in both a Map and an event listener. Ways 2 to 4 are way 1 again, each through
   one array's backing store. The listener first shows with `--ways 5`, so a reader would take the Map
   for the only cause. Should a step through an object's own backing store count as another way?
3. **A WeakMap's owner isn't credited with its values.** An object whose WeakMap has a 640 KB value,
   under a key that lives on, is said to retain 352 bytes. The ways to that value go through the key,
   and none mentions a WeakMap, though clearing the map would end the leak.
4. **The row lacks the class unless it's public,** as NOTES.md's open question says. So a run by class
   with no `--public` prints `Suspect 1 (@2)`, where the ticket has `Suspect 1 (@2, Statement)`.
5. **A `--public` FILE can let out keys from private data.** `payees.Prince` is shown as `via Prince` if
   a library's comment has that word. And a pretty-printed snapshot isn't known for a snapshot, so
   `cat pretty | leakshare - Payee -o small --public pretty` makes all the original's words public.
   Both times, the last line did list the words that got out.
6. **A changed size goes unnoticed,** as README.md says. Adding 1,000 to one size added 1,000 to both
   totals. The format gives nothing to check it against.

## 2027-01-09, at 366a6c8
A second look at the same code, where the review above didn't look. One bug, which loses the original
after a slip on the command line. I saw no wrong figure, private name or panic. The bug above is still
open, since no code has changed.

**Tried**
- Against Node 22's own collector: suspects kept in 40 ways, such as by generators, error stacks,
  AsyncLocalStorage, WebAssembly tables, ports, and WeakMaps with odd keys. Each survived in both.
- Snapshots from a worker, from `--heapsnapshot-near-heap-limit`, with `exposeInternals` and
  `exposeNumericValues`, with every UTF-16 code unit in a key, and with a snapshot in a string.
- Each of the 157 classes in a busy HTTP server's heap, by class, by id and with just the words used.
- 4,000 generated heaps with long, crossing ways, up to 30 for a suspect, and sizes of 2 GiB. Each
  printed way was a path in the saved file, none was repeated, and letting go of shown objects freed the same.
- 60 million nodes in 4 GB (14 s), and a WeakMap of 1.5 million pairs in 826 MB (5 s).
- The original cut short, overwritten or renamed over during a run. A socket, a non-blocking pipe fed
  a few bytes at a time, closed standard streams, odd paths, 20 runs with one `--out`, and a failed write.

Not tried, here or above: Chrome's snapshots, or opening the output in DevTools.

### Bug: an original that `tee` saves to the `--out` file is replaced
**Input.** Save this as live.js:

    class Statement {}
    globalThis.kept = new Statement;
    require('v8').getHeapSnapshot().pipe(process.stdout);

Keep the original while shrinking it, and by a slip give the same name twice:

    node live.js | tee leak.heapsnapshot | leakshare - Statement --out leak.heapsnapshot

**The right answer** is to exit with 2 and leave the original, as it does for
`cat leak.heapsnapshot | leakshare - Statement --out leak.heapsnapshot`. NOTES.md's rule 6 is "My
original is never changed". README.md says that with a pipe, FILE has to be new, empty or an earlier
output, "so that it can't be the original". NOTES.md lets such a FILE go unprotected, but by the time
that this one is replaced it's none of those. It holds the only copy of the private snapshot.

**What it did.** In five runs of five, it exited with 0 and gave no warning, and the 5 MB original had
become the 4 KB small snapshot. With a fast source, such as `cat`, it's sometimes refused and
sometimes not.

### For the owner to decide
These follow the documents, but could hurt. I saw each on a snapshot from Node 22.

7. **Way 1 can be a way that keeps nothing.** This is a worse side of 3 above, and README.md's limit on
   WeakMaps speaks only of the bytes. Take a statement that's in a cache, and owns a WeakMap:

       globalThis.config = {};
       class Statement { handlers = new WeakMap([[config, () => this]]); }
       globalThis.app = { cache: new Map([['q4', new Statement]]) };

   Ways 1 and 3 go from `config`, an empty object, to the closure and the statement. So both snapshots
   say that clearing the cache wouldn't free it. In Node, `app.cache.clear()` does free it. The
   maintainer can't find that out, since the step is saved as a plain internal edge with its name
   erased. Should a step from a WeakMap's key be marked, or README.md warn of such ways?
8. **On a long chain, `--ways` costs far more than README.md's figure** of 140 MB for 10,000 ways. After
   `log = [i, log]` two million times, with the suspect at the far end, the snapshot is 252 MB. The
   default took 3 s and 0.4 GB, 20 ways took 5 s and 1 GB, and 100 took 25 s and 3.7 GB. At that rate,
   1,000 would need over 30 GB. Should README.md say that the ways' length counts too?
9. **The two outputs can collide, and it exits with 0.** `--out small > small` loses the comparison,
   and so the `Public words used` line. `--out /dev/stdout | gzip` sends the comparison after the
   snapshot, which is then not valid JSON. Should an `--out` that's standard output be refused?
