// leakshare SNAPSHOT SUSPECT... --out FILE [--public FILE]...
import cli
import io
import ./reader { Snapshot }
import ./share
import ./suspects
import ./ways { WayLimit }
import ./words { Words }
import ./writer

// All that's saved or printed is what `share` made, and it's saved whole or not at all.
claim before io.save(_, contents, _) {
  any share.share(_, _, _) returned shared { contents == shared.snapshot }
}

claim before io.write_stdout(text) {
  any share.share(_, _, _) returned shared { text == shared.comparison }
}

// Reading and shrinking take time, so the original is looked for once they're done.
claim before io.save(path, _, _) {
  after share.share(_, _, _) returned _ { protect_original(out: path) returned _ }
}

claim before io.write_stdout(_) { io.save returned _ }
claim never uses files except [files.read, io.save]
claim never uses Stdout except [io.write_stdout, cli.read, cli.report]

type Suspects = List<suspects.Suspect> where it.size > 0

// Shrinks a V8 heap snapshot to a small one with no contents, which keeps the suspects for the same
// reasons, and prints a comparison of the two. A class stands for its object with the lowest id,
// and the comparison names the class only if it's a --public word.
data Options {
  snapshot: cli.FileOrDash,  // a .heapsnapshot file, or - for standard input
  suspects: Suspects,        // an object that may have leaked, by id (@1234) or class (Statement)
  out: cli.File,             // where to save the small snapshot
  ways: WayLimit = 4,        // how many ways to each suspect to show object by object
  public: List<cli.File>,    // any text whose words may be shown as names
}

Options is cli.Cli {
  snapshot as "SNAPSHOT"
  suspects as "SUSPECT"
  out as "-o --out FILE"
  ways as "--ways N"
  public as "--public FILE"
}

table Exit   | code: u8 {
  refused    | 1
  cant_start | 2
  not_saved  | 3
}

data Failure { exit: Exit, message: LogLine }

fn is_small_snapshot(path: Path) -> Bool {
  opening = writer.opening()
  io.open(path).read_exact(0, opening.size) is some(start) and start == opening.bytes
}

// Fails if saving to `out` could lose the original. A pipe doesn't say what file it's fed from, so
// then `out` can't be a file with anything in it but an earlier output.
fn protect_original(source: io.Stat?, out: Path) {
  replaced = io.stat(out) else return
  if source is some(original) {
    if replaced.is_same_file(original) {
      fail Failure { exit: :cant_start, message: "--out would replace the original" }
    }

    if original.kind == :file { return }
  }

  if replaced.kind == :file and replaced.size > 0 and not is_small_snapshot(out) {
    fail Failure {
      exit: :cant_start,
      message: "--out could be the original that's piped in, so remove it or choose another name",
    }
  }
}

fn unusable(public: cli.File, why: LogLine) -> Failure {
  Failure { exit: :cant_start, message: "--public {public} {why}" }
}

// The words of the --public files, or none if there are no such files.
fn public_words(options: Options, source: io.Stat?) -> Words? {
  if options.public.is_empty() { return none }
  original = source else io.stat("/dev/stdin")  // A pipe has a name too.
  var found = Words()
  for public in options.public {
    // These two come before the read, which would use up a pipe or wait for it.
    if original is some(private) and io.stat(public.path())?.is_same_file(private) == true {
      fail unusable(public, "is the original")
    }

    if io.is_same_file(public.path(), options.out.path()) { fail unusable(public, "is also --out") }
    text = io.read(public.path())
    if text.starts_with(`{"snapshot"`) { fail unusable(public, "is a heap snapshot") }
    found.add_those_in(text)
  }

  found
}

fn load(options: Options) -> Snapshot {
  opened = if options.snapshot.path() is some(path) { io.open(path) } else { io.open_stdin() }
  source = if opened is some(original) { original.stat() } else { none }
  public = public_words(options, source)
  protect_original(source, options.out.path())
  classes = suspects.classes(options.suspects)
  file = take opened else return reader.read(io.stdin(), public, classes)
  reader.read(file.into_reader(), public, classes)
}

fn run(options: Options) {
  claim before share.share(private, named, way_limit) {
    named == options.suspects
      and way_limit == options.ways
      and last load returned loaded
      and identical(loaded, private)
  }

  claim before io.save(path, _, _) { path == options.out.path() }
  claim if succeeds { io.save returned _ and io.write_stdout returned _ }

  private = load(options) catch e {
    fail match e {
      Failure(failure) => failure
      io.Error(reason) => Failure { exit: :cant_start, message: "{reason}" }
      else => Failure { exit: :refused, message: "this isn't a usable heap snapshot: {e}" }
    }
  }

  shared = share.share(private, options.suspects, options.ways) catch e {
    fail Failure { exit: :refused, message: "{e}" }
  }

  io.save(options.out.path(), shared.snapshot) catch e {
    fail Failure { exit: :not_saved, message: "{e}" }
  }

  io.write_stdout(shared.comparison) catch e {
    fail Failure { exit: :not_saved, message: "the comparison is incomplete: {e}" }
  }
}

fn main() -> u8 {
  options = cli.read<Options>("leakshare") catch e { return cli.report(e) }
  run(options) catch failure {
    return io.report(failure.exit.code, "leakshare: {failure.message}")
  }

  0
}
