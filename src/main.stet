// leakshare SNAPSHOT SUSPECT... --out FILE [--public FILE]...
import cli
import io
import system
import ./formats
import ./plan { max_stand_ins, usual_way_limit }
import ./reader { Snapshot }
import ./share
import ./suspects
import ./ways { WayLimit }
import ./words { Words }
import ./writer

// All that's saved or printed is what `share` made, and it's saved whole or not at all.
claim before io.save(_, contents, _) {
  any share.share(_, _, _) returned shared { contents == shared.snapshot }
}

claim before io.write_stdout(text) {
  any share.share(_, _, _) returned shared { text == shared.comparison }
}

// Reading and shrinking take time, so the original is looked for once they're done.
claim before io.save(path, _, _) {
  after share.share(_, _, _) returned _ { protect_original(out: path) returned _ }
}

claim before io.write_stdout(_) { io.save returned _ }
claim never uses files except [files.read, io.save]
claim never uses Stdout except [io.write_stdout, cli.read, cli.report]

// No word is made public by being in a snapshot.
claim before Words.add_those_in(_, text) { not formats.is_snapshot(text) }

type Suspects = List<suspects.Suspect> where it.size > 0

// Shrinks a V8 heap snapshot to a small one with no contents, which keeps the suspects for the same
// reasons, and prints a comparison of the two. A class stands for the lowest id among its objects
// that aren't prototypes, and the comparison names the class only if it's a --public word.
// Without --ways, it uses the largest of 4, 3, 2 and 1 that gives at most 10,000 stand-ins, or 1 if
// none does, and says so on standard error if that's below 4.
data Options {
  snapshot: cli.FileOrDash,  // a .heapsnapshot file, or - for standard input
  suspects: Suspects,        // an object that may have leaked, by id (@1234) or class (Statement)
  out: cli.File,             // where to save the small snapshot
  ways: WayLimit?,           // how many ways to each suspect to show object by object
  public: List<cli.File>,    // any text whose words may be shown as names
}

Options is cli.Cli {
  snapshot as "SNAPSHOT"
  suspects as "SUSPECT"
  out as "-o --out FILE"
  ways as "--ways N"
  public as "--public FILE"
}

table Exit   | code: u8 {
  refused    | 1
  cant_start | 2
  not_saved  | 3
}

data Failure { exit: Exit, message: LogLine }

// It's read to its end, since the original may have been added to it.
fn is_small_snapshot(path: Path) -> Bool {
  opening = writer.opening()
  file = io.open(path)
  if file.read_exact(0, opening.size) is not some(start) or start != opening.bytes { return false }
  _ = reader.read(file.into_reader()) catch e {
    return if e is io.Error(reason) { fail reason } else { false }
  }

  true
}

const standard_output: Path = "/dev/stdout"
const standard_error: Path = "/dev/stderr"

// A stream may lead to a long log, so only this much of its file is looked at.
const bytes_to_judge_by = 64 * 1024

// Whether writing to a standard stream could change the original. Unless `source` is the original's
// file, that's judged by what the stream's own file holds.
fn leads_to_original(stream: Path, source: io.Stat?) -> Bool {
  written = io.stat(stream) else return false
  if written.kind != :file { return false }
  if source is some(original) and original.kind == :file { return written.is_same_file(original) }

  // A file that the user can't read isn't one that they piped in.
  file = io.open(stream) catch io.Error { reason: :denied, .. } { return false }
  start = file.read_exact(0, min(written.size, bytes_to_judge_by)) else return false
  formats.is_snapshot(start) or formats.is_compressed(start)
}

// Fails if printing, or saving to `out`, could change the original. A pipe doesn't say what file
// it's fed from, so then `out` can't be a file with anything in it but an earlier output.
fn protect_original(source: io.Stat?, out: Path) {
  if leads_to_original(standard_output, source) {
    fail Failure { exit: :cant_start, message: "standard output could be the original" }
  }

  replaced = io.stat(out) else return
  if source is some(original) {
    if replaced.is_same_file(original) {
      fail Failure { exit: :cant_start, message: "--out would replace the original" }
    }

    if original.kind == :file { return }
  }

  if replaced.kind == :file and replaced.size > 0 and not is_small_snapshot(out) {
    fail Failure {
      exit: :cant_start,
      message: "--out could be the original that's piped in, so remove it or choose another name",
    }
  }
}

fn unusable(public: cli.File, why: LogLine) -> Failure {
  Failure { exit: :cant_start, message: "--public {public} {why}" }
}

// The words of the --public files, or none if there are no such files.
fn public_words(options: Options, source: io.Stat?) -> Words? {
  if options.public.is_empty() { return none }
  original = source else io.stat("/dev/stdin")  // A pipe has a name too.
  var found = Words()
  for public in options.public {
    // These two come before the read, which would use up a pipe or wait for it.
    if original is some(private) and io.stat(public.path())?.is_same_file(private) == true {
      fail unusable(public, "is the original")
    }

    if io.is_same_file(public.path(), options.out.path()) { fail unusable(public, "is also --out") }
    text = io.read(public.path())
    if formats.is_snapshot(text) { fail unusable(public, "is a heap snapshot") }
    found.add_those_in(text)
  }

  found
}

// `source` is what the snapshot was read from, unless that was a stream on standard input.
data Loaded { private: Snapshot, source: io.Stat? }

fn load(options: Options) -> Loaded {
  opened = if options.snapshot.path() is some(path) { io.open(path) } else { io.open_stdin() }
  source = if opened is some(original) { original.stat() } else { none }
  public = public_words(options, source)
  protect_original(source, options.out.path())
  classes = suspects.classes(options.suspects)
  input = if take opened is some(file) { file.into_reader() } else { io.stdin() }
  Loaded { private: reader.read(input, public, classes), source }
}

fn run(options: Options) {
  claim before share.share(private, named, way_limit) {
    named == options.suspects
      and way_limit == options.ways
      and last load returned loaded
      and identical(loaded.private, private)
  }

  claim before io.save(path, _, _) { path == options.out.path() }
  claim if succeeds { io.save returned _ and io.write_stdout returned _ }

  Loaded { private, source } = load(options) catch e {
    fail match e {
      Failure(failure) => failure
      io.Error(reason) => Failure { exit: :cant_start, message: "{reason}" }
      else => Failure { exit: :refused, message: "this isn't a usable heap snapshot: {e}" }
    }
  }

  shared = share.share(private, options.suspects, options.ways) catch e {
    fail Failure { exit: :refused, message: "{e}" }
  }

  {
    protect_original(source, options.out.path())
    io.save(options.out.path(), shared.snapshot)
  } catch io.Error(reason) {
    fail Failure { exit: :not_saved, message: "{reason}" }
  }

  io.write_stdout(shared.comparison) catch e {
    fail Failure { exit: :not_saved, message: "the comparison is incomplete: {e}" }
  }

  if options.ways is none and shared.way_limit < usual_way_limit {
    why: LogLine =
      "more ways would give over {system.unquoted_line(max_stand_ins.with_commas())} stand-ins"
    tell(options, "used --ways {shared.way_limit}, since {why}")
  }
}

// Writes a message to standard error, unless that would add it to the original.
fn tell(options: Options, message: LogLine) {
  source = io.stat(options.snapshot.path() else "/dev/stdin") catch _ { none }
  is_harmful = leads_to_original(standard_error, source) catch _ { false }
  if not is_harmful { Log.line("leakshare: {message}") }
}

fn main() -> u8 {
  options = cli.read<Options>("leakshare") catch e {
    // The original isn't known yet, so the help or the complaint isn't added to any snapshot.
    stream = if e.exit_code() == 0 { standard_output } else { standard_error }
    is_harmful = leads_to_original(stream, source: none) catch _ { false }
    return if is_harmful { Exit.cant_start.code } else { cli.report(e) }
  }

  run(options) catch failure {
    tell(options, failure.message)
    return failure.exit.code
  }

  0
}
