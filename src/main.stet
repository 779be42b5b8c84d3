// leakshare SNAPSHOT SUSPECT... --out FILE [--ways N] [--public FILE]...
part original

import cli
import io
import system
import ./formats
import ./plan { max_stand_ins, usual_way_limit }
import ./reader
import ./share
import ./snapshot { Snapshot }
import ./suspects
import ./ways { WayLimit }
import ./words { Words }
import ./writer

// All that's saved or printed is what `share` made, and it's saved whole or not at all.
claim before io.save(_, contents, _) {
  any share.share(_, _, _) returned shared { contents == shared.snapshot }
}

claim before io.write_stdout(text) {
  any share.share(_, _, _) returned shared { text == shared.comparison }
}

// Reading and shrinking take time, so the original is looked for once they're done.
claim before io.save(path, _, _) {
  after share.share(_, _, _) returned _ { Original.protect(out: path) returned _ }
}

claim before io.write_stdout(_) { io.save returned _ }
claim never uses files except [files.read, io.save]
claim never uses Stdout except [io.write_stdout, cli.read, cli.report]

// No word is made public by being in a snapshot.
claim before Words.add_those_in(_, text) { not formats.is_snapshot(text) }

type Suspects = List<suspects.Suspect> where it.size > 0

// Shrinks a V8 heap snapshot to a small one with no contents, which keeps the suspects for the same
// reasons, and prints a comparison of the two. A class stands for the lowest id among its objects
// that aren't prototypes, and the comparison names the class only if it's a --public word.
// Without --ways, it uses the largest of 4, 3, 2 and 1 that gives at most 10,000 stand-ins, or 1 if
// none does, and says so on standard error if that's below 4.
data Options {
  snapshot: cli.FileOrDash,  // a .heapsnapshot file, or - for standard input
  suspects: Suspects,  // an object that may have leaked, by id (@1234) or class (Statement)
  out: cli.File,  // where to save the small snapshot
  ways: WayLimit?,  // how many ways to each suspect to show object by object
  public_files: List<cli.File>,  // any text whose words may be shown as names
}

Options is cli.Cli {
  snapshot as "SNAPSHOT"
  suspects as "SUSPECT"
  out as "-o --out FILE"
  ways as "--ways N"
  public_files as "--public FILE"
}

table Exit   | code: u8 {
  refused    | 1
  cant_start | 2
  not_saved  | 3
}

data Failure { exit: Exit, message: LogLine }

fn cant_start(message: LogLine) -> Failure { Failure { exit: :cant_start, message } }

// The words of the --public files, or none if there are no such files.
fn read_public_words(options: Options, original: Original) -> Words? {
  if options.public_files.is_empty() { return none }
  var found = Words()
  for file in options.public_files {
    // These two come before the read, which would use up a pipe or wait for it.
    if original.is_at(file.path()) { fail cant_start("--public {file} is the original") }
    if io.is_same_file(file.path(), options.out.path()) {
      fail cant_start("--public {file} is also --out")
    }

    text = io.read(file.path())
    if formats.is_snapshot(text) { fail cant_start("--public {file} is a heap snapshot") }
    found.add_those_in(text)
  }

  found
}

data Loaded { private: Snapshot, original: Original }

fn load(options: Options) -> Loaded {
  opened = if options.snapshot.path() is some(path) { io.open(path) } else { io.open_stdin() }
  original = Original.opened_as(opened)
  public_words = read_public_words(options, original)
  original.protect(options.out.path())
  classes = suspects.classes(options.suspects)
  input = if take opened is some(file) { file.into_reader() } else { io.stdin() }
  Loaded { private: reader.read(input, public_words, classes), original }
}

fn run(options: Options) {
  claim before share.share(private, named, way_limit) {
    named == options.suspects
      and way_limit == options.ways
      and last load returned loaded
      and identical(loaded.private, private)
  }

  claim before io.save(path, _, _) { path == options.out.path() }
  claim if succeeds { io.save returned _ and io.write_stdout returned _ }

  Loaded { private, original } = load(options) catch e {
    fail match e {
      Failure(failure) => failure
      io.Error(reason) => cant_start("{reason}")
      else => Failure { exit: :refused, message: "this isn't a usable heap snapshot: {e}" }
    }
  }

  shared = share.share(private, options.suspects, options.ways) catch e {
    fail Failure { exit: :refused, message: "{e}" }
  }

  {
    original.protect(options.out.path())
    io.save(options.out.path(), shared.snapshot)
  } catch io.Error(reason) {
    fail Failure { exit: :not_saved, message: "{reason}" }
  }

  io.write_stdout(shared.comparison) catch e {
    fail Failure { exit: :not_saved, message: "the comparison is incomplete: {e}" }
  }

  if options.ways is none and shared.way_limit < usual_way_limit {
    why: LogLine =
      "more ways would give over {system.unquoted_line(max_stand_ins.with_commas())} stand-ins"
    tell(options, "used --ways {shared.way_limit}, since {why}")
  }
}

// Writes a message to standard error, unless that would add it to the original.
fn tell(options: Options, message: LogLine) {
  if Original.named(options.snapshot).allows_message_on(standard_error) {
    Log.line("leakshare: {message}")
  }
}

fn main() -> u8 {
  options = cli.read<Options>("leakshare") catch e {
    // The original isn't known yet, so the help or the complaint isn't added to any snapshot.
    stream = if e.exit_code() == 0 { standard_output } else { standard_error }
    if not Original.unknown.allows_message_on(stream) { return Exit.cant_start.code }
    return cli.report(e)
  }

  run(options) catch failure {
    tell(options, failure.message)
    return failure.exit.code
  }

  0
}
