// Keeps the command from changing the original, whether by saving over it or by printing to it.
// This is a part of main, since package.stet lets no other module use files.
part of main

// What's known of the file that the original is in.
type Original =
  | file(io.Stat)  // a regular file, which is known under any of its names
  | pipe(io.Stat)  // a pipe or a device, which doesn't say what file it's fed from
  | stdin          // the same on standard input, or a file there that's open for writing too
  | unknown        // the command line wasn't understood, or what it names couldn't be found

const standard_input: Path = "/dev/stdin"
const standard_output: Path = "/dev/stdout"
const standard_error: Path = "/dev/stderr"

// A stream may lead to a long log, so only this much of its file is looked at.
const bytes_to_judge_by = 64 * 1024

fn Original.of(found: io.Stat) -> Original {
  if found.kind == :file { :file(found) } else { :pipe(found) }
}

// A run asks the file that it opened, since the name may lead elsewhere by the time that it saves.
// `opened` is none if standard input can only be read in order.
fn Original.opened_as(opened: io.File?) -> Original {
  if opened is some(file) { Original.of(file.stat()) } else { :stdin }
}

// A message goes by the name, since it may have to say that the snapshot couldn't be opened. For
// the same reason, it's no failure if the name can't be looked up.
fn Original.named(snapshot: cli.FileOrDash) -> Original {
  found = io.stat(snapshot.path() else standard_input) catch _ { none }
  Original.of(found else return :unknown)
}

// Whether reading `path` would read the original, or use up the pipe that it comes through.
fn Original.is_at(self, path: Path) -> Bool {
  match self {
    :file(own) | :pipe(own) => io.stat(path)?.is_same_file(own) == true
    :stdin => io.is_same_file(standard_input, path)
    :unknown => false
  }
}

// Fails if printing, or saving to `out`, could change the original.
fn Original.protect(self, out: Path) {
  if @could_be_behind(standard_output) { fail cant_start("standard output could be the original") }

  replaced = io.stat(out) else return
  if self is :file(own) | :pipe(own) and replaced.is_same_file(own) {
    fail cant_start("--out would replace the original")
  }

  // Any file could be feeding a pipe, so only an empty one or an earlier output may be replaced.
  if self is :file(_) { return }
  if replaced.kind == :file and replaced.size > 0 and not is_small_snapshot(out) {
    fail cant_start(
      "--out could be the original that's piped in, so remove it or choose another name"
    )
  }
}

// Whether a message or the help may be written to a standard stream. If the check itself fails,
// they may: that could only be reported there too, and silence would hide why the run ended.
fn Original.allows_message_on(self, stream: Path) -> Bool {
  not (@could_be_behind(stream) catch _ { false })
}

// Whether a standard stream could lead to the original. Unless the original is a regular file,
// that's judged by what the stream's own file holds.
fn Original.could_be_behind(self, stream: Path) -> Bool {
  written = io.stat(stream) else return false
  if written.kind != :file { return false }
  if self is :file(own) { return written.is_same_file(own) }

  // A file that the user can't read isn't one that they piped in.
  file = io.open(stream) catch io.Error { reason: :denied, .. } { return false }
  start = file.read_exact(0, min(written.size, bytes_to_judge_by)) else return false
  formats.is_snapshot(start) or formats.is_compressed(start)
}

// It's read to its end, since the original may have been added to it.
fn is_small_snapshot(path: Path) -> Bool {
  opening = writer.opening()
  file = io.open(path)
  if file.read_exact(0, opening.size) is not some(start) or start != opening.bytes { return false }
  _ = reader.read(file.into_reader()) catch e {
    return if e is io.Error(reason) { fail reason } else { false }
  }

  true
}
