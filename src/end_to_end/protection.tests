// The original is never replaced, and the output is saved whole or not at all. test/original.py
// tries what needs real pipes, links and redirections.
import server/scenarios { check_all_or_nothing, read_file, run_command, start_command, write_file }
import ../main { failure, leak, with_tool }

// As in `cat in | leakshare - @7012 -o in`.
test "an original that comes through a pipe isn't replaced" with scenarios {
  with_tool(() => {
    expect run_command("- @7012 -o in", input: leak()).exit_code == 2
    expect read_file("in") == leak()
  })
}

// As in `node live.js | tee new | leakshare - @7012 -o new`.
test "an original that's saved to --out while it's piped in isn't replaced" with scenarios {
  with_tool(() => {
    tool = start_command("- @7012 -o new")
    expect tool.wait_for_exit(1s) is none
    write_file("new", leak())
    tool.type_text(leak())
    tool.close_input()
    expect tool.wait_for_exit(1s) == 2
    expect tool.stdout() == "" and read_file("new") == leak()
  })
}

test "--out can be new, empty or an earlier output, or any other file if there's no pipe"
    with scenarios {
  with_tool(() => {
    write_file("empty", "")
    write_file("notes", "Ann Lee")
    expect run_command("- @7012 -o notes", input: leak()) == failure(
      2,
      "--out could be the original that's piped in, so remove it or choose another name",
    )
    expect read_file("notes") == "Ann Lee"
    expect run_command("in @7012 -o notes").exit_code == 0
    for out in ["new", "empty", "out"] {
      expect run_command("- @7012 -o {out}", input: leak()).exit_code == 0
      expect read_file("./{out}") == read_file("notes")
    }
  })
}

test "whatever fails, the output is the old file or the whole new one" with scenarios {
  with_tool(() => check_all_or_nothing("in @7012 -o out"))
}
