// How the command reads its files and arguments, and how it exits.
import server/scenarios { CommandResult, run_command, start_command, write_file }
import ./tool { with_tool }

test "a course that can't be read exits with 2" with scenarios {
  with_tool(() => {
    write_file("bad", "\nlesson one two\n")
    expect run_command("bad")
      == CommandResult { exit_code: 2, stderr: "bad:2: expected `lesson NAME`\n" }
    expect run_command("x")
      == CommandResult { exit_code: 2, stderr: "concord: \"x\": no such file or folder\n" }
    expect run_command("").exit_code == 2
    expect run_command("--help").stdout.contains("usage")
  })
}

test "a course may be spread over files, and exits with 1 if it has problems" with scenarios {
  with_tool(() => {
    write_file("lessons", "lesson one\n  teaches hi\n  exercise t\ntemplate t: \{hi}!\nclass c")
    write_file("good", "word hi: c\n  form: hi")
    write_file("bad", "word hi: c")
    expect run_command("lessons good")
      == CommandResult { stdout: "No problems in 1 lesson, with 1 way to fill the exercises.\n" }
    expect run_command("lessons bad") == CommandResult {
      exit_code: 1,
      stdout: "bad:1: missing form: `hi` has no form\n  incomplete sentence from `t`: [hi]!\n1 problem.\n",
    }
  })
}

test "a file whose lines end in CR isn't passed as one long comment" with scenarios {
  with_tool(() => {
    write_file("course", "# Unit 1\rlesson one\r  requires one\r")
    expect run_command("course") == CommandResult {
      exit_code: 2,
      stderr: "course:1: this line has a line break that isn't LF or CR LF\n",
    }
  })
}

test "a reader that goes away ends the tool quietly" with scenarios {
  with_tool(() => {
    write_file("course", "lesson one")
    process = start_command("course")
    process.close_output()
    expect process.wait_for_exit(1m) == 141
  })
}
