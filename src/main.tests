// These tests run the real main on a simulated machine.
import server/scenarios { CommandResult, run_command, start_command, write_file }

fn with_tool(scene: fn()) { scenarios.run(main, autostart: false, scene) }

test "a course that can't be read exits with 2" with scenarios {
  with_tool(() => {
    write_file("bad", "\nlesson one two\n")
    expect run_command("bad")
      == CommandResult { exit_code: 2, stderr: "bad:2: expected `lesson NAME`\n" }
    expect run_command("x")
      == CommandResult { exit_code: 2, stderr: "concord: \"x\": no such file or folder\n" }
    expect run_command("").exit_code == 2
    expect run_command("--help").stdout.contains("usage")
  })
}

test "a course may be spread over files, and exits with 1 if it has problems" with scenarios {
  with_tool(() => {
    write_file("lessons", "lesson one\n  teaches hi\n  exercise t\ntemplate t: \{hi}!\nclass c")
    write_file("good", "word hi: c\n  form: hi")
    write_file("bad", "word hi: c")
    expect run_command("lessons good")
      == CommandResult { stdout: "No problems in 1 lesson, with 1 way to fill the exercises.\n" }
    expect run_command("lessons bad") == CommandResult {
      exit_code: 1,
      stdout: "bad:1: missing form: `hi` has no form\n  incomplete sentence from `t`: [hi]!\n1 problem.\n",
    }
  })
}

test "a file whose lines end in CR isn't passed as one long comment" with scenarios {
  with_tool(() => {
    write_file("course", "# Unit 1\rlesson one\r  requires one\r")
    expect run_command("course") == CommandResult {
      exit_code: 2,
      stderr: "course:1: this line has a line break that isn't LF or CR LF\n",
    }
  })
}

test "problems come in order of file name, and then of line" with scenarios {
  with_tool(() => {
    write_file("a", "{"\n".repeat(8)}lesson x\n  requires y\nlesson y\n  requires x")
    write_file("b", "lesson z\n  requires z")
    lines = run_command(each("a b", "b a")).stdout.lines().map(line => copy line.cut(' ').0)
    expect lines == ["a:9:", "a:11:", "b:1:", "3"]
  })
}

test "a reader that goes away ends the tool quietly" with scenarios {
  with_tool(() => {
    write_file("course", "lesson one")
    process = start_command("course")
    process.close_output()
    expect process.wait_for_exit(1m) == 141
  })
}

// Runs the tool on a course of one file.
fn run_on(lines: [Str]) -> CommandResult {
  write_file("a.course", lines.join("\n") + "\n")
  run_command("a.course")
}

test "a `#` that would cut a spelling short is refused" with scenarios {
  with_tool(() => {
    expect run_on([
      "class plain",
      "word csharp: plain",
      "  form: C#",
      `template t: {csharp}!`,
      "lesson one",
      "  teaches csharp",
      "  exercise t",
    ])
      == CommandResult {
        exit_code: 2,
        stderr: "a.course:3: write `\\#` for the sign `#`, or start a comment with a space on each side of the `#`\n",
      }
  })
}

test "a `#` that would hide a slot is refused" with scenarios {
  with_tool(() => {
    expect run_on([
      "class plain",
      "word room: plain",
      "  form: room",
      "word number: plain",
      "  form: five",
      each(`template t: {room} #{number}`, `template t: {room} # {number}`),
      "lesson one",
      "  teaches room",
      "  exercise t",
    ])
      == CommandResult {
        exit_code: 2,
        stderr: "a.course:6: write `\\#` for the sign `#`, or start a comment with a space on each side of the `#` and no `\{` after it\n",
      }
  })
}

test "a `#` after a backslash is shown in the sentence" with scenarios {
  with_tool(() => {
    expect run_on([
      "class plain",
      "word csharp: plain",
      `  form: C\# # the note`,
      "word number: plain",
      `  form: a\b`,
      `template t: {csharp} \#{number} # see #4`,
      "lesson one",
      "  teaches csharp",
      "  exercise t",
    ])
      == CommandResult {
        exit_code: 1,
        stdout: "a.course:9: untaught word: lesson `one` uses `number`\n  sentence from `t`: C# #a\\b\n  no lesson teaches it\n1 problem.\n",
      }
  })
}

test "a comment only has to be set apart from a spelling or a template's text" with scenarios {
  with_tool(() => {
    expect run_on([
      `#Unit 1 {draft}`,
      "class plain#simple",
      "word room: plain #a noun",
      "  #form: chamber",
      "  form: room\t# was \{chamber}",
      "word five: plain",
      "  form: five #",
      "list all: room five#later",
      `template t: {all}! # short`,
      `  head all #{all}`,
      "lesson one",
      "  teaches room #five",
      "  exercise t#now",
    ])
      == CommandResult {
        exit_code: 1,
        stdout: "a.course:13: untaught word: lesson `one` uses `five`\n  sentence from `t`: five!\n  no lesson teaches it\n1 problem.\n",
      }
  })
}

test "a slot with no fitting word is reported if it needs three features" with scenarios {
  with_tool(() => {
    result = run_on([
      "feature gender: m f",
      "feature number: sg pl",
      "feature case: nom dat",
      "class noun",
      "  has gender",
      "  inflects number case",
      "class article",
      "  inflects gender number case",
      "  agrees gender number case",
      "word frau: noun f sg",
      "  form: Frau",
      "word die: article f nom",
      "  form: die",
      `template t: {die} {frau}`,
      "  agree die with frau",
      "lesson one",
      "  teaches die frau",
      "  exercise t",
    ])
    expect result == CommandResult {
      exit_code: 1,
      stdout: "a.course:14: no fitting word: slot `die` of `t` has nothing that is f sg dat\n  incomplete sentence from `t`: [die?] Frau\n1 problem.\n",
    }
  })
}

test "each `agrees` line of a class counts" with scenarios {
  with_tool(() => {
    result = run_on([
      "feature gender: m f",
      "feature number: sg pl",
      "class noun",
      "  has gender",
      "  inflects number",
      "class article",
      "  inflects gender number",
      "  agrees gender",
      "  agrees number",
      "word vaca: noun f sg",
      "  form: vaca",
      "word el: article m sg",
      "  form: el",
      `template t: {el} {vaca}`,
      "  agree el with vaca",
      "lesson one",
      "  teaches el vaca",
      "  exercise t",
    ])
    expect result == CommandResult {
      exit_code: 1,
      stdout: "a.course:14: no fitting word: slot `el` of `t` has nothing that is f sg\n  incomplete sentence from `t`: [el?] vaca\n1 problem.\n",
    }
  })
}

test "each `head` line of a template counts" with scenarios {
  with_tool(() => {
    result = run_on([
      "feature gender: m f",
      "class noun",
      "  has gender",
      "class article",
      "  inflects gender",
      "  agrees gender",
      "class plain",
      "word gato: noun m",
      "  form: gato",
      "word vaca: noun f",
      "  form: vaca",
      "word el: article",
      "  form m: el",
      "  form f: la",
      "word es: plain",
      "  form: es",
      `template t: {el} {vaca}`,
      "  head vaca",
      "  head el",
      `template u: {el} {gato} {es} {t}`,
      "  agree el with gato",
      "  agree t with gato: gender",
      "lesson one",
      "  teaches el gato vaca es",
      "  exercise u",
    ])
    expect result == CommandResult {
      exit_code: 1,
      stdout: "a.course:17: no agreement: nothing makes slot `el` of `t` agree in gender\na.course:20: no fitting word: slot `t` of `u` has nothing that is m\n  incomplete sentence from `u`: el gato es [t?]\n2 problems.\n",
    }
  })
}
