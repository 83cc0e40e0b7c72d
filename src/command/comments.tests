// Where a `#` starts a comment, and where it is a sign.
import server/scenarios { CommandResult }
import ./tool { run_course, with_tool }

test "a `#` that would cut a spelling short is refused" with scenarios {
  with_tool(() => {
    expect run_course(lines: [
      "class plain",
      "word csharp: plain",
      "  form: C#",
      `template t: {csharp}!`,
      "lesson one",
      "  teaches csharp",
      "  exercise t",
    ])
      == CommandResult {
        exit_code: 2,
        stderr: "c.course:3: write `\\#` for the sign `#`, or start a comment with a space on each side of the `#`\n",
      }
  })
}

test "a `#` that would hide a slot is refused" with scenarios {
  with_tool(() => {
    expect run_course(lines: [
      "class plain",
      "word room: plain",
      "  form: room",
      "word number: plain",
      "  form: five",
      each(`template t: {room} #{number}`, `template t: {room} # {number}`),
      "lesson one",
      "  teaches room",
      "  exercise t",
    ])
      == CommandResult {
        exit_code: 2,
        stderr: "c.course:6: write `\\#` for the sign `#`, or start a comment with a space on each side of the `#` and no `\{` after it\n",
      }
  })
}

test "a `#` after a backslash is shown in the sentence" with scenarios {
  with_tool(() => {
    expect run_course(lines: [
      "class plain",
      "word csharp: plain",
      `  form: C\# # the note`,
      "word number: plain",
      `  form: a\b`,
      `template t: {csharp} \#{number} # see #4`,
      "lesson one",
      "  teaches csharp",
      "  exercise t",
    ])
      == CommandResult {
        exit_code: 1,
        stdout: "c.course:9: untaught word: lesson `one` uses `number`\n  sentence from `t`: C# #a\\b\n  no lesson teaches it\n1 problem.\n",
      }
  })
}

test "a comment only has to be set apart from a spelling or a template's text" with scenarios {
  with_tool(() => {
    expect run_course(lines: [
      `#Unit 1 {draft}`,
      "class plain#simple",
      "word room: plain #a noun",
      "  #form: chamber",
      "  form: room\t# was \{chamber}",
      "word five: plain",
      "  form: five #",
      "list all: room five#later",
      `template t: {all}! # short`,
      `  head all #{all}`,
      "lesson one",
      "  teaches room #five",
      "  exercise t#now",
    ])
      == CommandResult {
        exit_code: 1,
        stdout: "c.course:13: untaught word: lesson `one` uses `five`\n  sentence from `t`: five!\n  no lesson teaches it\n1 problem.\n",
      }
  })
}
