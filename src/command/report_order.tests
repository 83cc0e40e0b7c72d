// The order of the problems in the report.
import server/scenarios { CommandResult, run_command, write_file }
import ./tool { run_course, text_of, with_tool }

test "problems come in order of file name, and then of line" with scenarios {
  with_tool(() => {
    write_file("a", "{"\n".repeat(8)}lesson x\n  requires y\nlesson y\n  requires x")
    write_file("b", "lesson z\n  requires z")
    lines = run_command(each("a b", "b a")).stdout.lines().map(line => copy line.cut(' ').0)
    expect lines == ["a:9:", "a:11:", "b:1:", "3"]
  })
}

test "an untaught change follows its exercise's word, though an earlier exercise has it too"
    with scenarios {
  with_tool(() => {
    grammar = """
      class plain
      word le: plain
        form: le
      word ami: plain
        form: ami
      word été: plain
        form: été
      sound vowel: a é
      change elision
        spell le before vowel: l'
      template long: \{le} \{ami}, \{other: ami}
      template short: \{le} \{été}
      """

    expect run_course(grammar, lines: [
      "lesson one", "  teaches le ami", "  exercise long", "  exercise short",
    ])
      == CommandResult {
        exit_code: 1,
        stdout: text_of([
          "c.course:4: untaught word: lesson `one` uses `été`",
          "  sentence from `short`: l'été",
          "  no lesson teaches it",
          "c.course:4: untaught change: lesson `one` uses `elision`",
          "  sentence from `short`: l'été",
          "  no lesson teaches it",
          "2 problems.",
        ]),
      }
  })
}

test "an exercise's untaught changes are in the order they're declared" with scenarios {
  with_tool(() => {
    grammar = """
      class plain
      word de: plain
        form: de
      word le: plain
        form: le
      word ami: plain
        form: ami
      word été: plain
        form: été
      sound vowel: a é
      change first
        spell de before vowel: d'
      change second
        spell le before vowel: l'
      template long: \{le} \{ami}, \{x: ami}, \{y: ami}, \{z: ami}
      template short: \{le} \{ami} \{de} \{été}
      """

    expect run_course(grammar, lines: [
      "lesson one",
      "  teaches de le ami",
      "  exercise long",
      "  exercise short",
    ])
      == CommandResult {
        exit_code: 1,
        stdout: text_of([
          "c.course:4: untaught word: lesson `one` uses `été`",
          "  sentence from `short`: l'ami d'été",
          "  no lesson teaches it",
          "c.course:4: untaught change: lesson `one` uses `first`",
          "  sentence from `short`: l'ami d'été",
          "  no lesson teaches it",
          "c.course:4: untaught change: lesson `one` uses `second`",
          "  sentence from `short`: l'ami d'été",
          "  no lesson teaches it",
          "3 problems.",
        ]),
      }
  })
}

test "a change waits for its own exercise's word, but not for the next one's" with scenarios {
  with_tool(() => {
    result = run_course(lines: [
      "class plain",
      "word le: plain",
      "  form: le",
      "word de: plain",
      "  form: de",
      "word ami: plain",
      "  form: ami",
      "word été: plain",
      "  form: été",
      "word chat: plain",
      "  form: chat",
      "sound vowel: a é",
      "change elision",
      "  spell le before vowel: l'",
      `template long: {le} {ami}, {other: ami}`,
      `template short: {le} {été}`,
      `template last: {de} {chat}`,
      "lesson one",
      "  teaches le ami de",
      "  exercise long short last",
    ])
    expect result == CommandResult {
      exit_code: 1,
      stdout: text_of([
        "c.course:20: untaught word: lesson `one` uses `été`",
        "  sentence from `short`: l'été",
        "  no lesson teaches it",
        "c.course:20: untaught change: lesson `one` uses `elision`",
        "  sentence from `short`: l'été",
        "  no lesson teaches it",
        "c.course:20: untaught word: lesson `one` uses `chat`",
        "  sentence from `last`: de chat",
        "  no lesson teaches it",
        "3 problems.",
      ]),
    }
  })
}
