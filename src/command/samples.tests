// The blocks of sentences that `--samples` prints.
import server/scenarios { CommandResult, run_command, write_file }
import ../helpers { plain_words }
import ../random_courses { RandomCourse }
import ./tool { animals, french, run_course, text_of, with_tool }

const pronouns = """
  feature gender: m f
  class pronoun
    has gender
  class plain
  word yo: pronoun m f
    form: yo
  word ella: pronoun f
    form: ella
  word Zoe: pronoun f
    form: Zoe
  word también: plain
    form: también
  word no: plain
    form: no
  template too: \{who: yo ella Zoe} \{también}
  template not: ¡\{yo} \{no}!
  template spare: \{no}, \{again: no}
  list both: too not
  """

test "a count that isn't a whole number from 1 to 100 is refused" with scenarios {
  with_tool(() => {
    count = each("0", "101", "-1", "2.5", "many", "1e1", "18446744073709551617")
    result = run_course(pronouns, "--samples {count}", lines: [])
    expect result.exit_code == 2 and result.stdout == "" and result.stderr.contains("--samples")
    expect run_command("--help").stdout.contains("--samples N")
  })
}

test "each `exercise` line gets a block as it narrows it, but only with --samples" with scenarios {
  with_tool(() => {
    expect run_course(french, "--samples 6", lines: [
      "lesson one",
      "  teaches le nouns elision",
      "  exercise the_noun",
      "lesson two",
      "  requires one",
      "  teaches de contraction",
      "  exercise of_the: sg",
      "  exercise of_the: pl",
    ])
      == CommandResult {
        stdout: text_of([
          "c.course:3: lesson `one`, exercise `the_noun`",
          "  l'ami",
          "  l'été",
          "  le chat",
          "  les amis",
          "  les chats",
          "  les étés",
          "c.course:7: lesson `two`, exercise `of_the`",
          "  de l'ami.",
          "  de l'été.",
          "  du chat.",
          "c.course:8: lesson `two`, exercise `of_the`",
          "  des amis.",
          "  des chats.",
          "  des étés.",
          "No problems in 2 lessons, with 12 ways to fill the exercises.",
        ]),
      }

    expect run_command("g.course c.course")
      == CommandResult { stdout: "No problems in 2 lessons, with 12 ways to fill the exercises.\n" }
  })
}

test "a template that no `exercise` line names gets no block" with scenarios {
  with_tool(() => {
    result = run_course(pronouns, "--samples 1", lines: [
      "lesson one", "  teaches yo no", "  exercise not",
    ])
    expect result == CommandResult {
      stdout: text_of([
        "c.course:3: lesson `one`, exercise `not`",
        "  ¡yo no!",
        "No problems in 1 lesson, with 2 ways to fill the exercises.",
      ]),
    }
  })
}

test "blocks go by file, line and the order written, and sentences by code point" with scenarios {
  with_tool(() => {
    write_file("a.course", "{pronouns}\nlesson later\n  requires first\n  exercise not both\n")
    write_file("b.course", text_of([
      "lesson first",
      "  teaches yo ella Zoe también no",
      "  exercise both",
      "lesson rest",
    ]))
    expect run_command("--samples 3 b.course a.course") == CommandResult {
      stdout: text_of([
        "a.course:21: lesson `later`, exercise `not`",
        "  ¡yo no!",
        "a.course:21: lesson `later`, exercise `too`",
        "  Zoe también",
        "  ella también",
        "  yo también",
        "b.course:3: lesson `first`, exercise `too`",
        "  Zoe también",
        "  ella también",
        "  yo también",
        "b.course:3: lesson `first`, exercise `not`",
        "  ¡yo no!",
        "No problems in 3 lessons, with 6 ways to fill the exercises.",
      ]),
    }
  })
}

test "sentences that are spelled alike are shown once" with scenarios {
  with_tool(() => {
    result = run_course(french, "--samples 5", lines: [
      "lesson one",
      "  teaches le élève elision",
      "  exercise the_pupil",
    ])
    expect result == CommandResult {
      stdout: text_of([
        "c.course:3: lesson `one`, exercise `the_pupil`",
        "  l'élève",
        "  les élèves",
        "No problems in 1 lesson, with 4 ways to fill the exercises.",
      ]),
    }
  })
}

test "a block has every sentence where only slots that are side by side agree" with scenarios {
  with_tool(() => {
    words = """
      feature g: m f
      class plain
      class noun
        has g
      word ha: plain
        form: ha
      word haha: plain
        form: ha ha
      word x: noun m
        form: ha
      word y: noun m
        form: ho
      """

    slots = List.filled_by(10, n => "\{a{n}: ha haha} \{b{n}: x} \{c{n}: x}")
    grammar = [
      words,
      "template t: {slots[..5].join(" ")} \{p: x y} \{q: x} \{r: x} {slots[5..].join(" ")}",
      List.filled_by(10, n => "  agree c{n} with b{n}: g").join("\n"),
      "  agree q with p: g\n  agree r with q: g",
    ]

    var sentences = Set<Text>()
    for before in 15..=20 {
      for after in 17..=22 {
        for p in ["ha", "ho"] {
          sentences.add("  {"ha ".repeat(before)}{p}{" ha".repeat(after)}\n")
        }
      }
    }

    expect sentences.size == 47
    expect run_course(grammar.join("\n"), "--samples 100", lines: [
      "lesson one",
      "  teaches ha haha x y",
      "  exercise t",
    ])
      == CommandResult {
        stdout: "c.course:3: lesson `one`, exercise `t`\n"
          + sentences.keys().sorted().join("")
          + "No problems in 1 lesson, with 2,048 ways to fill the exercises.\n",
      }
  })
}

test "a course with problems gets its blocks, with their untaught changes" with scenarios {
  with_tool(() => {
    result = run_course(french, "--samples 100", lines: [
      "lesson one",
      "  teaches le de nouns elision",
      "  exercise of_the: sg",
    ])
    expect result == CommandResult {
      exit_code: 1,
      stdout: text_of([
        "c.course:3: lesson `one`, exercise `of_the`",
        "  de l'ami.",
        "  de l'été.",
        "  du chat.",
        "c.course:3: untaught change: lesson `one` uses `contraction`",
        "  sentence from `of_the`: du chat.",
        "  no lesson teaches it",
        "1 problem.",
      ]),
    }
  })
}

test "a course that can't be read gets no blocks" with scenarios {
  with_tool(() => {
    expect run_course(pronouns, "--samples 1", lines: [
      "lesson one", "  exercise not", "lesson one two",
    ]) == CommandResult { exit_code: 2, stderr: "c.course:3: expected `lesson NAME`\n" }
  })
}

test "--samples always adds the same blocks, and changes nothing else" (seed: u64) with scenarios {
  set_time_limit(120s)
  with_tool(() => {
    write_file("c", RandomCourse(seed).text)
    result = run_command("--samples 3 c")
    expect run_command("c --samples 3") == result

    plain = run_command("c")
    blocks = result.stdout.strip_suffix(plain.stdout) else panic("the report comes last")
    expect CommandResult { ..result, stdout: plain.stdout } == plain
    expect blocks.lines().all(line => line.starts_with("  ") or line.contains("`, exercise `"))
  })
}

test "a block agrees with a template's own values, and has every form of a slot alone"
    with scenarios {
  with_tool(() => {
    result = run_course(animals, "--samples 9", lines: [
      `template both: {a: np} {y} {b: np}`,
      "  only a b: sg",
      "  is pl",
      `template eat: {both} {comer}.`,
      "  agree comer with both",
      `template order: ¡{comer}!`,
      "  alone comer",
      "lesson one",
      "  teaches el gato vaca y comer",
      "  exercise eat order",
    ])
    expect result == CommandResult {
      stdout: text_of([
        "c.course:10: lesson `one`, exercise `eat`",
        "  el gato y el gato comen.",
        "  el gato y la vaca comen.",
        "  la vaca y el gato comen.",
        "  la vaca y la vaca comen.",
        "c.course:10: lesson `one`, exercise `order`",
        "  ¡come!",
        "  ¡comen!",
        "No problems in 1 lesson, with 6 ways to fill the exercises.",
      ]),
    }
  })
}

test "an exercise with an empty list gets a heading, and then its problem" with scenarios {
  with_tool(() => {
    result = run_course(animals, "--samples 3", lines: [
      "list foods:",
      `template t: {el} {foods}`,
      "  agree el with foods",
      "lesson one",
      "  teaches el",
      "  exercise t",
    ])
    expect result == CommandResult {
      exit_code: 1,
      stdout: text_of([
        "c.course:6: lesson `one`, exercise `t`",
        "c.course:2: no fitting word: slot `foods` of `t` draws from an empty list",
        "  incomplete sentence from `t`: [el?] [foods?]",
        "1 problem.",
      ]),
    }
  })
}

test "sentences that read alike after their changes leave a block shorter" with scenarios {
  with_tool(() => {
    result = run_course(plain_words("de le du des"), "--samples 3", lines: [
      "change contraction",
      "  merge de with le: du",
      `template of_the: {de} {le}`,
      `template t: {x: of_the du des}`,
      "lesson one",
      "  teaches de le du des contraction",
      "  exercise t",
    ])
    expect result == CommandResult {
      stdout: text_of([
        "c.course:7: lesson `one`, exercise `t`",
        "  des",
        "  du",
        "No problems in 1 lesson, with 3 ways to fill the exercises.",
      ]),
    }
  })
}

test "the same six sentences are always chosen out of 114" with scenarios {
  with_tool(() => {
    words = "Ann Bob big old red shy tall wet cat dog elk fox hen owl eats runs sings"
    result = run_course(plain_words(words), "--samples 6", lines: [
      `template phrase: {adjective: big old red shy tall wet} {noun: cat dog elk fox hen owl}`,
      `template t: {who: Ann Bob phrase} {verb: eats runs sings}.`,
      "lesson one",
      "  teaches {words}",
      "  exercise t",
    ])
    expect result == CommandResult {
      stdout: text_of([
        "c.course:5: lesson `one`, exercise `t`",
        "  Ann runs.",
        "  Bob sings.",
        "  big cat eats.",
        "  old hen sings.",
        "  shy fox runs.",
        "  wet elk eats.",
        "No problems in 1 lesson, with 114 ways to fill the exercises.",
      ]),
    }
  })
}
