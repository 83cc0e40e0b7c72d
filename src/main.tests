// These tests run the real main on a simulated machine.
import server/scenarios { CommandResult, run_command, start_command, write_file }
import ./samples { Sample }

fn with_tool(scene: fn()) { scenarios.run(main, autostart: false, scene) }

fn text_of(lines: [Str]) -> Text { lines.join("\n") + "\n" }

// Runs the tool on c.course, which has these lines. A grammar that they draw on goes in a file of
// its own, g.course, so that they're always numbered from 1.
fn run_course(grammar: Str = "", options: Str = "", lines: [Str]) -> CommandResult {
  write_file("c.course", text_of(lines))
  if grammar.is_empty() { return run_command("{options} c.course") }
  write_file("g.course", grammar)
  run_command("{options} g.course c.course")
}

const french = """
  feature gender: m f
  feature number: sg pl
  feature person: 1st 3rd
  class noun
    has gender
    inflects number
  class article
    inflects gender number
    agrees gender number
  class pronoun
    has person
  class verb
    inflects person
    agrees person
  class plain
  word je: pronoun 1st
    form: je
  word aimer: verb
    form: aime
  word de: plain
    form: de
  word le: article
    form m sg: le
    form f sg: la
    form pl: les
  word ami: noun m
    form sg: ami
    form pl: amis
  word chat: noun m
    form sg: chat
    form pl: chats
  word héros: noun m
    form: héros
  word été: noun m
    form sg: été
    form pl: étés
  word élève: noun m f
    form sg: élève
    form pl: élèves
  list nouns: été chat ami
  sound vowel: a e é i o u h
    except héros
  change elision
    spell je before vowel: j'
    spell le sg before vowel: l'
  change contraction
    merge de with le m sg: du
    merge de with le pl: des
  template the_ami: \{le} \{ami}
    agree le with ami
    head ami
  template the_chat: \{le} \{chat}
    agree le with chat
    head chat
  template the_pupil: \{le} \{élève}
    agree le with élève
    head élève
  template the_noun: \{le} \{noun: nouns}
    agree le with noun
    head noun
  template of_the: \{de} \{x: the_noun}.
    head x
  """

test "a course that can't be read exits with 2" with scenarios {
  with_tool(() => {
    write_file("bad", "\nlesson one two\n")
    expect run_command("bad")
      == CommandResult { exit_code: 2, stderr: "bad:2: expected `lesson NAME`\n" }
    expect run_command("x")
      == CommandResult { exit_code: 2, stderr: "concord: \"x\": no such file or folder\n" }
    expect run_command("").exit_code == 2
    expect run_command("--help").stdout.contains("usage")
  })
}

test "a course may be spread over files, and exits with 1 if it has problems" with scenarios {
  with_tool(() => {
    write_file("lessons", "lesson one\n  teaches hi\n  exercise t\ntemplate t: \{hi}!\nclass c")
    write_file("good", "word hi: c\n  form: hi")
    write_file("bad", "word hi: c")
    expect run_command("lessons good")
      == CommandResult { stdout: "No problems in 1 lesson, with 1 way to fill the exercises.\n" }
    expect run_command("lessons bad") == CommandResult {
      exit_code: 1,
      stdout: "bad:1: missing form: `hi` has no form\n  incomplete sentence from `t`: [hi]!\n1 problem.\n",
    }
  })
}

test "a file whose lines end in CR isn't passed as one long comment" with scenarios {
  with_tool(() => {
    write_file("course", "# Unit 1\rlesson one\r  requires one\r")
    expect run_command("course") == CommandResult {
      exit_code: 2,
      stderr: "course:1: this line has a line break that isn't LF or CR LF\n",
    }
  })
}

test "problems come in order of file name, and then of line" with scenarios {
  with_tool(() => {
    write_file("a", "{"\n".repeat(8)}lesson x\n  requires y\nlesson y\n  requires x")
    write_file("b", "lesson z\n  requires z")
    lines = run_command(each("a b", "b a")).stdout.lines().map(line => copy line.cut(' ').0)
    expect lines == ["a:9:", "a:11:", "b:1:", "3"]
  })
}

test "a reader that goes away ends the tool quietly" with scenarios {
  with_tool(() => {
    write_file("course", "lesson one")
    process = start_command("course")
    process.close_output()
    expect process.wait_for_exit(1m) == 141
  })
}

test "a `#` that would cut a spelling short is refused" with scenarios {
  with_tool(() => {
    expect run_course(lines: [
      "class plain",
      "word csharp: plain",
      "  form: C#",
      `template t: {csharp}!`,
      "lesson one",
      "  teaches csharp",
      "  exercise t",
    ])
      == CommandResult {
        exit_code: 2,
        stderr: "c.course:3: write `\\#` for the sign `#`, or start a comment with a space on each side of the `#`\n",
      }
  })
}

test "a `#` that would hide a slot is refused" with scenarios {
  with_tool(() => {
    expect run_course(lines: [
      "class plain",
      "word room: plain",
      "  form: room",
      "word number: plain",
      "  form: five",
      each(`template t: {room} #{number}`, `template t: {room} # {number}`),
      "lesson one",
      "  teaches room",
      "  exercise t",
    ])
      == CommandResult {
        exit_code: 2,
        stderr: "c.course:6: write `\\#` for the sign `#`, or start a comment with a space on each side of the `#` and no `\{` after it\n",
      }
  })
}

test "a `#` after a backslash is shown in the sentence" with scenarios {
  with_tool(() => {
    expect run_course(lines: [
      "class plain",
      "word csharp: plain",
      `  form: C\# # the note`,
      "word number: plain",
      `  form: a\b`,
      `template t: {csharp} \#{number} # see #4`,
      "lesson one",
      "  teaches csharp",
      "  exercise t",
    ])
      == CommandResult {
        exit_code: 1,
        stdout: "c.course:9: untaught word: lesson `one` uses `number`\n  sentence from `t`: C# #a\\b\n  no lesson teaches it\n1 problem.\n",
      }
  })
}

test "a comment only has to be set apart from a spelling or a template's text" with scenarios {
  with_tool(() => {
    expect run_course(lines: [
      `#Unit 1 {draft}`,
      "class plain#simple",
      "word room: plain #a noun",
      "  #form: chamber",
      "  form: room\t# was \{chamber}",
      "word five: plain",
      "  form: five #",
      "list all: room five#later",
      `template t: {all}! # short`,
      `  head all #{all}`,
      "lesson one",
      "  teaches room #five",
      "  exercise t#now",
    ])
      == CommandResult {
        exit_code: 1,
        stdout: "c.course:13: untaught word: lesson `one` uses `five`\n  sentence from `t`: five!\n  no lesson teaches it\n1 problem.\n",
      }
  })
}

test "a slot with no fitting word is reported if it needs three features" with scenarios {
  with_tool(() => {
    result = run_course(lines: [
      "feature gender: m f",
      "feature number: sg pl",
      "feature case: nom dat",
      "class noun",
      "  has gender",
      "  inflects number case",
      "class article",
      "  inflects gender number case",
      "  agrees gender number case",
      "word frau: noun f sg",
      "  form: Frau",
      "word die: article f nom",
      "  form: die",
      `template t: {die} {frau}`,
      "  agree die with frau",
      "lesson one",
      "  teaches die frau",
      "  exercise t",
    ])
    expect result == CommandResult {
      exit_code: 1,
      stdout: "c.course:14: no fitting word: slot `die` of `t` has nothing that is f sg dat\n  incomplete sentence from `t`: [die?] Frau\n1 problem.\n",
    }
  })
}

test "each `agrees` line of a class counts" with scenarios {
  with_tool(() => {
    result = run_course(lines: [
      "feature gender: m f",
      "feature number: sg pl",
      "class noun",
      "  has gender",
      "  inflects number",
      "class article",
      "  inflects gender number",
      "  agrees gender",
      "  agrees number",
      "word vaca: noun f sg",
      "  form: vaca",
      "word el: article m sg",
      "  form: el",
      `template t: {el} {vaca}`,
      "  agree el with vaca",
      "lesson one",
      "  teaches el vaca",
      "  exercise t",
    ])
    expect result == CommandResult {
      exit_code: 1,
      stdout: "c.course:14: no fitting word: slot `el` of `t` has nothing that is f sg\n  incomplete sentence from `t`: [el?] vaca\n1 problem.\n",
    }
  })
}

test "each `head` line of a template counts" with scenarios {
  with_tool(() => {
    result = run_course(lines: [
      "feature gender: m f",
      "class noun",
      "  has gender",
      "class article",
      "  inflects gender",
      "  agrees gender",
      "class plain",
      "word gato: noun m",
      "  form: gato",
      "word vaca: noun f",
      "  form: vaca",
      "word el: article",
      "  form m: el",
      "  form f: la",
      "word es: plain",
      "  form: es",
      `template t: {el} {vaca}`,
      "  head vaca",
      "  head el",
      `template u: {el} {gato} {es} {t}`,
      "  agree el with gato",
      "  agree t with gato: gender",
      "lesson one",
      "  teaches el gato vaca es",
      "  exercise u",
    ])
    expect result == CommandResult {
      exit_code: 1,
      stdout: "c.course:17: no agreement: nothing makes slot `el` of `t` agree in gender\nc.course:20: no fitting word: slot `t` of `u` has nothing that is m\n  incomplete sentence from `u`: el gato es [t?]\n2 problems.\n",
    }
  })
}

test "a course that teaches its changes passes, with the same count of ways" with scenarios {
  with_tool(() => {
    result = run_course(french, lines: [
      `template likes: {je} {aimer} {a: the_ami the_chat} {de} {b: the_ami the_chat}.`,
      "  agree aimer with je",
      "lesson one",
      "  teaches je aimer de le ami chat elision",
      "lesson two",
      "  requires one",
      "  teaches contraction",
      "  exercise likes",
    ])
    expect result
      == CommandResult { stdout: "No problems in 2 lessons, with 16 ways to fill the exercises.\n" }
  })
}

test "an untaught change is shown in a sentence with all its changes" with scenarios {
  with_tool(() => {
    result = run_course(french, lines: [
      `template likes: {je} {aimer} {the_ami} {de} {the_chat}.`,
      "  agree aimer with je",
      "  only the_ami the_chat: sg",
      "lesson one",
      "  teaches je aimer de le ami chat contraction",
      "  exercise likes",
    ])
    expect result == CommandResult {
      exit_code: 1,
      stdout: "c.course:6: untaught change: lesson `one` uses `elision`\n  sentence from `likes`: j'aime l'ami du chat.\n  no lesson teaches it\n1 problem.\n",
    }
  })
}

test "a change is only untaught where it applies, and the route around it is shown" with scenarios {
  with_tool(() => {
    result = run_course(french, lines: [
      `template of_friend: {de} {the_ami}`,
      "  head the_ami",
      `template of_either: {de} {whom: the_ami the_chat}`,
      "  head whom",
      "lesson one",
      "  teaches de le ami chat elision",
      "  exercise of_friend: sg",
      "lesson merging",
      "  requires one",
      "  teaches contraction",
      "lesson review",
      "  requires one",
      "lesson last",
      "  requires merging or review",
      "  exercise of_either: sg",
    ])
    expect result == CommandResult {
      exit_code: 1,
      stdout: "c.course:15: untaught change: lesson `last` uses `contraction`\n  sentence from `of_either`: du chat\n  taught in `merging`, but not on the route one > review > last\n1 problem.\n",
    }
  })
}

test "an exception, a capital and punctuation are heeded in any example" with scenarios {
  with_tool(() => {
    result = run_course(french, lines: [
      "word pupil: noun f sg",
      "  form: Élève",
      `template mixed: {a: le} {héros}, {b: le} {pupil}, {c: le} « {ami} », {de} {the_chat}`,
      "  agree a with héros",
      "  agree b with pupil",
      "  agree c with ami",
      "  only héros ami the_chat: sg",
      "lesson one",
      "  teaches le héros pupil ami chat elision contraction",
      "  exercise mixed",
    ])
    expect result == CommandResult {
      exit_code: 1,
      stdout: "c.course:10: untaught word: lesson `one` uses `de`\n  sentence from `mixed`: le héros, l'Élève, le « ami », du chat\n  no lesson teaches it\n1 problem.\n",
    }
  })
}

test "a missing form neither changes nor causes a change" with scenarios {
  with_tool(() => {
    result = run_course(french, lines: [
      "word arbre: noun m",
      "  form pl: arbres",
      "word ce: article",
      "  form f sg: cette",
      "change liaison",
      "  spell ce m sg before vowel: cet",
      `template both: {le} {arbre} {ce} {ami}`,
      "  agree le with arbre",
      "  agree ce with ami",
      "  only arbre ami: sg",
      "lesson one",
      "  teaches le arbre ce ami",
      "  exercise both",
    ])
    expect result == CommandResult {
      exit_code: 1,
      stdout: "c.course:1: missing form: `arbre` has no form for sg\n  incomplete sentence from `both`: le [arbre: sg] [ce: m sg] ami\nc.course:3: missing form: `ce` has no form for m sg\n  incomplete sentence from `both`: le [arbre: sg] [ce: m sg] ami\n2 problems.\n",
    }
  })
}

test "a merge with a sound comes first, and then a plain merge, and then a new spelling"
    with scenarios {
  with_tool(() => {
    result = run_course(lines: [
      "class plain",
      "word di: plain",
      "  form: di",
      "word il: plain",
      "  form: il",
      "word amico: plain",
      "  form: amico",
      "word zio: plain",
      "  form: zio",
      "word gatto: plain",
      "  form: gatto",
      "word e: plain",
      "  form: e",
      "sound vowel: a e i o u",
      "sound impure: z gn sp st",
      "change articles",
      "  spell il before vowel: l’",
      "  spell il before impure: lo",
      "change euphony",
      "  spell di before vowel: d’",
      "  spell e before vowel: ed",
      "change merged",
      "  merge di with il: del",
      "  merge di with il before vowel: dell’",
      "  merge di with il before impure: dello  # as in \"dello zio\"",
      `template all: {a: di} {b: il} {amico}, {c: di} {d: il} {zio}, {f: di} {g: il} {gatto} {e} {h: il} {cat: gatto} {k: di} {friend: amico}`,
      "lesson one",
      "  teaches di il amico zio gatto e articles euphony",
      "  exercise all",
    ])
    expect result == CommandResult {
      exit_code: 1,
      stdout: "c.course:29: untaught change: lesson `one` uses `merged`\n  sentence from `all`: dell’amico, dello zio, del gatto ed il gatto d’amico\n  no lesson teaches it\n1 problem.\n",
    }
  })
}

test "a trillion sentences are checked for a change that never applies" with scenarios {
  with_tool(() => {
    result = run_course(lines: [
      "feature gender: m f",
      "class noun",
      "  has gender",
      "class determiner",
      "  inflects gender",
      "  agrees gender",
      "word ce: determiner",
      "  form m: ce",
      "  form f: cette",
      "word le: determiner",
      "  form m: le",
      "  form f: la",
      "word chat: noun m",
      "  form: chat",
      "word chien: noun m",
      "  form: chien",
      "word amie: noun f",
      "  form: amie",
      "word école: noun f",
      "  form: école",
      "word fille: noun f",
      "  form: fille",
      "sound vowel: a e é i o u",
      "change liaison",
      "  spell ce m before vowel: cet",
      "change elision",
      "  spell le before vowel: l'",
      `template thing: {det: ce le} {noun: chat chien amie école fille}`,
      "  agree det with noun",
      `template many: {t1: thing} {t2: thing} {t3: thing} {t4: thing} {t5: thing} {t6: thing} {t7: thing} {t8: thing} {t9: thing} {t10: thing} {t11: thing} {t12: thing}`,
      "lesson one",
      "  teaches ce le chat chien amie école fille elision",
      "  exercise many",
    ])
    expect result == CommandResult {
      stdout: "No problems in 1 lesson, with 1,000,000,000,000 ways to fill the exercises.\n",
    }
  })
}

test "two lines that could both fit are refused" with scenarios {
  with_tool(() => {
    result = run_course(french, lines: [
      "sound open: a",
      "change other",
      "  spell le m before open: lo",
      "lesson one",
      "  teaches le",
    ])
    expect result == CommandResult {
      exit_code: 2,
      stderr: "c.course:3: this line overlaps the one at g.course:45, so one of them would be a guess\n",
    }
  })
}

const pronouns = """
  feature gender: m f
  class pronoun
    has gender
  class plain
  word yo: pronoun m f
    form: yo
  word ella: pronoun f
    form: ella
  word Zoe: pronoun f
    form: Zoe
  word también: plain
    form: también
  word no: plain
    form: no
  template too: \{who: yo ella Zoe} \{también}
  template not: ¡\{yo} \{no}!
  template spare: \{no}, \{again: no}
  list both: too not
  """

test "each `exercise` line gets a block as it narrows it, but only with --samples" with scenarios {
  with_tool(() => {
    expect run_course(french, "--samples 6", lines: [
      "lesson one",
      "  teaches le nouns elision",
      "  exercise the_noun",
      "lesson two",
      "  requires one",
      "  teaches de contraction",
      "  exercise of_the: sg",
      "  exercise of_the: pl",
    ])
      == CommandResult {
        stdout: text_of([
          "c.course:3: lesson `one`, exercise `the_noun`",
          "  l'ami",
          "  l'été",
          "  le chat",
          "  les amis",
          "  les chats",
          "  les étés",
          "c.course:7: lesson `two`, exercise `of_the`",
          "  de l'ami.",
          "  de l'été.",
          "  du chat.",
          "c.course:8: lesson `two`, exercise `of_the`",
          "  des amis.",
          "  des chats.",
          "  des étés.",
          "No problems in 2 lessons, with 12 ways to fill the exercises.",
        ]),
      }

    expect run_command("g.course c.course")
      == CommandResult { stdout: "No problems in 2 lessons, with 12 ways to fill the exercises.\n" }
  })
}

test "a course with problems gets its blocks, with their untaught changes" with scenarios {
  with_tool(() => {
    result = run_course(french, "--samples 100", lines: [
      "lesson one",
      "  teaches le de nouns elision",
      "  exercise of_the: sg",
    ])
    expect result == CommandResult {
      exit_code: 1,
      stdout: text_of([
        "c.course:3: lesson `one`, exercise `of_the`",
        "  de l'ami.",
        "  de l'été.",
        "  du chat.",
        "c.course:3: untaught change: lesson `one` uses `contraction`",
        "  sentence from `of_the`: du chat.",
        "  no lesson teaches it",
        "1 problem.",
      ]),
    }
  })
}

test "sentences that are spelled alike are shown once" with scenarios {
  with_tool(() => {
    result = run_course(french, "--samples 5", lines: [
      "lesson one",
      "  teaches le élève elision",
      "  exercise the_pupil",
    ])
    expect result == CommandResult {
      stdout: text_of([
        "c.course:3: lesson `one`, exercise `the_pupil`",
        "  l'élève",
        "  les élèves",
        "No problems in 1 lesson, with 4 ways to fill the exercises.",
      ]),
    }
  })
}

test "a template that no `exercise` line names gets no block" with scenarios {
  with_tool(() => {
    result = run_course(pronouns, "--samples 1", lines: [
      "lesson one", "  teaches yo no", "  exercise not",
    ])
    expect result == CommandResult {
      stdout: text_of([
        "c.course:3: lesson `one`, exercise `not`",
        "  ¡yo no!",
        "No problems in 1 lesson, with 2 ways to fill the exercises.",
      ]),
    }
  })
}

test "blocks go by file, line and the order written, and sentences by code point" with scenarios {
  with_tool(() => {
    write_file("a.course", "{pronouns}\nlesson later\n  requires first\n  exercise not both\n")
    write_file("b.course", text_of([
      "lesson first",
      "  teaches yo ella Zoe también no",
      "  exercise both",
      "lesson rest",
    ]))
    expect run_command("--samples 3 b.course a.course") == CommandResult {
      stdout: text_of([
        "a.course:21: lesson `later`, exercise `not`",
        "  ¡yo no!",
        "a.course:21: lesson `later`, exercise `too`",
        "  Zoe también",
        "  ella también",
        "  yo también",
        "b.course:3: lesson `first`, exercise `too`",
        "  Zoe también",
        "  ella también",
        "  yo también",
        "b.course:3: lesson `first`, exercise `not`",
        "  ¡yo no!",
        "No problems in 3 lessons, with 6 ways to fill the exercises.",
      ]),
    }
  })
}

test "a count that isn't a whole number from 1 to 100 is refused" with scenarios {
  with_tool(() => {
    count = each("0", "101", "-1", "2.5", "many", "1e1", "18446744073709551617")
    result = run_course(pronouns, "--samples {count}", lines: [])
    expect result.exit_code == 2 and result.stdout == "" and result.stderr.contains("--samples")
    expect run_command("--help").stdout.contains("--samples N")
  })
}

test "a course that can't be read gets no blocks" with scenarios {
  with_tool(() => {
    expect run_course(pronouns, "--samples 1", lines: [
      "lesson one", "  exercise not", "lesson one two",
    ]) == CommandResult { exit_code: 2, stderr: "c.course:3: expected `lesson NAME`\n" }
  })
}

test "--samples always adds the same blocks, and changes nothing else" (seed: u64) with scenarios {
  set_time_limit(120s)
  with_tool(() => {
    write_file("c", Sample(seed).text)
    result = run_command("--samples 3 c")
    expect run_command("c --samples 3") == result

    plain = run_command("c")
    blocks = result.stdout.strip_suffix(plain.stdout) else panic("the report comes last")
    expect CommandResult { ..result, stdout: plain.stdout } == plain
    expect blocks.lines().all(line => line.starts_with("  ") or line.contains("`, exercise `"))
  })
}

test "a sound whose beginnings are parted by commas or semicolons is refused" with scenarios {
  with_tool(() => {
    (options, beginnings, culprit) =
      each(("", "a, e, é, i, o, u, h", "a,"), ("--samples 2", "a e i;o u", "i;o"))
    grammar = """
      class plain
      word le: plain
        form: le
      word ami: plain
        form: ami
      word chat: plain
        form: chat
      sound vowel: {beginnings}
      change elision
        spell le before vowel: l'
      template t: \{le} \{noun: ami chat}
      """

    expect run_course(grammar, options, lines: [
      "lesson one",
      "  teaches le ami chat",
      "  exercise t",
    ])
      == CommandResult {
        exit_code: 2,
        stderr: "g.course:8: beginnings are parted by spaces, but `{culprit}` has a comma or a semicolon\n",
      }
  })
}

test "a beginning may be a digit or a sign, and its comment may have commas" with scenarios {
  with_tool(() => {
    grammar = """
      class plain
      word a: plain
        form: a
      word eight: plain
        form: 8
      word hour: plain
        form: 'our
      word cat: plain
        form: cat
      sound vowel: 8 'o  # eight, 'our; no others
      change an
        spell a before vowel: an
      template t: \{a} \{noun: eight hour cat}
      """

    expect run_course(grammar, "--samples 3", lines: [
      "lesson one",
      "  teaches a eight hour cat an",
      "  exercise t",
    ])
      == CommandResult {
        stdout: text_of([
          "c.course:3: lesson `one`, exercise `t`",
          "  a cat",
          "  an 'our",
          "  an 8",
          "No problems in 1 lesson, with 3 ways to fill the exercises.",
        ]),
      }
  })
}

test "a route is shown in the order it's taken, whatever order it's declared in" with scenarios {
  with_tool(() => {
    grammar = """
      class plain
      word hi: plain
        form: hi
      word one: plain
        form: one
      word two: plain
        form: two
      template t: \{hi} \{two}
      """

    expect run_course(grammar, lines: [
      "lesson third",
      "  requires second or placement",
      "  teaches two",
      "  exercise t",
      "lesson second",
      "  requires first or placement",
      "  teaches one",
      "lesson first",
      "lesson placement",
      "  teaches hi one two",
    ])
      == CommandResult {
        exit_code: 1,
        stdout: text_of([
          "c.course:4: untaught word: lesson `third` uses `hi`",
          "  sentence from `t`: hi two",
          "  taught in `placement`, but not on the route first > second > third",
          "1 problem.",
        ]),
      }
  })
}

test "a block has every sentence where only slots that are side by side agree" with scenarios {
  with_tool(() => {
    words = """
      feature g: m f
      class plain
      class noun
        has g
      word ha: plain
        form: ha
      word haha: plain
        form: ha ha
      word x: noun m
        form: ha
      word y: noun m
        form: ho
      """

    slots = List.filled_by(10, n => "\{a{n}: ha haha} \{b{n}: x} \{c{n}: x}")
    grammar = [
      words,
      "template t: {slots[..5].join(" ")} \{p: x y} \{q: x} \{r: x} {slots[5..].join(" ")}",
      List.filled_by(10, n => "  agree c{n} with b{n}: g").join("\n"),
      "  agree q with p: g\n  agree r with q: g",
    ]

    var sentences = Set<Text>()
    for before in 15..=20 {
      for after in 17..=22 {
        for p in ["ha", "ho"] {
          sentences.add("  {"ha ".repeat(before)}{p}{" ha".repeat(after)}\n")
        }
      }
    }

    expect sentences.size == 47
    expect run_course(grammar.join("\n"), "--samples 100", lines: [
      "lesson one",
      "  teaches ha haha x y",
      "  exercise t",
    ])
      == CommandResult {
        stdout: "c.course:3: lesson `one`, exercise `t`\n"
          + sentences.keys().sorted().join("")
          + "No problems in 1 lesson, with 2,048 ways to fill the exercises.\n",
      }
  })
}

test "an untaught change follows its exercise's word, though an earlier exercise has it too"
    with scenarios {
  with_tool(() => {
    grammar = """
      class plain
      word le: plain
        form: le
      word ami: plain
        form: ami
      word été: plain
        form: été
      sound vowel: a é
      change elision
        spell le before vowel: l'
      template long: \{le} \{ami}, \{other: ami}
      template short: \{le} \{été}
      """

    expect run_course(grammar, lines: [
      "lesson one", "  teaches le ami", "  exercise long", "  exercise short",
    ])
      == CommandResult {
        exit_code: 1,
        stdout: text_of([
          "c.course:4: untaught word: lesson `one` uses `été`",
          "  sentence from `short`: l'été",
          "  no lesson teaches it",
          "c.course:4: untaught change: lesson `one` uses `elision`",
          "  sentence from `short`: l'été",
          "  no lesson teaches it",
          "2 problems.",
        ]),
      }
  })
}

test "an exercise's untaught changes are in the order they're declared" with scenarios {
  with_tool(() => {
    grammar = """
      class plain
      word de: plain
        form: de
      word le: plain
        form: le
      word ami: plain
        form: ami
      word été: plain
        form: été
      sound vowel: a é
      change first
        spell de before vowel: d'
      change second
        spell le before vowel: l'
      template long: \{le} \{ami}, \{x: ami}, \{y: ami}, \{z: ami}
      template short: \{le} \{ami} \{de} \{été}
      """

    expect run_course(grammar, lines: [
      "lesson one",
      "  teaches de le ami",
      "  exercise long",
      "  exercise short",
    ])
      == CommandResult {
        exit_code: 1,
        stdout: text_of([
          "c.course:4: untaught word: lesson `one` uses `été`",
          "  sentence from `short`: l'ami d'été",
          "  no lesson teaches it",
          "c.course:4: untaught change: lesson `one` uses `first`",
          "  sentence from `short`: l'ami d'été",
          "  no lesson teaches it",
          "c.course:4: untaught change: lesson `one` uses `second`",
          "  sentence from `short`: l'ami d'été",
          "  no lesson teaches it",
          "3 problems.",
        ]),
      }
  })
}
