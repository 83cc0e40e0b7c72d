// Sounds and changes: which are refused, where they apply, and when they are untaught.
import server/scenarios { CommandResult }
import ./tool { french, run_course, text_of, with_tool }

test "a sound whose beginnings are parted by commas or semicolons is refused" with scenarios {
  with_tool(() => {
    (options, beginnings, culprit) =
      each(("", "a, e, é, i, o, u, h", "a,"), ("--samples 2", "a e i;o u", "i;o"))
    grammar = """
      class plain
      word le: plain
        form: le
      word ami: plain
        form: ami
      word chat: plain
        form: chat
      sound vowel: {beginnings}
      change elision
        spell le before vowel: l'
      template t: \{le} \{noun: ami chat}
      """

    expect run_course(grammar, options, lines: [
      "lesson one",
      "  teaches le ami chat",
      "  exercise t",
    ])
      == CommandResult {
        exit_code: 2,
        stderr: "g.course:8: beginnings are parted by spaces, but `{culprit}` has a comma or a semicolon\n",
      }
  })
}

test "a beginning may be a digit or a sign, and its comment may have commas" with scenarios {
  with_tool(() => {
    grammar = """
      class plain
      word a: plain
        form: a
      word eight: plain
        form: 8
      word hour: plain
        form: 'our
      word cat: plain
        form: cat
      sound vowel: 8 'o  # eight, 'our; no others
      change an
        spell a before vowel: an
      template t: \{a} \{noun: eight hour cat}
      """

    expect run_course(grammar, "--samples 3", lines: [
      "lesson one",
      "  teaches a eight hour cat an",
      "  exercise t",
    ])
      == CommandResult {
        stdout: text_of([
          "c.course:3: lesson `one`, exercise `t`",
          "  a cat",
          "  an 'our",
          "  an 8",
          "No problems in 1 lesson, with 3 ways to fill the exercises.",
        ]),
      }
  })
}

test "two lines that could both fit are refused" with scenarios {
  with_tool(() => {
    result = run_course(french, lines: [
      "sound open: a",
      "change other",
      "  spell le m before open: lo",
      "lesson one",
      "  teaches le",
    ])
    expect result == CommandResult {
      exit_code: 2,
      stderr: "c.course:3: this line overlaps the one at g.course:45, so one of them would be a guess\n",
    }
  })
}

test "a merge with a sound comes first, and then a plain merge, and then a new spelling"
    with scenarios {
  with_tool(() => {
    result = run_course(lines: [
      "class plain",
      "word di: plain",
      "  form: di",
      "word il: plain",
      "  form: il",
      "word amico: plain",
      "  form: amico",
      "word zio: plain",
      "  form: zio",
      "word gatto: plain",
      "  form: gatto",
      "word e: plain",
      "  form: e",
      "sound vowel: a e i o u",
      "sound impure: z gn sp st",
      "change articles",
      "  spell il before vowel: l’",
      "  spell il before impure: lo",
      "change euphony",
      "  spell di before vowel: d’",
      "  spell e before vowel: ed",
      "change merged",
      "  merge di with il: del",
      "  merge di with il before vowel: dell’",
      "  merge di with il before impure: dello  # as in \"dello zio\"",
      `template all: {a: di} {b: il} {amico}, {c: di} {d: il} {zio}, {f: di} {g: il} {gatto} {e} {h: il} {cat: gatto} {k: di} {friend: amico}`,
      "lesson one",
      "  teaches di il amico zio gatto e articles euphony",
      "  exercise all",
    ])
    expect result == CommandResult {
      exit_code: 1,
      stdout: "c.course:29: untaught change: lesson `one` uses `merged`\n  sentence from `all`: dell’amico, dello zio, del gatto ed il gatto d’amico\n  no lesson teaches it\n1 problem.\n",
    }
  })
}

test "an exception, a capital and punctuation are heeded in any example" with scenarios {
  with_tool(() => {
    result = run_course(french, lines: [
      "word pupil: noun f sg",
      "  form: Élève",
      `template mixed: {a: le} {héros}, {b: le} {pupil}, {c: le} « {ami} », {de} {the_chat}`,
      "  agree a with héros",
      "  agree b with pupil",
      "  agree c with ami",
      "  only héros ami the_chat: sg",
      "lesson one",
      "  teaches le héros pupil ami chat elision contraction",
      "  exercise mixed",
    ])
    expect result == CommandResult {
      exit_code: 1,
      stdout: "c.course:10: untaught word: lesson `one` uses `de`\n  sentence from `mixed`: le héros, l'Élève, le « ami », du chat\n  no lesson teaches it\n1 problem.\n",
    }
  })
}

test "a missing form neither changes nor causes a change" with scenarios {
  with_tool(() => {
    result = run_course(french, lines: [
      "word arbre: noun m",
      "  form pl: arbres",
      "word ce: article",
      "  form f sg: cette",
      "change liaison",
      "  spell ce m sg before vowel: cet",
      `template both: {le} {arbre} {ce} {ami}`,
      "  agree le with arbre",
      "  agree ce with ami",
      "  only arbre ami: sg",
      "lesson one",
      "  teaches le arbre ce ami",
      "  exercise both",
    ])
    expect result == CommandResult {
      exit_code: 1,
      stdout: "c.course:1: missing form: `arbre` has no form for sg\n  incomplete sentence from `both`: le [arbre: sg] [ce: m sg] ami\nc.course:3: missing form: `ce` has no form for m sg\n  incomplete sentence from `both`: le [arbre: sg] [ce: m sg] ami\n2 problems.\n",
    }
  })
}

test "a course that teaches its changes passes, with the same count of ways" with scenarios {
  with_tool(() => {
    result = run_course(french, lines: [
      `template likes: {je} {aimer} {a: the_ami the_chat} {de} {b: the_ami the_chat}.`,
      "  agree aimer with je",
      "lesson one",
      "  teaches je aimer de le ami chat elision",
      "lesson two",
      "  requires one",
      "  teaches contraction",
      "  exercise likes",
    ])
    expect result
      == CommandResult { stdout: "No problems in 2 lessons, with 16 ways to fill the exercises.\n" }
  })
}

test "an untaught change is shown in a sentence with all its changes" with scenarios {
  with_tool(() => {
    result = run_course(french, lines: [
      `template likes: {je} {aimer} {the_ami} {de} {the_chat}.`,
      "  agree aimer with je",
      "  only the_ami the_chat: sg",
      "lesson one",
      "  teaches je aimer de le ami chat contraction",
      "  exercise likes",
    ])
    expect result == CommandResult {
      exit_code: 1,
      stdout: "c.course:6: untaught change: lesson `one` uses `elision`\n  sentence from `likes`: j'aime l'ami du chat.\n  no lesson teaches it\n1 problem.\n",
    }
  })
}

test "a change is only untaught where it applies, and the route around it is shown" with scenarios {
  with_tool(() => {
    result = run_course(french, lines: [
      `template of_friend: {de} {the_ami}`,
      "  head the_ami",
      `template of_either: {de} {whom: the_ami the_chat}`,
      "  head whom",
      "lesson one",
      "  teaches de le ami chat elision",
      "  exercise of_friend: sg",
      "lesson merging",
      "  requires one",
      "  teaches contraction",
      "lesson review",
      "  requires one",
      "lesson last",
      "  requires merging or review",
      "  exercise of_either: sg",
    ])
    expect result == CommandResult {
      exit_code: 1,
      stdout: "c.course:15: untaught change: lesson `last` uses `contraction`\n  sentence from `of_either`: du chat\n  taught in `merging`, but not on the route one > review > last\n1 problem.\n",
    }
  })
}

test "a trillion sentences are checked for a change that never applies" with scenarios {
  with_tool(() => {
    result = run_course(lines: [
      "feature gender: m f",
      "class noun",
      "  has gender",
      "class determiner",
      "  inflects gender",
      "  agrees gender",
      "word ce: determiner",
      "  form m: ce",
      "  form f: cette",
      "word le: determiner",
      "  form m: le",
      "  form f: la",
      "word chat: noun m",
      "  form: chat",
      "word chien: noun m",
      "  form: chien",
      "word amie: noun f",
      "  form: amie",
      "word école: noun f",
      "  form: école",
      "word fille: noun f",
      "  form: fille",
      "sound vowel: a e é i o u",
      "change liaison",
      "  spell ce m before vowel: cet",
      "change elision",
      "  spell le before vowel: l'",
      `template thing: {det: ce le} {noun: chat chien amie école fille}`,
      "  agree det with noun",
      `template many: {t1: thing} {t2: thing} {t3: thing} {t4: thing} {t5: thing} {t6: thing} {t7: thing} {t8: thing} {t9: thing} {t10: thing} {t11: thing} {t12: thing}`,
      "lesson one",
      "  teaches ce le chat chien amie école fille elision",
      "  exercise many",
    ])
    expect result == CommandResult {
      stdout: "No problems in 1 lesson, with 1,000,000,000,000 ways to fill the exercises.\n",
    }
  })
}
