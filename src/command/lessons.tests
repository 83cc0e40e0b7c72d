// What the command reports about lessons and their routes.
import server/scenarios { CommandResult }
import ./tool { animals, run_course, text_of, with_tool }

test "a route is shown in the order it's taken, whatever order it's declared in" with scenarios {
  with_tool(() => {
    grammar = """
      class plain
      word hi: plain
        form: hi
      word one: plain
        form: one
      word two: plain
        form: two
      template t: \{hi} \{two}
      """

    expect run_course(grammar, lines: [
      "lesson third",
      "  requires second or placement",
      "  teaches two",
      "  exercise t",
      "lesson second",
      "  requires first or placement",
      "  teaches one",
      "lesson first",
      "lesson placement",
      "  teaches hi one two",
    ])
      == CommandResult {
        exit_code: 1,
        stdout: text_of([
          "c.course:4: untaught word: lesson `third` uses `hi`",
          "  sentence from `t`: hi two",
          "  taught in `placement`, but not on the route first > second > third",
          "1 problem.",
        ]),
      }
  })
}

test "a route around a teacher, a later teacher and a lesson with no route are told apart"
    with scenarios {
  with_tool(() => {
    result = run_course(animals, lines: [
      "lesson goal",
      "  requires left or right",
      "  exercise np",
      "lesson right",
      "  requires start",
      "lesson left",
      "  requires start",
      "  teaches gato: pl",
      "lesson start",
      "  teaches el",
      "  teaches gato: sg",
      "lesson later",
      "  requires goal",
      "  teaches vaca",
      "lesson loop",
      "  requires loop",
      "  exercise np",
    ])
    expect result == CommandResult {
      exit_code: 1,
      stdout: text_of([
        "c.course:3: untaught form: lesson `goal` uses `gato` as pl",
        "  sentence from `np`: los gatos",
        "  taught in `left`, but not on the route start > right > goal",
        "c.course:3: untaught word: lesson `goal` uses `vaca`",
        "  sentence from `np`: la vaca",
        "  taught in `later`, which this lesson doesn't require",
        "c.course:15: no route: the prerequisites of lesson `loop` can never be met",
        "3 problems.",
      ]),
    }
  })
}
