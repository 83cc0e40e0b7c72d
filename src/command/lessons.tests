// What the command reports about lessons and their routes.
import server/scenarios { CommandResult }
import ./tool { run_course, text_of, with_tool }

test "a route is shown in the order it's taken, whatever order it's declared in" with scenarios {
  with_tool(() => {
    grammar = """
      class plain
      word hi: plain
        form: hi
      word one: plain
        form: one
      word two: plain
        form: two
      template t: \{hi} \{two}
      """

    expect run_course(grammar, lines: [
      "lesson third",
      "  requires second or placement",
      "  teaches two",
      "  exercise t",
      "lesson second",
      "  requires first or placement",
      "  teaches one",
      "lesson first",
      "lesson placement",
      "  teaches hi one two",
    ])
      == CommandResult {
        exit_code: 1,
        stdout: text_of([
          "c.course:4: untaught word: lesson `third` uses `hi`",
          "  sentence from `t`: hi two",
          "  taught in `placement`, but not on the route first > second > third",
          "1 problem.",
        ]),
      }
  })
}
