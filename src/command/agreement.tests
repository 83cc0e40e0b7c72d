// What the command reports about slots that have to agree.
import server/scenarios { CommandResult }
import ./tool { animals, run_course, text_of, with_tool }

test "a slot with no fitting word is reported if it needs three features" with scenarios {
  with_tool(() => {
    result = run_course(lines: [
      "feature gender: m f",
      "feature number: sg pl",
      "feature case: nom dat",
      "class noun",
      "  has gender",
      "  inflects number case",
      "class article",
      "  inflects gender number case",
      "  agrees gender number case",
      "word frau: noun f sg",
      "  form: Frau",
      "word die: article f nom",
      "  form: die",
      `template t: {die} {frau}`,
      "  agree die with frau",
      "lesson one",
      "  teaches die frau",
      "  exercise t",
    ])
    expect result == CommandResult {
      exit_code: 1,
      stdout: "c.course:14: no fitting word: slot `die` of `t` has nothing that is f sg dat\n  incomplete sentence from `t`: [die?] Frau\n1 problem.\n",
    }
  })
}

test "each `agrees` line of a class counts" with scenarios {
  with_tool(() => {
    result = run_course(lines: [
      "feature gender: m f",
      "feature number: sg pl",
      "class noun",
      "  has gender",
      "  inflects number",
      "class article",
      "  inflects gender number",
      "  agrees gender",
      "  agrees number",
      "word vaca: noun f sg",
      "  form: vaca",
      "word el: article m sg",
      "  form: el",
      `template t: {el} {vaca}`,
      "  agree el with vaca",
      "lesson one",
      "  teaches el vaca",
      "  exercise t",
    ])
    expect result == CommandResult {
      exit_code: 1,
      stdout: "c.course:14: no fitting word: slot `el` of `t` has nothing that is f sg\n  incomplete sentence from `t`: [el?] vaca\n1 problem.\n",
    }
  })
}

test "each `head` line of a template counts" with scenarios {
  with_tool(() => {
    result = run_course(lines: [
      "feature gender: m f",
      "class noun",
      "  has gender",
      "class article",
      "  inflects gender",
      "  agrees gender",
      "class plain",
      "word gato: noun m",
      "  form: gato",
      "word vaca: noun f",
      "  form: vaca",
      "word el: article",
      "  form m: el",
      "  form f: la",
      "word es: plain",
      "  form: es",
      `template t: {el} {vaca}`,
      "  head vaca",
      "  head el",
      `template u: {el} {gato} {es} {t}`,
      "  agree el with gato",
      "  agree t with gato: gender",
      "lesson one",
      "  teaches el gato vaca es",
      "  exercise u",
    ])
    expect result == CommandResult {
      exit_code: 1,
      stdout: "c.course:17: no agreement: nothing makes slot `el` of `t` agree in gender\nc.course:20: no fitting word: slot `t` of `u` has nothing that is m\n  incomplete sentence from `u`: el gato es [t?]\n2 problems.\n",
    }
  })
}

test "an unused template is checked, and so is the head of an exercise" with scenarios {
  with_tool(() => {
    result = run_course(animals, lines: [
      "word perro: noun m",
      "  form sg: perro",
      `template spare: {el} {perro}`,
      "  agree el with perro",
      `template verb_only: {comer}`,
      "  head comer",
      "lesson one",
      "  teaches comer",
      "  exercise verb_only",
    ])
    expect result == CommandResult {
      exit_code: 1,
      stdout: text_of([
        "c.course:1: missing form: `perro` has no form for pl",
        "  incomplete sentence from `spare`: los [perro: pl]",
        "c.course:5: no agreement: `verb_only` is an exercise, so nothing makes its head agree in number",
        "2 problems.",
      ]),
    }
  })
}

test "two slots can't follow each other, even in different features" with scenarios {
  with_tool(() => {
    result = run_course(animals, lines: [
      `template t: {el} {gato}`,
      "  agree el with gato: gender",
      "  agree gato with el: number",
    ])
    expect result == CommandResult {
      exit_code: 2,
      stderr: "c.course:1: these slots follow each other in a circle: el, gato\n",
    }
  })
}
