// Runs the real main on a simulated machine, for the tests in this folder.
import server/scenarios { CommandResult, run_command, write_file }
import ../helpers { spanish }
import ../main

pub fn with_tool(scene: fn()) { scenarios.run(main.main, autostart: false, scene) }

pub fn text_of(lines: [Str]) -> Text { lines.join("\n") + "\n" }

// Runs the tool on c.course, which has these lines. A grammar that they draw on goes in a file of
// its own, g.course, so that they're always numbered from 1.
pub fn run_course(grammar: Str = "", options: Str = "", lines: [Str]) -> CommandResult {
  write_file("c.course", text_of(lines))
  if grammar.is_empty() { return run_command("{options} c.course") }
  write_file("g.course", grammar)
  run_command("{options} g.course c.course")
}

// A few words of French, with their changes and some phrases.
pub const french = """
  feature gender: m f
  feature number: sg pl
  feature person: 1st 3rd
  class noun
    has gender
    inflects number
  class article
    inflects gender number
    agrees gender number
  class pronoun
    has person
  class verb
    inflects person
    agrees person
  class plain
  word je: pronoun 1st
    form: je
  word aimer: verb
    form: aime
  word de: plain
    form: de
  word le: article
    form m sg: le
    form f sg: la
    form pl: les
  word ami: noun m
    form sg: ami
    form pl: amis
  word chat: noun m
    form sg: chat
    form pl: chats
  word héros: noun m
    form: héros
  word été: noun m
    form sg: été
    form pl: étés
  word élève: noun m f
    form sg: élève
    form pl: élèves
  list nouns: été chat ami
  sound vowel: a e é i o u h
    except héros
  change elision
    spell je before vowel: j'
    spell le sg before vowel: l'
  change contraction
    merge de with le m sg: du
    merge de with le pl: des
  template the_ami: \{le} \{ami}
    agree le with ami
    head ami
  template the_chat: \{le} \{chat}
    agree le with chat
    head chat
  template the_pupil: \{le} \{élève}
    agree le with élève
    head élève
  template the_noun: \{le} \{noun: nouns}
    agree le with noun
    head noun
  template of_the: \{de} \{x: the_noun}.
    head x
  """

// The Spanish words of the other tests, with a phrase that names an animal and a verb for it.
pub const animals = """
  {spanish}
  word vaca: noun f
    form sg: vaca
    form pl: vacas
  word comer: verb
    form sg: come
    form pl: comen
  template np: \{el} \{noun: gato vaca}
    agree el with noun
    head noun
  """
