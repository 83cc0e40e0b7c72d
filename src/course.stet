// A whole course: its grammar, and its lessons with what they require, teach and practice.
import ./changes { ChangeId }
import ./features { Pattern }
import ./grammar { Grammar, TemplateId }
import ./lexicon { WordId }
import ./outline { Line, Names, Outline, Place }
import ./routes { Prerequisites, Routes }

// A template as a lesson uses it, perhaps narrowed down to some values.
pub data Exercise { template: TemplateId, demand: Pattern }

pub data Assignment { exercise: Exercise, place: Place }

pub data Lesson { name: Text, place: Place, assignments: List<Assignment> = [] }

// Something that can be taught. A form is its position among its word's forms.
pub type Material = word(WordId) | form(WordId, Size) | change(ChangeId)

// A lesson introduces the forms of a word that the pattern allows.
data Teaching { lesson: Size, pattern: Pattern }

pub type Course {
  pub readonly grammar: Grammar,
  pub readonly lessons: List<Lesson>,
  pub readonly routes: Routes,
  teachings: Map<WordId, List<Teaching>>,
  change_teachers: Map<ChangeId, List<Size>>,
}

pub fn Course.read(parsed: Outline) -> Course {
  grammar = Grammar.read(parsed)
  declarations = parsed.all(:lesson)
  var by_name = Names<Size>.new("lesson")
  for at, declaration in declarations { by_name.declare(declaration.line, declaration.name, at) }

  var lessons = List<Lesson>(), prerequisites = List<Prerequisites>()
  var teachings = Map<WordId, List<Teaching>>(), change_teachers = Map<ChangeId, List<Size>>()
  for at, declaration in declarations {
    var lesson = Lesson { name: declaration.name, place: declaration.line.place }
    var requirements = List<List<Size>>()
    for line in declaration.details {
      match line.keyword {
        "requires" => requirements.push(read_requirement(by_name, line))
        "teaches" => {
          for (word, pattern) in read_teachings(grammar, line) {
            teachings.get_or_insert(word, []).push(Teaching { lesson: at, pattern })
          }

          for change in read_taught_changes(grammar, line) {
            change_teachers.get_or_insert(change, []).push(at)
          }
        }
        "exercise" => lesson.assignments += read_assignments(grammar, line)
        else => fail line.unknown_keyword("requires, teaches or exercise")
      }
    }

    lessons.push(lesson)
    prerequisites.push(Prerequisites { requirements })
  }

  Course { grammar, lessons, routes: Routes.new(prerequisites), teachings, change_teachers }
}

fn read_requirement(lessons: Names<Size>, line: Line) -> List<Size> {
  shape = "requires LESSON` or `requires LESSON or LESSON..."
  names = line.only_names(shape)
  if names.size % 2 == 0 { fail line.expected(shape) }
  var options = List<Size>()
  for at, name in names {
    if at % 2 == 0 {
      options.push(lessons.find(line, name))
    } else if name != "or" {
      fail line.expected(shape)
    }
  }

  options
}

// Reads the values of a line such as `teaches gato perro: sg`, where they're optional.
fn read_narrowing(grammar: Grammar, line: Line) -> Pattern {
  if line.names.is_empty() or line.rest == "" {
    fail line.expected("{line.keyword} NAME...` or `{line.keyword} NAME...: VALUE...")
  }

  grammar.features.pattern(line, line.names_after_colon())
}

fn read_teachings(grammar: Grammar, line: Line) -> List<(WordId, Pattern)> {
  pattern = read_narrowing(grammar, line)
  names = line.names.filter(name => grammar.change_named(line, name) is none)
  grammar.fillers(line, names).map(filler => {
    :word(word) = filler else fail line.mistake(
      "`{grammar.name_of(filler)}` is a template, and only words and changes are taught"
    )
    grammar.lexicon.words[word].check_inflects(grammar.features, line, pattern)
    (word, pattern)
  })
}

fn read_taught_changes(grammar: Grammar, line: Line) -> List<ChangeId> {
  line.names.filter_map(name => {
    change = try grammar.change_named(line, name)
    if line.rest is not none {
      fail line.mistake("`{name}` is a change, so it's taught on a line with no values")
    }

    change
  })
}

fn read_assignments(grammar: Grammar, line: Line) -> List<Assignment> {
  demand = read_narrowing(grammar, line)
  grammar.fillers(line, line.names).map(filler => {
    name = grammar.name_of(filler)
    :template(template) = filler else fail line.mistake("`{name}` is a word, and not a template")
    grammar.check_all_have(line, [filler], demand.features())
    if grammar.templates[template].slot_patterns(demand) is none {
      fail line.mistake("`{name}` is never {grammar.features.describe(demand.values)}")
    }

    Assignment { exercise: Exercise { template, demand }, place: line.place }
  })
}

spec fn Course.teaches_form(self, lesson: Size, id: WordId, form: Int) -> Bool {
  @grammar.lexicon.words.get(Int(id)) is some(word)
    and 0 <= form < word.forms.size
    and @teachings.get(id) is some(teachings)
    and any teaching in teachings {
      teaching.lesson == lesson and teaching.pattern.allows_all(word.forms[form].values)
    }
}

pub spec fn Course.introduces(self, lesson: Size, material: Material) -> Bool {
  match material {
    :word(id) => any form: Size { @teaches_form(lesson, id, form) }
    :form(id, form) => @teaches_form(lesson, id, form)
    :change(id) => @change_teachers.get(id) is some(lessons) and lessons.has(lesson)
  }
}

// Material is taught if every permitted route introduces it. A route includes the lesson itself.
pub spec fn Course.is_taught(self, lesson: Int, material: Material) -> Bool {
  every route: List<Size> {
    if @routes.permits(route, lesson) {
      any step in route { @introduces(step, material) }
    }
  }
}

// Returns the lessons that introduce the material, in order. Any form introduces its word.
pub fn Course.teachers(self, material: Material) -> List<Size> {
  claim every lesson: Size { result.has(lesson) == @introduces(lesson, material) }

  (word, forms) = match material {
    :word(id) => (id, @grammar.lexicon.words[id].forms[..])
    :form(id, at) => (id, @grammar.lexicon.words[id].forms[at..at + 1])
    :change(id) => {
      var lessons = copy (@change_teachers.get(id) else return [])
      lessons.dedup()
      return lessons
    }
  }

  teachings = @teachings.get(word) else return []
  var teachers = teachings.filter_map(teaching => {
    if forms.any(form => teaching.pattern.allows_all(form.values)) { teaching.lesson } else { none }
  })

  teachers.dedup()
  teachers
}
