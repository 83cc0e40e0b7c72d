// Small random courses for the model's tests. They have their own types, and only reach the program
// as text. A value is its name, whose first letter is its feature: a0, a1 and a2, or b0 and b1.
import random { Rng }

pub const feature_names: List<Text> = ["a", "b"]

fn values_of(feature: Str) -> List<Text> {
  if feature == "a" { ["a0", "a1", "a2"] } else { ["b0", "b1"] }
}

// `form` is the values that the word inflects for, and the spelling is none if it's missing.
pub data Reading { word: Text, values: List<Text>, form: Text, spelling: Text? }

pub type Filler = word(Size) | template(Size)

pub data Slot {
  fillers: List<Filler>,
  leaders: Map<Text, Size>,  // by feature, and always an earlier slot
  only: List<Text>,
}

// Every filler has both features. `shown` is the order of the slots in the text.
pub data Template { slots: List<Slot>, shown: List<Size>, head: Size, own: List<Text> }

pub data Lesson {
  requirements: List<List<Size>>,
  teaches: List<(Text, List<Text>)>,
  template: Size,
  demand: List<Text>,
}

pub data Sample {
  words: List<List<Reading>> = [],
  templates: List<Template> = [],
  lessons: List<Lesson> = [],
  text: Text = "feature a: a0 a1 a2\nfeature b: b0 b1\nclass noun\n  has a\n  inflects b\nclass modifier\n  inflects a b\n",
}

// The model lists every combination of fillers, so a template may only have this many.
const max_combinations = 600

pub fn Sample.new(seed: u64) -> Sample {
  var rng = random.new(seed), sample = Sample {}
  for _ in 0..5 { sample.add_word(edit rng) }
  for _ in 0..=rng.below(3) { sample.add_template(edit rng) }
  count = 1 + rng.below(4)
  for _ in 0..count { sample.add_lesson(edit rng, count) }
  sample
}

fn some_values(edit rng: Rng, feature: Str) -> List<Text> {
  var values = values_of(feature)
  rng.shuffle(edit values)
  values.truncate(1 + rng.below(values.size))
  values.sorted()
}

fn Sample.add_word(edit self, edit rng: Rng) {
  word = "w{@words.size}"
  is_noun = rng.below(2) == 0
  a_values = if not is_noun and rng.below(2) == 0 {
    values_of("a")
  } else {
    some_values(edit rng, "a")
  }

  b_values = if rng.below(2) == 0 { values_of("b") } else { some_values(edit rng, "b") }
  @text += "word {word}: {if is_noun { "noun" } else { "modifier" }} {(a_values + b_values).join(" ")}\n"

  var readings = List<Reading>(), spellings = Map<Text, Text?>()
  for a in a_values {
    for b in b_values {
      form = if is_noun { copy b } else { "{a} {b}" }
      if not spellings.has(form) {
        spellings[form] = if rng.below(8) == 0 { none } else { "{word}{form.replace(" ", "")}" }
        if spellings[form] is some(spelling) { @text += "  form {form}: {spelling}\n" }
      }

      readings.push(Reading { word, values: [a, b], form, spelling: spellings[form] })
    }
  }

  @words.push(readings)
}

fn Sample.combinations(self, fillers: [Filler]) -> Int {
  fillers.sum(filler => match filler {
    :word(word) => Int(@words[word].size)
    :template(template) => {
      var product = 1
      for slot in @templates[template].slots { product *= @combinations(slot.fillers) }
      product
    }
  })
}

fn Sample.random_fillers(self, edit rng: Rng) -> List<Filler> {
  var fillers = List<Filler>()
  for _ in 0..=rng.below(2) {
    is_nested = not @templates.is_empty() and rng.below(2) == 0
    fillers.push_unique(
      if is_nested { :template(rng.below(@templates.size)) } else { :word(rng.below(@words.size)) }
    )
  }

  fillers
}

fn Sample.add_template(edit self, edit rng: Rng) {
  var slots = List<Slot>(), combinations = 1
  for _ in 0..=rng.below(5) {
    var slot = Slot { fillers: @random_fillers(edit rng), leaders: Map(), only: [] }
    if combinations * @combinations(slot.fillers) > max_combinations { continue }
    combinations *= @combinations(slot.fillers)
    for feature in feature_names {
      if not slots.is_empty() and rng.below(3) > 0 { slot.leaders[feature] = rng.below(slots.size) }
    }

    slots.push(slot)
  }

  if slots.is_empty() { return }

  // With one restriction for each feature, they can't contradict each other.
  var own = List<Text>()
  for feature in feature_names {
    at = rng.below(slots.size)
    if rng.below(4) == 0 { slots[at].only += some_values(edit rng, feature) }
    if rng.below(8) == 0 { own.push(some_values(edit rng, feature)[0]) }
  }

  var shown: List<Size> = List.filled_by(slots.size, at => at)
  rng.shuffle(edit shown)
  template = Template { head: rng.below(slots.size), slots, shown, own }
  @text += "template t{@templates.size}: {template.text()}"
  @templates.push(template)
}

fn Template.text(self) -> Text {
  var text = @shown
    .map(at => {
      names = @slots[at].fillers.map(filler => match filler {
        :word(n) => "w{n}"
        :template(n) => "t{n}"
      })

      "\{s{at}: {names.join(" ")}}"
    })
    .join(" ")
  text += "\n  head s{@head}\n"
  if not @own.is_empty() { text += "  is {@own.join(" ")}\n" }
  for at, slot in @slots {
    if not slot.only.is_empty() { text += "  only s{at}: {slot.only.join(" ")}\n" }
    for feature, leader in slot.leaders { text += "  agree s{at} with s{leader}: {feature}\n" }
  }

  text
}

fn Sample.add_lesson(edit self, edit rng: Rng, lesson_count: Size) {
  @text += "lesson l{@lessons.size}\n"
  var lesson = Lesson {
    requirements: [],
    teaches: [],
    template: rng.below(@templates.size),
    demand: [],
  }

  for _ in 0..rng.below(@lessons.size + 1) {
    options: List<Size> = List.filled_by(1 + rng.below(3), _ => rng.below(lesson_count))
    @text += "  requires {options.map(option => "l{option}").join(" or ")}\n"
    lesson.requirements.push(options)
  }

  for word in 0..@words.size {
    if rng.below(3) == 0 { continue }
    values = some_values(edit rng, "b")
    @text += "  teaches w{word}: {values.join(" ")}\n"
    lesson.teaches.push(("w{word}", values))
  }

  // A demand that contradicts the template would be refused.
  template = @templates[lesson.template]
  if template.own.is_empty()
      and template.slots.all(slot => slot.only.is_empty())
      and rng.below(2) == 0 {
    lesson.demand = some_values(edit rng, feature_names[rng.below(2)])
  }

  narrowing = if lesson.demand.is_empty() { "" } else { ": {lesson.demand.join(" ")}" }
  @text += "  exercise t{lesson.template}{narrowing}\n"
  @lessons.push(lesson)
}
