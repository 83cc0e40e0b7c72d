// Small random courses for the model's tests. They have their own types, and only reach the program
// as text. A value is its name, whose first letter is its feature, such as a0, a1 and a2 for a.
import random { Rng }

// A class treats all the features of one kind alike.
type Kind = gender | number

data Feature { kind: Kind, values: List<Text> }

// The model lists every form, so the more features there are, the fewer values each has.
fn random_features(edit rng: Rng, count: Size) -> Map<Text, Feature> {
  var sizes: List<Int> = if count == 2 or rng.below(2) == 0 { [3, 2] } else { [2, 2, 2] }
  sizes.grow_to(count, 1)
  if count > 2 { rng.shuffle(edit sizes) }

  var features = Map<Text, Feature>()
  for at, size in sizes {
    name = "abcdefgh"[at..at + 1]
    kind = Kind.all[if at < 2 { at } else { rng.below(2) }]
    features[name] = Feature { kind, values: List.filled_by(size, index => "{name}{index}") }
  }

  features
}

// Each column lists kinds of feature. The class's `is` lines narrow those that are `fixed`.
table Class | has: Str        | inflects: Str   | agrees: Str     | fixed: Str {
  noun      | "gender"        | "number"        | ""              | ""
  modifier  | ""              | "gender number" | ""              | ""
  article   | ""              | "gender number" | "gender number" | ""
  verb      | ""              | "number"        | "number"        | ""
  name      | ""              | "number"        | ""              | "gender"
  pronoun   | "gender number" | ""              | "gender"        | ""
  particle  | ""              | ""              | ""              | ""
}

// Most words have every feature, so that most slots can be linked.
const class_odds: List<Class> = Class.all + [:noun, :noun, :article, :article, :modifier]

// Spreads what could go on one line over any number of lines, in the same order.
fn spread(edit rng: Rng, items: [Text]) -> List<Text> {
  var lines = List<Text>()
  for item in items {
    if lines.is_empty() or rng.below(2) == 0 {
      lines.push(item)
    } else {
      lines[lines.size - 1] += " {item}"
    }
  }

  lines
}

// Two values of one feature only mean "either" on the same line, so they stay together.
fn spread_by_feature(edit rng: Rng, names: [Text]) -> List<Text> {
  spread(edit rng, names.group_by(name => copy name[..1]).values().map(group => group.join(" ")))
}

// `form` is the values that the word inflects for, and the spelling is none if it's missing.
pub data Reading { word: Text, values: List<Text>, form: Text, spelling: Text?, agrees: List<Text> }

pub type Filler = word(Size) | template(Size)

pub data Slot {
  sources: Text,  // the names that it draws from
  fillers: List<Filler>,
  leaders: Map<Text, Size> = Map(),  // by feature, and always an earlier slot
  only: List<Text> = [],
  is_alone: Bool = false,
}

// `shown` is the order of the slots in the text.
pub data Template {
  slots: List<Slot> = [],
  shown: List<Size> = [],
  texts: List<Text> = [],  // before each slot in the text, and after the last
  heads: List<Size> = [],
  own: List<Text> = [],
  safe: List<Text>,  // a value of each feature that every line allows, so that no two contradict
}

pub data Exercise { template: Size, demand: List<Text> }

pub data Lesson {
  requirements: List<List<Size>>,
  teaches: List<(Text, List<Text>)>,
  exercises: List<Exercise>,
  changes: List<Text> = [],
}

pub data Sound { beginnings: List<Text>, except: List<Text> }

// A word, and the values that pick its forms.
pub data Pick { word: Text, values: List<Text> }

// A `spell` line, or a `merge` line if it has a second word.
pub data ChangeLine { change: Text, first: Pick, second: Pick?, sound: Size?, spelling: Text }

pub data RandomCourse {
  is_careful: Bool,  // Its author seldom slips, so it may well pass.
  features: Map<Text, Feature>,
  words: List<List<Reading>> = [],
  lists: List<List<Filler>> = [],
  templates: List<Template> = [],
  sounds: List<Sound> = [],
  change_lines: List<ChangeLine> = [],
  lessons: List<Lesson> = [],
  text: Text = "",
}

pub fn RandomCourse.feature_names(self) -> List<Text> { @features.keys() }

pub fn about(values: [Text], feature: Str) -> List<Text> {
  values.filter(it => it.starts_with(feature))
}

pub fn Template.origin(self, slot: Size, feature: Str) -> Size {
  @origin(@slots[slot].leaders.get(feature) else return slot, feature)
}

// Returns the head that gives the template this feature.
pub fn RandomCourse.head(self, template: Template, feature: Str) -> Size? {
  if not about(template.own, feature).is_empty() { return none }
  template.heads.first_where(head => @all_have(template.slots[head].fillers, feature))
}

pub fn RandomCourse.all_have(self, fillers: [Filler], feature: Str) -> Bool {
  fillers.all(filler => match filler {
    :word(word) => not about(@words[word][0].values, feature).is_empty()
    :template(at) => not about(@templates[at].own, feature).is_empty()
      or @head(@templates[at], feature) is not none
  })
}

// Says whether the slot has to agree in the feature, and its own template doesn't see to that.
pub fn RandomCourse.is_loose(self, slot: Slot, feature: Str) -> Bool {
  not slot.is_alone
    and not slot.leaders.has(feature)
    and slot.fillers.any(filler => @agrees_in(filler, feature))
}

pub fn RandomCourse.agrees_in(self, filler: Filler, feature: Str) -> Bool {
  template = match filler {
    :word(word) => return @words[word][0].agrees.has(feature)
    :template(at) => @templates[at]
  }

  head = @head(template, feature) else return false
  @is_loose(template.slots[template.origin(head, feature)], feature)
}

// The model lists every combination of fillers, so a template may only have this many.
const max_combinations = 600

pub fn RandomCourse.new(seed: u64, feature_count: Size = 2) -> RandomCourse {
  var rng = random.new(seed)
  features = random_features(edit rng, feature_count)
  var course = RandomCourse.with_words(edit rng, features)
  for _ in 0..=rng.below(3) {
    for _ in 0..rng.below(3) { course.add_list(edit rng) }
    course.add_template(edit rng)
  }

  if rng.below(4) > 0 { course.add_changes(edit rng) }

  count = 1 + rng.below(4)
  for _ in 0..count { course.add_lesson(edit rng, count) }
  course
}

const feature_counts: List<Size> = [2, 2, 2, 2, 2, 2, 2, 2, 3, 4, 5, 8]

// Some mixes of lines are rare, so each seed gives several courses.
pub fn each_course(seed: u64) -> RandomCourse {
  at = each(0..feature_counts.size)
  RandomCourse(seed +% u64(at), feature_counts[at])
}

// Returns a course with few forms, which leaves room for many nested templates. It has no lessons.
pub fn RandomCourse.deeply_nested(seed: u64) -> RandomCourse {
  var rng = random.new(seed)
  var course = RandomCourse.with_few_forms(edit rng)
  course.add_changes(edit rng)
  course
}

// Like `deeply_nested`, with no changes, and with spellings that repeat and run into one another.
pub fn RandomCourse.spelled_alike(seed: u64) -> RandomCourse {
  var rng = random.new(seed)
  var course = RandomCourse.with_few_forms(edit rng)
  for edit readings in course.words {
    for written in Set.of(readings.filter_map(it => it.spelling)) {
      spelling = ["w", "w", "ww", "w w", "w w w", "x"][rng.below(6)]
      course.text = course.text.replace(": {written}\n", ": {spelling}\n")
      for edit it in readings {
        if it.spelling == written { it.spelling = spelling }
      }
    }
  }

  course
}

fn RandomCourse.with_few_forms(edit rng: Rng) -> RandomCourse {
  var course = RandomCourse.with_words(edit rng, Map.of_pairs([
    ("a", Feature { kind: :gender, values: ["a0"] }),
    ("b", Feature { kind: :number, values: ["b0", "b1"] }),
  ]))

  for _ in 0..8 { course.add_template(edit rng) }
  course
}

fn RandomCourse.with_words(edit rng: Rng, features: Map<Text, Feature>) -> RandomCourse {
  var course = RandomCourse { is_careful: rng.below(2) == 0, features }
  for name, feature in features {
    course.text += "feature {name}: {feature.values.join(" ")}\n"
  }

  for class in Class.all { course.add_class(edit rng, class) }
  for _ in 0..5 { course.add_word(edit rng) }
  course
}

// Decides whether the author slips, which a careless one does one time in `odds`.
fn RandomCourse.slips(self, edit rng: Rng, odds: Int) -> Bool {
  rng.below(if @is_careful { odds * 20 } else { odds }) == 0
}

fn RandomCourse.some_values(self, edit rng: Rng, feature: Str) -> List<Text> {
  var values = copy @features[feature].values
  rng.shuffle(edit values)
  values.truncate(1 + rng.below(values.size))
  values.sorted()
}

// Returns some of the feature's values, always with the one that's in `safe`.
fn RandomCourse.safe_values(self, edit rng: Rng, feature: Str, safe: [Text]) -> List<Text> {
  chosen = @some_values(edit rng, feature)
  @features[feature].values.filter(value => safe.has(value) or chosen[1..].has(value))
}

// Returns the features that a column of `Class` stands for.
fn RandomCourse.features_in(self, column: Str) -> List<Text> {
  @feature_names().filter(feature => column.contains(@features[feature].kind.name))
}

fn RandomCourse.fixed_values(self, class: Class) -> List<Text> {
  @features_in(class.fixed).flat_map(feature => copy @features[feature].values.first_items(2))
}

fn RandomCourse.add_class(edit self, edit rng: Rng, class: Class) {
  var lines = List<Text>()
  for (keyword, names) in [
    ("has", @features_in(class.has)),
    ("inflects", @features_in(class.inflects)),
    ("agrees", @features_in(class.agrees)),
    ("is", @fixed_values(class)),
  ] {
    lines += spread_by_feature(edit rng, names).map(line => "  {keyword} {line}\n")
  }

  rng.shuffle(edit lines)
  @text += "class {class.name}\n{lines.join("")}"
}

fn RandomCourse.add_word(edit self, edit rng: Rng) {
  word = "w{@words.size}"
  class = class_odds[rng.below(class_odds.size)]
  inflects = @features_in(class.inflects)
  agrees = @features_in(class.agrees)
  var stated = List<Text>(), rows: List<List<Text>> = [[]]
  for feature in @feature_names() {
    var values = about(@fixed_values(class), feature)
    if not values.is_empty() {
      if values.size > 1 and rng.below(2) == 0 {
        stated.extend(@features[feature].values[1..])
        values = [values[1]]
      }
    } else if inflects.has(feature) and not @slips(edit rng, 2) {
      values = @features[feature].values
    } else if inflects.has(feature) or @features_in(class.has).has(feature) {
      values = @some_values(edit rng, feature)
      stated += values
    } else {
      continue
    }

    rows = rows.flat_map(row => values.map(value => row + [value]))
  }

  @text += "word {word}: {class.name} {stated.join(" ")}\n"
  var readings = List<Reading>(), spellings = Map<Text, Text?>()
  for values in rows {
    form = values.filter(value => inflects.has(value[..1])).join(" ")
    if not spellings.has(form) {
      spellings[form] = if @slips(edit rng, 8) { none } else { "{word}_{form.replace(" ", "")}" }
      if spellings[form] is some(spelling) { @text += "  form {form}: {spelling}\n" }
    }

    readings.push(Reading { word, values, form, spelling: spellings[form], agrees })
  }

  @words.push(readings)
}

fn RandomCourse.combinations(self, fillers: [Filler]) -> Int {
  if fillers.is_empty() { return 1 }  // The slot is left blank.
  fillers.sum(filler => match filler {
    :word(word) => Int(@words[word].size)
    :template(template) => {
      var product = 1
      for slot in @templates[template].slots { product *= @combinations(slot.fillers) }
      product
    }
  })
}

// Returns the names of some words, templates and lists, and all that they stand for.
fn RandomCourse.draw(self, edit rng: Rng, count: Int) -> (List<Text>, List<Filler>) {
  var names = List<Text>(), fillers = Set<Filler>()
  for _ in 0..count {
    if not @lists.is_empty() and rng.below(4) == 0 {
      list = rng.below(@lists.size)
      names.push("g{list}")
      fillers.extend(@lists[list])
    } else if not @templates.is_empty() and rng.below(2) == 0 {
      template = rng.below(@templates.size)
      names.push("t{template}")
      fillers.add(:template(template))
    } else {
      word = rng.below(@words.size)
      names.push("w{word}")
      fillers.add(:word(word))
    }
  }

  (names, fillers.into_list())
}

fn RandomCourse.add_list(edit self, edit rng: Rng) {
  count = [0, 1, 1, 2, 2, 2, 3, 3][rng.below(8)]
  (names, fillers) = @draw(edit rng, count)
  @text += "list g{@lists.size}: {spread(edit rng, names).join("\n  ")}\n"
  @lists.push(fillers)
}

// Returns each word, template and list by its name, with what it stands for.
fn RandomCourse.sources(self) -> List<(Text, List<Filler>)> {
  var sources = List<(Text, List<Filler>)>()
  for at in 0..@words.size { sources.push(("w{at}", [:word(at)])) }
  for at in 0..@templates.size { sources.push(("t{at}", [:template(at)])) }
  for at, list in @lists { sources.push(("g{at}", list)) }
  sources
}

fn RandomCourse.add_template(edit self, edit rng: Rng) {
  var template = Template { safe: @feature_names().map(it => @some_values(edit rng, it)[0]) }
  var combinations = 1
  for _ in 0..=rng.below(5) {
    count = 1 + rng.below(2)
    (names, fillers) = @draw(edit rng, count)
    if combinations * @combinations(fillers) > max_combinations { continue }
    combinations *= @combinations(fillers)
    var slot = Slot { sources: names.join(" "), fillers, is_alone: rng.below(6) == 0 }
    @constrain(edit rng, template, edit slot)
    template.slots.push(slot)
  }

  if template.slots.is_empty() { return }
  template.own = template.safe.filter(_ => rng.below(8) == 0)
  template.shown = List.filled_by(template.slots.size, at => at)
  rng.shuffle(edit template.shown)
  head_count = [0, 1, 1, 1, 2, 2, 2, 3][rng.below(8)]
  template.heads = copy template.shown.first_items(head_count)
  rng.shuffle(edit template.shown)

  for at in 0..template.slots.size {
    is_loose = @feature_names().any(feature => @is_loose(template.slots[at], feature))
    if is_loose and not template.heads.has(at) and not @slips(edit rng, 1) {
      template.slots[at].is_alone = true
    }
  }

  template.texts = random_texts(edit rng, template.slots.size)
  details = @details(edit rng, template)
  @text += "template t{@templates.size}: {template.wording()}\n"
  for line in details { @text += "  {line}\n" }
  @templates.push(template)
}

// Narrows the template's next slot, and links it to earlier ones.
fn RandomCourse.constrain(self, edit rng: Rng, template: Template, edit slot: Slot) {
  var leader = rng.below(max(template.slots.size, 1))
  for feature in @feature_names() {
    if not @all_have(slot.fillers, feature) { continue }
    if rng.below(8) == 0 { slot.only += @safe_values(edit rng, feature, template.safe) }
    if template.slots.is_empty() or rng.below(3) == 0 { continue }
    if rng.below(2) == 0 { leader = rng.below(template.slots.size) }
    if @all_have(template.slots[leader].fillers, feature) { slot.leaders[feature] = leader }
  }
}

// Most slots are neighbors.
fn random_texts(edit rng: Rng, slots: Size) -> List<Text> {
  List.filled_by(slots + 1, at => {
    if at == 0 {
      return if rng.below(8) == 0 { "( " } else { "" }
    }

    if at == slots { return ["", "", "", "", "", "", ".", " !"][rng.below(8)] }
    [" ", " ", " ", " ", " ", "", " \t", ", ", " - ", "\u{a0}"][rng.below(10)]
  })
}

fn Template.wording(self) -> Text {
  var text = @texts[0]
  for position, at in @shown {
    text += "\{s{at}: {@slots[at].sources}}{@texts[position + 1]}"
  }

  text
}

// Returns the lines below a template, in any order. Slots may share a line, or each have their own.
fn RandomCourse.details(self, edit rng: Rng, template: Template) -> List<Text> {
  var lines = Map<(Text, Text), List<Text>>()
  for at, slot in template.slots {
    if slot.is_alone { lines.get_or_insert(("alone", ""), []).push("s{at}") }
    for values in spread_by_feature(edit rng, slot.only) {
      lines.get_or_insert(("only", ": {values}"), []).push("s{at}")
    }

    by_class = @feature_names().filter(feature => slot.fillers.any(it => @agrees_in(it, feature)))
    for leader in Set.of(slot.leaders.values()) {
      features = @feature_names().filter(feature => slot.leaders.get(feature) == leader)
      endings: List<Text> = if features == by_class and rng.below(4) > 0 {
        [""]
      } else {
        spread(edit rng, features).map(named => ": {named}")
      }

      for ending in endings {
        lines.get_or_insert(("agree", " with s{leader}{ending}"), []).push("s{at}")
      }
    }
  }

  var details = spread_by_feature(edit rng, template.own).map(values => "is {values}")
  for (keyword, ending), slots in lines {
    details += spread(edit rng, slots).map(names => "{keyword} {names}{ending}")
  }

  // The first head with a feature gives it, so the `head` lines keep their order.
  rng.shuffle(edit details)
  var next = 0
  for names in spread(edit rng, template.heads.map(at => "s{at}")) {
    at = rng.between(next, details.size)
    details.insert(at, "head {names}")
    next = at + 1
  }

  details
}

// Returns what follows the names on a line, such as ": a0 b1".
fn narrowing(values: [Text]) -> Text {
  if values.is_empty() { "" } else { ": {values.join(" ")}" }
}

fn RandomCourse.add_lesson(edit self, edit rng: Rng, lesson_count: Size) {
  @text += "lesson l{@lessons.size}\n"
  var lesson = Lesson { requirements: [], teaches: [], exercises: [] }
  for _ in 0..rng.below(@lessons.size + 1) {
    known = if @slips(edit rng, 1) { lesson_count } else { @lessons.size }
    options: List<Size> = List.filled_by(1 + rng.below(3), _ => rng.below(known))
    @text += "  requires {options.map(option => "l{option}").join(" or ")}\n"
    lesson.requirements.push(options)
  }

  for (name, fillers) in @sources() {
    words = fillers.filter_map(filler => if filler is :word(at) { at } else { none })
    if words.size < fillers.size or @slips(edit rng, 3) { continue }
    var values = List<Text>()
    for feature in @feature_names() {
      if words.all(word => @words[word][0].form.contains(feature)) and @slips(edit rng, 2) {
        values += @some_values(edit rng, feature)
      }
    }

    @text += "  teaches {name}{narrowing(values)}\n"
    for word in words { lesson.teaches.push(("w{word}", values)) }
  }

  for change in Set.of(@change_lines.map(line => line.change)) {
    if @slips(edit rng, 2) { continue }
    @text += "  teaches {change}\n"
    lesson.changes.push(change)
  }

  for _ in 0..=rng.below(2) { lesson.exercises += @add_exercise_line(edit rng) }
  @lessons.push(lesson)
}

fn RandomCourse.add_exercise_line(edit self, edit rng: Rng) -> List<Exercise> {
  choices = @sources().filter(((_, fillers)) => fillers.all(filler => filler is :template(_)))
  (name, fillers) = choices[rng.below(choices.size)]
  templates = fillers.filter_map(filler => if filler is :template(at) { at } else { none })
  var demand = List<Text>()
  for feature in @feature_names() {
    if @all_have(fillers, feature) and rng.below(3) == 0 {
      demand += @safe_values(edit rng, feature, templates.flat_map(at => @templates[at].safe))
    }
  }

  @text += "  exercise {name}{narrowing(demand)}\n"
  templates.map(template => Exercise { template, demand })
}

fn RandomCourse.add_changes(edit self, edit rng: Rng) {
  for _ in 0..=rng.below(3) { @add_sound(edit rng) }

  var count = 0
  for _ in 0..rng.below(25) {
    is_new = count == 0 or rng.below(4) > 0
    line = @random_line(edit rng, "c{if is_new { count } else { count - 1 }}")
    if @refuses(line) { continue }
    if is_new {
      @text += "change {line.change}\n"
      count += 1
    }

    @text += line.written()
    @change_lines.push(line)
  }
}

// A beginning covers all of a word's forms, or only some.
fn RandomCourse.add_sound(edit self, edit rng: Rng) {
  beginnings = List.filled_by(1 + rng.below(4), _ => {
    "{["w", "W"][rng.below(2)]}{rng.below(@words.size)}{["", "", "_a0", "_b1"][rng.below(4)]}"
  })

  except: List<Text> = if rng.below(3) == 0 { ["w{rng.below(@words.size)}"] } else { [] }
  @text += "sound z{@sounds.size}: {beginnings.join(" ")}\n"
  for word in except { @text += "  except {word}\n" }
  @sounds.push(Sound { beginnings, except })
}

fn RandomCourse.random_pick(self, edit rng: Rng) -> Pick {
  reading = @words[rng.below(@words.size)][0]
  values = @feature_names().flat_map(feature => {
    if not reading.form.contains(feature) or rng.below(4) > 0 { return List<Text>() }
    @some_values(edit rng, feature)
  })

  Pick { word: reading.word, values }
}

// A new spelling has a "w" for each word that it stands for, as a form's has one.
pub fn RandomCourse.random_line(self, edit rng: Rng, change: Str) -> ChangeLine {
  is_merge = rng.below(3) > 0
  ChangeLine {
    change,
    first: @random_pick(edit rng),
    second: if is_merge { @random_pick(edit rng) } else { none },
    sound: if is_merge and rng.below(2) == 0 { none } else { rng.below(@sounds.size) },
    spelling: "{if is_merge { "ww" } else { "w" }}x{@change_lines.size}{["", "", "'", "’"][rng.below(4)]}",
  }
}

fn Pick.written(self) -> Text { "{@word} {@values.join(" ")}" }

pub fn ChangeLine.written(self) -> Text {
  words = match @second {
    some(second) => "merge {@first.written()} with {second.written()}"
    none => "spell {@first.written()}"
  }

  "  {words}{@sound.map(at => " before z{at}") else ""}: {@spelling}\n"
}

pub fn allows(pattern: [Text], values: [Text]) -> Bool {
  values.all(value => pattern.has(value) or about(pattern, value[..1]).is_empty())
}

pub fn Pick.covers(self, reading: Reading) -> Bool {
  @word == reading.word and allows(@values, reading.values)
}

pub fn RandomCourse.has_sound(self, reading: Reading, sound: Size) -> Bool {
  spelling = reading.spelling else return false
  @sounds[sound].beginnings.any(it => spelling.starts_with(it.lower_ascii()))
    and not @sounds[sound].except.has(reading.word)
}

// Says whether README.md refuses this line beside those that the course has.
pub fn RandomCourse.refuses(self, line: ChangeLine) -> Bool {
  merges = (@change_lines + [line]).filter(it => it.second is not none)
  if merges.any(a => merges.any(b => a.first.word == b.second?.word)) { return true }

  readings = @words.flat_map(it => it)
  @change_lines.any(other => {
    if (other.second is none) != (line.second is none) { return false }
    if (other.sound is none) != (line.sound is none) { return false }
    if not readings.any(it => line.first.covers(it) and other.first.covers(it)) { return false }
    if line.second is some(a) and other.second is some(b) {
      if not readings.any(it => a.covers(it) and b.covers(it)) { return false }
    }

    (some(ours), some(theirs)) = (line.sound, other.sound) else return true
    readings.any(it => @has_sound(it, ours) and @has_sound(it, theirs))
  })
}
