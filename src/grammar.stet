// Everything that a course says about its language: its words, templates, sounds and changes.
import graph
import ./changes { ChangeId, Changes, Neighbor, Rewrite, nobody }
import ./features { Feature, Features }
import ./lexicon { Lexicon, WordForm, WordId }
import ./outline { Declaration, Kind, Line, Names, Outline }
import ./sounds { Sounds }
import ./templates { Template, is_below }
import ./wording { Wording }

pub type TemplateId = index of Grammar.templates

pub type Filler = word(WordId) | template(TemplateId)

// What a name stands for.
type Source = fillers(List<Filler>) | change(ChangeId)

pub type Grammar {
  pub readonly features: Features,
  pub readonly lexicon: Lexicon,
  pub readonly templates: List<Template> = [],  // each after those that it contains
  pub readonly sounds: Sounds = Sounds.none_declared(),
  pub readonly changes: Changes,
  sources: Names<Source>,
}
  claim every template in @templates { template.is_ordered() }

  // Each step inward goes down a level, so nothing is nested deeper than a `Level` allows.
  claim every template in @templates { template.is_above_its_fillers(@templates) }

pub fn Grammar.read(parsed: Outline) -> Grammar {
  features = Features.read(parsed.all(:feature))
  words = parsed.all(:word)
  lexicon = Lexicon.read(features, parsed.all(:class), words)
  changes = parsed.all(:change)
  var grammar = Grammar {
    features,
    lexicon,
    changes: Changes.new(changes.map(change => change.name)),
    sources: Names<Source>.new("word, list or template"),
  }

  for at, word in words {
    filler = Filler.word(WordId.at(grammar.lexicon.words, at))
    grammar.sources.declare(word.line, word.name, :fillers([filler]))
  }

  for at, change in changes {
    id = ChangeId.at(grammar.changes.names, at)
    grammar.sources.declare(change.line, change.name, :change(id))
  }

  for declaration in innermost_first(parsed.all(:list) + parsed.all(:template)) {
    fillers = if is_list(declaration) {
      grammar.read_list(declaration)
    } else {
      grammar.templates.push(Template.read(grammar, declaration))
      [Filler.template(TemplateId.at(grammar.templates, grammar.templates.size - 1))]
    }

    grammar.sources.declare(declaration.line, declaration.name, :fillers(fillers))
  }

  grammar.sounds = Sounds.read(grammar, parsed.all(:sound))
  for at, change in changes {
    id = ChangeId.at(grammar.changes.names, at)
    for line in change.details { grammar.changes.add(Rewrite.read(grammar, id, line)) }
  }

  grammar
}

// Returns a grammar with the same fillings, whose slots are filled from left to right where they
// can be.
pub fn Grammar.in_text_order(self) -> Grammar {
  Grammar { ..self, templates: @templates.map(template => template.in_text_order()) }
}

fn is_list(declaration: Declaration) -> Bool { declaration.line.keyword == Kind.list.name }

// Sorts lists and templates so that each comes after those that it draws from.
fn innermost_first(declarations: [Declaration]) -> List<Declaration> {
  var by_name = Names<Declaration>.new("list or template")
  for declaration in declarations {
    by_name.declare(declaration.line, declaration.name, declaration)
  }

  positions = Map.of(List.filled_by(declarations.size, at => at), at => (declarations[at].name, at))
  var inner = List<List<Int>>()
  for declaration in declarations {
    names = if is_list(declaration) {
      list_lines(declaration).flat_map(((_, members)) => members)
    } else {
      Wording.read(declaration.line).slots.flat_map(slot => slot.sources)
    }

    inner.push(names.filter_map(name => positions.get(name)))
  }

  order = graph.Graph.of_lists(inner).reverse_toposort() catch cycle {
    first = declarations[cycle.nodes[0]]
    names = cycle.nodes.map(at => declarations[at].name).join(" > ")
    fail first.line.mistake("`{first.name}` contains itself: {names} > {first.name}")
  }

  order.map(at => declarations[at])
}

// A list's members are on its first line, and on any lines below it.
fn list_lines(list: Declaration) -> List<(Line, List<Text>)> {
  var lines: List<(Line, List<Text>)> = [(list.line, list.line.names_after_colon())]
  for line in list.details {
    if line.rest is not none { fail line.expected("NAME...") }
    lines.push((line, [line.keyword] + line.names))
  }

  lines
}

fn Grammar.read_list(self, list: Declaration) -> List<Filler> {
  Set.of(list_lines(list).flat_map(((line, names)) => @fillers(line, names))).into_list()
}

// Returns the words and templates that these names stand for, with no repeats.
pub fn Grammar.fillers(self, line: Line, names: [Text]) -> List<Filler> {
  var fillers = Set<Filler>()
  for name in names {
    :fillers(found) = @sources.find(line, name)
      else fail line.mistake("`{name}` is a change, and not a word, list or template")
    fillers.extend(found)
  }

  fillers.into_list()
}

// Returns none if the name stands for a word, a list or a template.
pub fn Grammar.change_named(self, line: Line, name: Str) -> ChangeId? {
  if @sources.find(line, name) is :change(id) { id } else { none }
}

// Refuses a list, even if it has just one word.
pub fn Grammar.find_word(self, line: Line, name: Str) -> WordId {
  if @sources.find(line, name) is :fillers([:word(id)]) and @lexicon.words[id].name == name {
    return id
  }

  fail line.mistake("`{name}` isn't a word")
}

// A missing form is nobody's neighbor.
pub fn Grammar.neighbor(self, id: WordId, reading: Size) -> Neighbor {
  claim (result.form is none) == (@lexicon.words[id].form_of(reading).spelling is none)

  word = @lexicon.words[id]
  if word.form_of(reading).spelling is none { return nobody }
  form = WordForm { word: id, form: word.readings[reading].form }
  Neighbor { form, onset: @sounds.onset(form) }
}

pub fn Grammar.name_of(self, filler: Filler) -> Str {
  match filler {
    :word(word) => @lexicon.words[word].name
    :template(template) => @templates[template].name
  }
}

// Returns 0 if none of the fillers is a template.
pub fn Grammar.highest_level(self, fillers: [Filler]) -> Int {
  claim every filler in fillers { is_below(@templates, filler, result + 1) }

  var highest = 0
  for filler in fillers {
    if filler is :template(id) { highest = max(highest, @templates[id].level) }
  }

  highest
}

fn Grammar.features_of(self, filler: Filler) -> List<Feature> {
  match filler {
    :word(word) => @lexicon.words[word].features
    :template(template) => @templates[template].features()
  }
}

// Returns the features in which a filler has to follow another slot.
pub fn Grammar.agrees_in(self, filler: Filler) -> [Feature] {
  match filler {
    :word(word) => @lexicon.words[word].agrees
    :template(template) => @templates[template].agrees
  }
}

pub spec fn Grammar.must_agree(self, filler: Filler, feature: Feature) -> Bool {
  match filler {
    :word(id) => @lexicon.words.get(Int(id)) is some(word) and word.agrees.has(feature)
    :template(id) => @templates.get(Int(id)) is some(template) and template.agrees.has(feature)
  }
}

pub spec fn Grammar.gives(self, filler: Filler, feature: Feature) -> Bool {
  match filler {
    :word(id) => @lexicon.words.get(Int(id)) is some(word) and word.features.has(feature)
    :template(id) => @templates.get(Int(id)) is some(template) and template.gives(feature)
  }
}

pub fn Grammar.shared_features(self, fillers: [Filler]) -> List<Feature> {
  @features.all().filter(feature => fillers.all(filler => @features_of(filler).has(feature)))
}

pub fn Grammar.any_has(self, fillers: [Filler], feature: Feature) -> Bool {
  claim result == any filler in fillers { @gives(filler, feature) }

  fillers.any(filler => @features_of(filler).has(feature))
}

// A constraint says nothing about a filler that lacks its feature, so such a filler is refused.
pub fn Grammar.check_all_have(self, line: Line, fillers: [Filler], wanted: [Feature]) {
  for filler in fillers {
    @features.check_available(line, wanted, @features_of(filler), "`{@name_of(filler)}`")
  }
}
