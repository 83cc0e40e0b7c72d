// Grammatical features, such as gender, and patterns that narrow down their values.
import ./outline { Declaration, Line, Names, split_names }

pub type Feature = index of Features.declared

pub data Value { feature: Feature, index: Size }

pub Value is Ordered

// A pattern lists the values that are allowed for some features, and leaves the other features
// free. So `sg m f` allows any gender in the singular, and an empty one allows everything.
pub data Pattern { values: List<Value> = [] }

pub fn Pattern.mentions(self, feature: Feature) -> Bool {
  @values.any(value => value.feature == feature)
}

pub fn Pattern.features(self) -> List<Feature> {
  Set.of(@values.map(value => value.feature)).into_list()
}

pub fn Pattern.allows(self, value: Value) -> Bool {
  claim result == (@values.has(value) or every other in @values { other.feature != value.feature })

  @values.has(value) or not @mentions(value.feature)
}

pub fn Pattern.allows_all(self, values: [Value]) -> Bool { values.all(value => @allows(value)) }

// Returns the pattern that allows just what both do, or none if that leaves a feature with no
// value.
pub fn Pattern.intersect(self, other: Pattern) -> Pattern? {
  claim if result is some(both) {
    every value: Value {
      both.allows(value) == (@allows(value) and other.allows(value))
    }
  }

  claim (result is none) == any clash in @values {
    every value in @values {
      if value.feature == clash.feature { not other.allows(value) }
    }
  }

  kept = @values.filter(value => other.allows(value))
  if @values.any(value => not kept.any(left => left.feature == value.feature)) { return none }
  Pattern { values: kept + other.values.filter(value => not @mentions(value.feature)) }
}

// Returns the part of the pattern that's about these features.
pub fn Pattern.about(self, features: [Feature]) -> Pattern {
  Pattern { values: values_for(@values, features) }
}

pub fn values_for(values: [Value], features: [Feature]) -> List<Value> {
  values.filter(value => features.has(value.feature))
}

data Declared { name: Text, values: List<Text> }

pub type Features {
  declared: List<Declared>,
  by_name: Names<Feature>,
  values_by_name: Names<Value>,
}

pub fn Features.read(declarations: [Declaration]) -> Features {
  var features = Features {
    declared: declarations.map(it => Declared {
      name: it.name,
      values: it.line.names_after_colon(),
    }),
    by_name: Names<Feature>.new("feature"),
    values_by_name: Names<Value>.new("value"),
  }

  for at, declaration in declarations {
    line = declaration.line
    if declaration.details.first() is some(detail) {
      fail detail.mistake("a feature's values all go on its first line")
    }

    feature = Feature.at(features.declared, at)
    features.by_name.declare(line, declaration.name, feature)
    names = line.names_after_colon()
    if names.is_empty() { fail line.mistake("a feature needs at least one value") }
    for index, name in names {
      features.values_by_name.declare(line, name, Value { feature, index })
    }
  }

  features
}

pub fn Features.all(self) -> List<Feature> {
  List.filled_by(@declared.size, at => Feature.at(@declared, at))
}

pub spec fn Features.are_among(self, names: [Text], features: [Feature]) -> Bool {
  every name in names {
    @by_name.meaning(name) is some(feature) and features.has(feature)
  }
}

pub fn Features.find_all(self, line: Line, names: [Text]) -> List<Feature> {
  claim if succeeds { @are_among(names, result) }

  Set.of(names.map(name => copy @by_name.find(line, name))).into_list()
}

pub fn Features.pattern(self, line: Line, names: [Text]) -> Pattern {
  var values = names.map(name => copy @values_by_name.find(line, name)).sorted()
  values.dedup()
  Pattern { values }
}

pub fn Features.name(self, feature: Feature) -> Str { @declared[feature].name }

// Returns a pattern as people read it, such as "m/f pl".
pub fn Features.describe(self, values: [Value]) -> Text {
  var groups = List<Text>()
  in_order = values.sorted()
  for group in in_order.chunks_by(value => value.feature) {
    groups.push(group.map(value => @declared[value.feature].values[value.index]).join("/"))
  }

  groups.join(" ")
}

// Returns every way to give each of these features one value that the pattern allows.
pub fn Features.combinations(self, features: [Feature], pattern: Pattern) -> List<List<Value>> {
  claim every values in result {
    every value in values { features.has(value.feature) }
  }

  var combinations: List<List<Value>> = [[]]
  for feature in features {
    all_values = List.filled_by(@declared[feature].values.size, index => Value { feature, index })
    allowed = all_values.filter(value => pattern.allows(value))
    combinations = combinations.flat_map(start => allowed.map(value => start + [value]))
  }

  combinations
}

// Refuses a line that names a feature that `owner` doesn't have.
pub fn Features.check_available(
  self,
  line: Line,
  wanted: [Feature],
  available: [Feature],
  owner: Str,
) {
  if wanted.first_where(feature => not available.has(feature)) is some(feature) {
    fail line.mistake("{owner} has no {@name(feature)}")
  }
}
