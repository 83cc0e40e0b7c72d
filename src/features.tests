import ./helpers { mistake_in, outline_of }

const declared = "feature gender: m f n\nfeature number: sg pl"

fn features_of(text: Str) -> Features { Features.read(outline_of(text).all(:feature)) }

fn some_line() -> Line { outline_of(declared).all(:feature)[0].line }

fn pattern(names: Str) -> Pattern {
  features_of(declared).pattern(some_line(), split_names(names))
}

fn intersection(a: Str, b: Str) -> Text? {
  features_of(declared).describe((try pattern(a).intersect(pattern(b))).values)
}

test "two patterns allow what both do" {
  expect intersection("m f", "pl f n") == "f pl"
  expect intersection("", "pl f m m") == "m/f pl"
  expect intersection("m sg", "m pl") is none
}

test "combinations have one allowed value of each feature" {
  features = features_of(declared)
  both = features.find_all(some_line(), ["gender", "number", "gender"])
  expect features.combinations(both, pattern("m n")).map(values => features.describe(values))
    == ["m sg", "m pl", "n sg", "n pl"]
  expect features.combinations([], pattern("m")) == [[]]
}

test "a value's name says which feature it's of" {
  expect mistake_in(() => features_of("feature gender: m n\nfeature case: n a"))
    == "2: `n` is already declared at c:1"
  expect mistake_in(() => features_of("feature gender:")) == "1: a feature needs at least one value"
  expect mistake_in(() => features_of("feature gender: m\n  f"))
    == "2: a feature's values all go on its first line"
  expect mistake_in(() => pattern("dual")) == "1: there's no value named `dual`"
}
