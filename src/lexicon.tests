import ./helpers { mistake_in, outline_of }

const grammar = """
  feature gender: m f
  feature number: sg pl
  feature person: 1st 3rd
  class noun
    has gender
    inflects number
    is 3rd
  class adjective
    inflects gender number
    agrees gender number
  """

// Lists the readings of the word in `text`, with their spellings.
fn readings(text: Str) -> Text {
  parsed = outline_of("{text}\n{grammar}")
  features = Features.read(parsed.all(:feature))
  word = Lexicon.read(features, parsed.all(:class), parsed.all(:word)).words[0]
  word.readings
    .map(it => "{features.describe(it.values)}={word.forms[it.form].spelling else "?"}")
    .join(", ")
}

fn refusal(text: Str) -> Text { mistake_in(() => readings(text)) }

test "a form line covers the features that it leaves out, and no other cell" {
  expect readings("word verde: adjective\n  form sg: verde\n  form m pl: verdes")
    == "m sg=verde, m pl=verdes, f sg=verde, f pl=?"
}

test "a word's name isn't taken for a spelling" {
  expect readings("word pez: noun m") == "m sg 3rd=?, m pl 3rd=?"
}

test "a word may have both genders, or only one number" {
  expect readings("word x: noun m f pl\n  form: xs") == "m pl 3rd=xs, f pl 3rd=xs"
}

test "a word that leaves something to guess is refused" {
  expect refusal("word casa: noun") == "1: `casa` has to state its gender"
  expect refusal("word x: adjective\n  form sg: a\n  form f: b")
    == "3: this form overlaps `a`, so one of them would be a guess"
  expect refusal("word x: noun m\n  form sg:") == "2: expected `form VALUE...: SPELLING`"
}

test "a word that contradicts its class or itself is refused" {
  expect refusal("word x:") == "1: expected `word NAME: CLASS VALUE...`"
  expect refusal("word x: verb") == "1: there's no class named `verb`"
  expect refusal("word x: adjective 3rd") == "1: class `adjective` has no person"
  expect refusal("word x: noun m 1st") == "1: every `noun` is 3rd"
  expect refusal("word x: noun m\n  form m: a") == "2: `x` doesn't inflect for gender"
  expect refusal("word x: noun m pl\n  form sg: a") == "2: `x` is never sg"
}

test "a class that contradicts itself is refused" {
  expect refusal("class c\n  has gender\n  inflects gender") == "1: `c` is given gender twice"
  expect refusal("class c\n  agrees gender") == "1: `c` has no gender"
  expect refusal("class c\n  has") == "2: expected `has FEATURE...`"
}
