// The changes that words go through beside their neighbors, such as "le ami" to "l'ami".
import ./grammar { Grammar }
import ./lexicon { WordForm, WordId }
import ./outline { Line, Mistake, Place }
import ./sounds { Onset }

pub type ChangeId = index of Changes.names

// All that a change can tell about a word in a sentence.
pub data Neighbor { form: WordForm?, onset: Onset? }

// This stands for a gap, some punctuation or an end of the sentence. No line fits it.
pub const nobody = Neighbor { form: none, onset: none }

// Some of a word's forms, by their positions.
data Forms { word: WordId, positions: List<Size> }

// A `spell` or a `merge` line.
pub type Rewrite {
  pub readonly change: ChangeId,
  pub readonly spelling: Text,
  place: Place,
  first: Forms,
  second: Forms?,        // only in a merge
  before: List<Onset>?,  // the onsets that have its sound, if it names one
}

const spell_shape = "spell WORD VALUE... before SOUND: SPELLING"
const merge_shape = "merge WORD VALUE... with WORD VALUE... [before SOUND]: SPELLING"

// The grammar has to have its sounds already. `with` and `before` are found by where they stand,
// since English has words of those names.
pub fn Rewrite.read(grammar: Grammar, change: ChangeId, line: Line) -> Rewrite {
  shape = match line.keyword {
    "spell" => spell_shape
    "merge" => merge_shape
    else => fail line.unknown_keyword("spell or merge")
  }

  spelling = line.rest else ""
  if spelling.is_empty() { fail line.expected(shape) }

  var first = line.names[..], second: Forms? = none, sound: Text? = none
  if line.keyword == "spell" {
    (first, sound) = cut_sound(line.names)
    if sound is none { fail line.expected(shape) }
  } else {
    at = line.names.slice(1, line.names.size - 1)?.find("with") else fail line.expected(shape)
    (names, its_sound) = cut_sound(line.names[at + 2..])
    first = line.names[..at + 1]
    second = read_forms(grammar, line, names)
    sound = its_sound
  }

  Rewrite {
    change,
    spelling,
    place: line.place,
    first: read_forms(grammar, line, first),
    second,
    before: sound.map(name => grammar.sounds.onsets_with(line, name)),
  }
}

// Splits `WORD VALUE... before SOUND` into the word with its values, and the sound if there is one.
fn cut_sound(names: [Text]) -> ([Text], Text?) {
  if names.size < 3 or names[names.size - 2] != "before" { return (names, none) }
  (names[..names.size - 2], names[names.size - 1])
}

fn read_forms(grammar: Grammar, line: Line, names: [Text]) -> Forms {
  id = grammar.find_word(line, names[0])
  word = grammar.lexicon.words[id]
  pattern = grammar.features.pattern(line, names[1..])
  word.check_inflects(grammar.features, line, pattern)

  var positions = List<Size>()
  for at, form in word.forms {
    if pattern.allows_all(form.values) { positions.push(at) }
  }

  Forms { word: id, positions }
}

fn Forms.overlap(self, other: Forms) -> Bool {
  @word == other.word and @positions.any(at => other.positions.has(at))
}

// Says that the two lines are of one kind, and could both fit in one place.
fn Rewrite.clashes_with(self, other: Rewrite) -> Bool {
  shares_second = match (@second, other.second) {
    (some(ours), some(theirs)) => ours.overlap(theirs)
    (ours, theirs) => ours is none and theirs is none
  }

  shares_next = match (@before, other.before) {
    (some(ours), some(theirs)) => ours.any(onset => theirs.has(onset))
    (ours, theirs) => ours is none and theirs is none
  }

  @first.overlap(other.first) and shares_second and shares_next
}

pub type Changes {
  pub readonly names: List<Text>,
  by_words: Map<(WordId, WordId?), List<Rewrite>> = Map(),
  // The words that come first in a merge, and those that come second, each with such a line.
  firsts: Map<WordId, Place> = Map(),
  seconds: Map<WordId, Place> = Map(),
}
  claim every words, rewrites in @by_words {
    every rewrite in rewrites { words == (rewrite.first.word, rewrite.second?.word) }
  }

  // No word comes first in a merge and second in a merge.
  claim every words, _ in @by_words {
    if words.1 is some(second) { @firsts.has(words.0) and @seconds.has(second) }
  }
  claim every word, _ in @firsts { not @seconds.has(word) }

  claim every _, rewrites in @by_words {
    every at, rewrite in rewrites {
      every earlier in rewrites[..at] { not earlier.clashes_with(rewrite) }
    }
  }

// Says that some `spell` line fits the word.
spec fn Changes.can_spell(self, word: Neighbor, next: Neighbor) -> Bool {
  any _, rewrites in @by_words {
    any rewrite in rewrites { rewrite.fits(word, none, next) }
  }
}

// Says that some merge with a sound, or some plain one, fits the two words.
spec fn Changes.can_merge(
  self,
  first: Neighbor,
  second: Neighbor,
  next: Neighbor,
  has_sound: Bool,
) -> Bool {
  any _, rewrites in @by_words {
    any rewrite in rewrites {
      (rewrite.before is not none) == has_sound and rewrite.fits(first, second, next)
    }
  }
}

// Two lines of one kind never fit in the same place, so no spelling depends on their order.
pub proof fn one_line_fits(changes: Changes, first: Neighbor, second: Neighbor?, next: Neighbor) {
  claim every _, rewrites in changes.by_words {
    every _, others in changes.by_words {
      every rewrite in rewrites {
        every other in others {
          if rewrite.fits(first, second, next)
              and other.fits(first, second, next)
              and (rewrite.before is none) == (other.before is none) {
            rewrite == other
          }
        }
      }
    }
  }
}

// These changes have no lines yet.
pub fn Changes.new(take names: List<Text>) -> Changes { Changes { names } }

pub fn Changes.add(edit self, take rewrite: Rewrite) {
  first = rewrite.first.word
  second = rewrite.second?.word
  if second is some(word) {
    // Otherwise two merges could want the same word.
    both = if word == first { rewrite.place } else { @seconds.get(first) else @firsts.get(word) }
    if both is some(other) {
      fail rewrite.mistake("a word can't come both first and second in merges, here and at {other}")
    }

    @firsts[first] = rewrite.place
    @seconds[word] = rewrite.place
  }

  edit rewrites = @by_words.get_or_insert((first, second), [])
  if rewrites.first_where(other => other.clashes_with(rewrite)) is some(other) {
    fail rewrite.mistake(
      "this line overlaps the one at {other.place}, so one of them would be a guess"
    )
  }

  rewrites.push(rewrite)
}

fn Rewrite.mistake(self, message: Str) -> Mistake { Mistake { place: @place, message } }

fn Forms.has(self, word: Neighbor) -> Bool {
  word.form is some(it) and it.word == @word and @positions.has(it.form)
}

// A `spell` line fits only where there's no second word, and a merge only where there is one.
fn Rewrite.fits(self, first: Neighbor, second: Neighbor?, next: Neighbor) -> Bool {
  fits_second = match (@second, second) {
    (some(forms), some(word)) => forms.has(word)
    (forms, word) => forms is none and word is none
  }

  @first.has(first) and fits_second and match @before {
    some(onsets) => next.onset is some(onset) and onsets.has(onset)
    none => true
  }
}

// Returns the `spell` line that fits the word. It applies unless the word is merged.
pub fn Changes.spell_for(self, word: Neighbor, next: Neighbor) -> read Rewrite? {
  from self

  claim (result is not none) == @can_spell(word, next)
  claim if result is some(rewrite) { rewrite.fits(word, none, next) }

  rewrites = try @by_words.get(((try word.form).word, none))
  rewrites.first_where(rewrite => rewrite.fits(word, none, next))
}

// Returns the merge that applies to the first two of these three.
pub fn Changes.merge_for(self, first: Neighbor, second: Neighbor, next: Neighbor) -> read Rewrite? {
  from self

  // A merge with a sound applies wherever it fits. Otherwise a plain one does, unless a `spell`
  // line fits its second word.
  claim (result is not none)
    == (@can_merge(first, second, next, true)
      or (@can_merge(first, second, next, false) and not @can_spell(second, next)))
  claim if result is some(rewrite) {
    rewrite.fits(first, second, next)
      and (rewrite.before is not none) == @can_merge(first, second, next, true)
  }

  rewrites = try @by_words.get(((try first.form).word, (try second.form).word))
  for rewrite in rewrites {
    if rewrite.before is not none and rewrite.fits(first, second, next) { return rewrite }
  }

  if @spell_for(second, next) is not none { return none }
  rewrites.first_where(rewrite => rewrite.fits(first, second, next))
}

pub fn Changes.is_first_in_a_merge(self, word: Neighbor) -> Bool {
  word.form is some(it) and @firsts.has(it.word)
}

pub fn Changes.is_second_in_a_merge(self, word: Neighbor) -> Bool {
  word.form is some(it) and @seconds.has(it.word)
}

// This and `has_merge` say whether any line names the words, whatever its values and its sound.
pub fn Changes.has_spell(self, word: Neighbor) -> Bool {
  word.form is some(it) and @by_words.has((it.word, none))
}

pub fn Changes.has_merge(self, first: Neighbor, second: Neighbor) -> Bool {
  first.form is some(a) and second.form is some(b) and @by_words.has((a.word, b.word))
}
