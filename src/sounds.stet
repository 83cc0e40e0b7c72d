// The sounds that forms begin with, as far as their spellings tell.
import unicode
import ./grammar { Grammar }
import ./lexicon { WordForm, WordId }
import ./outline { Declaration, Kind, Line, Names }

// A sound is its position among the course's sounds.
type SoundId = Size

// All the sounds that a form has. Forms with the same sounds have the same onset.
pub type Onset = index of Sounds.onsets

pub type Sounds {
  by_name: Names<SoundId> = Names<SoundId>.new("sound"),
  onsets: List<List<SoundId>> = [],
  by_form: Map<WordForm, Onset> = Map(),  // only for the forms that have a sound
}

pub fn Sounds.none_declared() -> Sounds { Sounds {} }

// The grammar has to have its words and lists already.
pub fn Sounds.read(grammar: Grammar, declarations: [Declaration]) -> Sounds {
  var sounds = Sounds {}
  if declarations.is_empty() { return sounds }
  for at, declaration in declarations {
    sounds.by_name.declare(declaration.line, declaration.name, at)
  }

  declared = declarations.map(declaration => read_sound(grammar, declaration))
  var known = Map<List<SoundId>, Onset>()
  for id: WordId, word in grammar.lexicon.words {
    for at, form in word.forms {
      its_sounds = sounds_of(declared, id, form.spelling else continue)
      if its_sounds.is_empty() { continue }
      sounds.by_form[WordForm { word: id, form: at }] = known.get_or_insert_by(its_sounds, () => {
        sounds.onsets.push(its_sounds)
        Onset.at(sounds.onsets, sounds.onsets.size - 1)
      })
    }
  }

  sounds
}

data Sound { beginnings: List<Text>, exceptions: Set<WordId> }

fn read_sound(grammar: Grammar, declaration: Declaration) -> Sound {
  beginnings = read_beginnings(declaration.line)
  var exceptions = Set<WordId>()
  for line in declaration.details {
    if line.keyword != "except" { fail line.unknown_keyword("except") }
    for filler in grammar.fillers(line, line.only_names("except NAME...")) {
      :word(word) =
        filler else fail line.mistake("`{grammar.name_of(filler)}` is a template, and not a word")
      exceptions.add(word)
    }
  }

  Sound { beginnings, exceptions }
}

// A beginning such as "a," would cover no form, and so switch the sound off without a word.
fn read_beginnings(line: Line) -> List<Text> {
  written = unicode.words(line.rest else "")
  if written.is_empty() { fail line.expected(Kind.sound.shape) }
  if written.first_where(it => it.has(',') or it.has(';')) is some(parted) {
    fail line.mistake("beginnings are parted by spaces, but `{parted}` has a comma or a semicolon")
  }

  written.map(beginning => folded(beginning))
}

fn sounds_of(declared: [Sound], word: WordId, spelling: Str) -> List<SoundId> {
  text = folded(spelling)
  var found = List<SoundId>()
  for at, sound in declared {
    if sound.beginnings.any(beginning => begins_with(text, beginning))
        and not sound.exceptions.has(word) {
      found.push(at)
    }
  }

  found
}

// Returns the same text whatever the case, and however an accent was typed.
fn folded(text: Str) -> Text { unicode.nfc(unicode.fold_full(unicode.nfd(text))) }

// Some accents have no single character with their letter, as in ɛ̃, so they're still apart here.
fn begins_with(text: Str, beginning: Str) -> Bool {
  rest = text.strip_prefix(beginning) else return false
  not (rest.chars.first() is some(next) and is_accent(next))
}

// These are Unicode's blocks of combining diacritical marks. They have no script's vowel signs.
fn is_accent(c: Char) -> Bool {
  c is '\u{300}'..='\u{36f}' | '\u{1ab0}'..='\u{1aff}' | '\u{1dc0}'..='\u{1dff}'
}

// Returns the onsets that include the sound. Each is that of some written form.
pub fn Sounds.onsets_with(self, line: Line, name: Str) -> List<Onset> {
  sound = @by_name.find(line, name)
  var found = List<Onset>()
  for id: Onset, sounds in @onsets {
    if sounds.has(sound) { found.push(id) }
  }

  found
}

// Returns none if the form has no sound, as a missing one never does.
pub fn Sounds.onset(self, form: WordForm) -> Onset? { @by_form.get(form) }
