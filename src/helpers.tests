// Helpers that several modules' tests share.
import ./outline { Mistake, Outline }

pub fn outline_of(text: Str) -> Outline {
  var parsed = Outline.new()
  parsed.add_file("c", text)
  parsed
}

// Returns the line and the message of the mistake that `attempt` fails with.
pub fn mistake_in<T>(attempt: fn() -> T fails Mistake) -> Text {
  _ = attempt() catch mistake { return "{mistake.place.line}: {mistake.message}" }
  "no mistake"
}
