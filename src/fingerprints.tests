import random

test "a fingerprint depends on a text, and not on where it's cut" (a: Text, b: Text) {
  expect Fingerprint.of(a).then(Fingerprint.of(b)) == Fingerprint.of(a + b)
  expect (Fingerprint.of(a) == Fingerprint.of(b)) == (a == b)
}

// Templates that each hold the last two can make these, which any fingerprint modulo 2^64 confuses.
test "the two Thue-Morse texts are told apart at every length" {
  var a = Fingerprint.of("a"), b = Fingerprint.of("b")
  for _ in 0..20 {
    (a, b) = (a.then(b), b.then(a))
    expect a != b
  }
}

test "slots that are filled in any order come to the same text" (texts: List<Text>, seed: u64) {
  if texts.is_empty() { return }
  var order: List<Size> = List.filled_by(texts.size, at => at), rng = random.new(seed)
  rng.shuffle(edit order)
  var patchwork = Patchwork.empty()
  for at in order {
    patchwork = patchwork.with_slot(at, Fingerprint.of(texts[at]))
  }

  expect patchwork.whole() == Fingerprint.of(texts.join(""))
}

fn two_slots(first: Str, slot: Size, second: Str) -> Patchwork {
  Patchwork.of(Fingerprint.of(first)).with_slot(slot, Fingerprint.of(second))
}

test "it only matters how a text is divided if a slot between is still open" {
  expect two_slots("ab", 1, "c") == two_slots("a", 1, "bc")
  expect two_slots("ab", 2, "c") != two_slots("a", 2, "bc")
}
