// Tells texts apart without holding them. A sentence may be 10,000 words long and as many templates
// deep, so copying its text at each level would take too long.

const prime = 2_305_843_009_213_693_951  // 2^61 - 1
const base = 1_181_783_497_276_652_981

type Residue = Int where 0 <= it < prime

fn multiply_add(a: Residue, b: Residue, c: Residue) -> Residue {
  Residue((i128(a) * i128(b) + i128(c)) % i128(prime))
}

// A text's bytes as the digits of a number, and `base` to the power of its size. Equal texts have
// equal fingerprints, however they were put together. Others have them only by a remote chance.
pub type Fingerprint { number: Residue = 0, scale: Residue = 1 }

pub fn Fingerprint.of(text: Str) -> Fingerprint {
  var print = Fingerprint {}
  for byte in text.bytes {
    print = print.then(Fingerprint { number: byte, scale: base })
  }

  print
}

// Returns the fingerprint of this text followed by the other.
pub fn Fingerprint.then(self, other: Fingerprint) -> Fingerprint {
  Fingerprint {
    number: multiply_add(@number, other.scale, other.number),
    scale: multiply_add(@scale, other.scale, 0),
  }
}

// The text of the slots `start..end`.
data Run { start: Int, end: Int, print: Fingerprint }

// The text of some of a template's slots, which may be filled in any order. Slots that stand side
// by side are joined, so it doesn't matter how a text is divided among them.
pub type Patchwork { runs: List<Run> = [] }

pub fn Patchwork.empty() -> Patchwork { Patchwork {} }

// A word or a finished phrase is all in one piece.
pub fn Patchwork.of(print: Fingerprint) -> Patchwork { Patchwork.empty().with_slot(0, print) }

pub fn Patchwork.with_slot(self, slot: Size, print: Fingerprint) -> Patchwork {
  var run = Run { start: slot, end: slot + 1, print }
  var before = @runs[..@runs.partition_point(other => other.start < slot)]
  var after = @runs[before.size..]
  if before.last() is some(left) and left.end == run.start {
    run = Run { ..run, start: left.start, print: left.print.then(run.print) }
    before = before[..before.size - 1]
  }

  if after.first() is some(right) and right.start == run.end {
    run = Run { ..run, end: right.end, print: run.print.then(right.print) }
    after = after[1..]
  }

  Patchwork { runs: before + [run] + after }
}

pub fn Patchwork.whole(self) -> Fingerprint {
  [run] = @runs else panic("no slot is left out")
  run.print
}
