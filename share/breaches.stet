// The relations that a board would break. A refusal and a checklist's warning both come from here.

pub type Breach = missing_base(top: Int, base: Int) | clash(Int, Int)

pub fn Breach.names(self, number: Int) -> Bool {
  match self {
    :missing_base(one, other) | :clash(one, other) => number == one or number == other
  }
}

// `built_on` and `clashes` are those of a `Relations`.
pub fn on_board(
  built_on: Set<(Int, Int)>,
  clashes: Set<(Int, Int)>,
  board: Set<Int>,
) -> List<Breach> {
  claim every one: Int {
    every other: Int {
      result.has(:missing_base(one, other))
        == (built_on.has((one, other)) and board.has(one) and not board.has(other))
    }
  }

  claim every one: Int {
    every other: Int {
      result.has(:clash(one, other))
        == (clashes.has((one, other)) and board.has(one) and board.has(other))
    }
  }

  unsupported =
    built_on.keys().sorted().filter(((top, base)) => board.has(top) and not board.has(base))
  clashing = clashes.keys().sorted().filter(((one, other)) => board.has(one) and board.has(other))
  unsupported.map(((top, base)) => Breach.missing_base(top, base))
    + clashing.map(((one, other)) => Breach.clash(one, other))
}

pub fn in_words(breaches: [Breach]) -> Text {
  sentences: List<Text> = breaches.map(breach => match breach {
    :missing_base(top, base) => "It would have M{top} without M{base}, which M{top} is built on."
    :clash(one, other) => "It would have M{one} and M{other}, which clash."
  })

  sentences.join(" ")
}
