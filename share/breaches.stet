// The relations that a board would break. A refusal and a checklist's warning both come from here.

pub type Breach = missing_base(top: Int, base: Int) | clash(Int, Int)

pub fn Breach.names(self, number: Int) -> Bool {
  match self {
    :missing_base(one, other) | :clash(one, other) => number == one or number == other
  }
}

// `built_on` and `clashes` are those of a `Relations`.
pub fn on_board(
  built_on: Set<(Int, Int)>,
  clashes: Set<(Int, Int)>,
  board: Set<Int>,
) -> List<Breach> {
  claim result.is_empty()
    == ((every (top, base) in built_on { board.has(base) or not board.has(top) })
      and (every (one, other) in clashes { not (board.has(one) and board.has(other)) }))

  // It names no modification that isn't in the way, and leaves out none that is.
  claim every breach in result {
    match breach {
      :missing_base(top, base) =>
        built_on.has((top, base)) and board.has(top) and not board.has(base)
      :clash(one, other) => clashes.has((one, other)) and board.has(one) and board.has(other)
    }
  }

  claim every (top, base) in built_on {
    if board.has(top) and not board.has(base) { result.has(:missing_base(top, base)) }
  }

  claim every (one, other) in clashes {
    if board.has(one) and board.has(other) { result.has(:clash(one, other)) }
  }

  unsupported = built_on.filter(((top, base)) => board.has(top) and not board.has(base))
  clashing = clashes.filter(((one, other)) => board.has(one) and board.has(other))
  unsupported.keys().sorted().map(((top, base)) => Breach.missing_base(top, base))
    + clashing.keys().sorted().map(((one, other)) => Breach.clash(one, other))
}

pub fn in_words(breaches: [Breach]) -> Text {
  sentences: List<Text> = breaches.map(breach => match breach {
    :missing_base(top, base) => "It would have M{top} without M{base}, which M{top} is built on."
    :clash(one, other) => "It would have M{one} and M{other}, which clash."
  })

  sentences.join(" ")
}
