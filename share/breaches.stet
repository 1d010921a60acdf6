// A relation that a board would break, as `Relations.broken_by` finds it. A refusal and a
// checklist's warning both put those into words here.

pub type Breach = missing_base(top: Int, base: Int) | clash(Int, Int)

pub fn Breach.names(self, number: Int) -> Bool {
  match self {
    :missing_base(one, other) | :clash(one, other) => number == one or number == other
  }
}

pub fn in_words(breaches: [Breach]) -> Text {
  sentences: List<Text> = breaches.map(breach => match breach {
    :missing_base(top, base) => "It would have M{top} without M{base}, which M{top} is built on."
    :clash(one, other) => "It would have M{one} and M{other}, which clash."
  })

  sentences.join(" ")
}
