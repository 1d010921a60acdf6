// How the screens put figures into words.
import ../../share/fit { Verb }
import ../../src/planning { Reason }

pub fn duration(minutes: Int) -> Text {
  match (minutes / 60, minutes % 60) {
    (0, rest) => "{rest} min"
    (hours, 0) => "{hours} h"
    (hours, rest) => "{hours} h {rest} min"
  }
}

expect duration(59) == "59 min" and duration(60) == "1 h" and duration(135) == "2 h 15 min"

pub fn effort(steps: Int, minutes: Int) -> Text {
  "{steps.with_noun("step", "steps")}, {duration(minutes)}"
}

pub fn reason(why: Reason) -> Text {
  match why {
    :base_of(top) => "M{top} is built on it"
    :built_on(base) => "Built on M{base}, which has to come off"
    :clashes_with(rival) => "Clashes with M{rival}"
  }
}

// A step that can't be saved is only listed if it was ticked before its modification changed.
pub table caution(verb: Verb, is_permanent: Bool) -> Str? {
  :apply      | true  => "Permanent: this can't be undone."
  :undo       | true  => "This is now permanent, so it can't be undone. Untick it to save the rest."
  :strike_off | true  => "It's permanent. Strike it off only if it was logged by mistake, and say so in the note."
  :strike_off | false => "This is no longer permanent, so it can't be struck off. Undo it instead."
  _           | false => none
}

// Joins the parts that aren't blank.
pub fn dotted(parts: [Text]) -> Text { parts.filter(part => not part.is_blank()).join(" · ") }
