// Saved rows refer to things by id. These are the forms in which the screens name them.
import fields
import ../share/fit { Verb }
import ./account
import ./planning { Move, Reason }
import ./records { Procedure, Stamp }
import ./state { State }

pub data Byline { name: Text, at: Moment }

pub Byline is fields.Fields

pub fn byline(db: State, stamp: Stamp) -> Byline {
  Byline { name: account.name_of(db, stamp.user_id), at: stamp.at }
}

pub data BoardLabel { key id: Text, name: Text }
pub data BuildLabel { key id: Text, title: Text }
pub data ModLabel { key number: Int, title: Text }

pub ModLabel is fields.Fields

// Returns them in the order of their numbers.
pub fn mods(db: State, numbers: Set<Int>) -> List<ModLabel> {
  claim are_labels_of(db, result, numbers)

  numbers.keys().sorted().map(number => ModLabel { number, title: db.mod(number).details.title })
}

// `version` is that of the wording which it's from. Striking off has no procedure. A step has a
// reason if it's in a plan whose build doesn't itself ask for it.
pub data Step {
  verb: Verb,
  mod: ModLabel,
  procedure: Procedure?,
  version: Int,
  is_permanent: Bool,
  reason: Reason?,
}

pub Step is fields.Fields

pub fn steps(db: State, moves: [Move], reasons: Map<Int, Reason> = Map()) -> List<Step> {
  claim are_steps_of(db, result, moves)
  claim every one in result { one.reason == reasons.get(one.mod.number) }

  moves.map(move => step(db, move, reasons.get(move.number)))
}

pub fn step(db: State, move: Move, reason: Reason?) -> Step {
  saved = db.mod(move.number)
  Step {
    verb: move.verb,
    mod: ModLabel { number: move.number, title: saved.details.title },
    procedure: match move.verb {
      :undo => saved.details.undo.procedure()
      :apply => saved.details.apply
      :strike_off => none
    },
    version: saved.version,
    is_permanent: saved.details.is_permanent,
    reason,
  }
}

// ## What those lists have to be

// Each of the numbers comes once, in order, with its modification's title.
pub spec fn are_labels_of(db: State, listed: [ModLabel], numbers: Set<Int>) -> Bool {
  (every label in listed {
    numbers.has(label.number) and db.mods.row(label.number)?.details.title == label.title
  })
    and (every number in numbers {
      any label in listed { label.number == number }
    })
    and (every j in 0..listed.size {
      every i in 0..j { listed[i].number < listed[j].number }
    })
}

// The steps are those moves, in their order, each as the catalog has it.
pub spec fn are_steps_of(db: State, listed: [Step], moves: [Move]) -> Bool {
  listed.size == moves.size and every i in 0..listed.size {
    listed[i].verb == moves[i].verb
      and listed[i].mod.number == moves[i].number
      and is_as_defined(db, listed[i])
  }
}

// It has its modification's title, version and permanence, and the instructions and minutes for its
// own verb.
pub spec fn is_as_defined(db: State, one: Step) -> Bool {
  db.mods.row(one.mod.number) is some(saved)
    and one.mod.title == saved.details.title
    and one.version == saved.version
    and one.is_permanent == saved.details.is_permanent
    and (if one.verb is :strike_off { one.procedure is none })
    and (if one.verb is :undo { one.procedure == saved.details.undo.procedure() })
    and (if one.verb is :apply { one.procedure == saved.details.apply })
}
