// Saved rows refer to things by id. These are the forms in which the screens name them.
import fields
import ../share/fit { Verb, Work }
import ./account
import ./records { Procedure, Stamp }
import ./state { State }

pub data Byline { name: Text, at: Moment }

pub Byline is fields.Fields

pub fn byline(db: State, stamp: Stamp) -> Byline {
  Byline { name: account.name_of(db, stamp.user_id), at: stamp.at }
}

pub data BoardLabel { key id: Text, name: Text }
pub data BuildLabel { key id: Text, title: Text }
pub data ModLabel { key number: Int, title: Text }

pub ModLabel is fields.Fields

// Returns them in the order of their numbers.
pub fn mods(db: State, numbers: Set<Int>) -> List<ModLabel> {
  claim are_labels_of(db, result, numbers)

  numbers.keys().sorted().map(number => ModLabel { number, title: db.mod(number).details.title })
}

// `version` is that of the wording which it's from.
pub data Step { verb: Verb, mod: ModLabel, procedure: Procedure, version: Int }

pub Step is fields.Fields

// What's undone comes first, since two modifications may want the same pads.
pub fn steps(db: State, work: Work) -> List<Step> {
  claim are_steps_of(db, result, work)

  mods(db, work.undo).map(mod => step(db, :undo, mod))
    + mods(db, work.apply).map(mod => step(db, :apply, mod))
}

fn step(db: State, verb: Verb, mod: ModLabel) -> Step {
  saved = db.mod(mod.number)
  procedure = if verb is :undo { saved.details.undo } else { saved.details.apply }
  Step { verb, mod, procedure, version: saved.version }
}

// ## What those lists have to be

// Each of the numbers comes once, in order, with its modification's title.
pub spec fn are_labels_of(db: State, listed: [ModLabel], numbers: Set<Int>) -> Bool {
  (every label in listed {
    numbers.has(label.number) and db.mods.row(label.number)?.details.title == label.title
  })
    and (every number in numbers {
      any label in listed { label.number == number }
    })
    and (every j in 0..listed.size {
      every i in 0..j { listed[i].number < listed[j].number }
    })
}

// The steps are all of the work and nothing else. Each comes once, in order, as the catalog has it.
pub spec fn are_steps_of(db: State, listed: [Step], work: Work) -> Bool {
  (every one in listed {
    work.includes(one.verb, one.mod.number) and is_as_defined(db, one)
  })
    and (every number in work.undo { has_step(listed, :undo, number) })
    and (every number in work.apply { has_step(listed, :apply, number) })
    and (every j in 0..listed.size {
      every i in 0..j { comes_before(listed[i], listed[j]) }
    })
}

spec fn has_step(listed: [Step], verb: Verb, number: Int) -> Bool {
  any one in listed { one.verb == verb and one.mod.number == number }
}

// It has its modification's title and version, and the instructions and minutes for its own verb.
pub spec fn is_as_defined(db: State, one: Step) -> Bool {
  db.mods.row(one.mod.number) is some(saved)
    and one.mod.title == saved.details.title
    and one.version == saved.version
    and (if one.verb is :undo { one.procedure == saved.details.undo })
    and (if one.verb is :apply { one.procedure == saved.details.apply })
}

// Every Undo is before every Apply, and numbers go up within each. No step comes before itself.
spec fn comes_before(earlier: Step, later: Step) -> Bool {
  if earlier.verb == later.verb {
    earlier.mod.number < later.mod.number
  } else {
    earlier.verb is :undo
  }
}
