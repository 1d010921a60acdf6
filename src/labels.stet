// Saved rows refer to things by id. These are the forms in which the screens name them.
import fields
import ../share/fit { Verb, Work }
import ./account
import ./records { ModDetails, Procedure, Stamp }
import ./state { State }

pub data Byline { name: Text, at: Moment }

pub Byline is fields.Fields

pub fn byline(db: State, stamp: Stamp) -> Byline {
  Byline { name: account.name_of(db, stamp.user_id), at: stamp.at }
}

pub data BoardLabel { key id: Text, name: Text }
pub data BuildLabel { key id: Text, title: Text }
pub data ModLabel { key number: Int, title: Text }

pub ModLabel is fields.Fields

// Returns them in the order of their numbers.
pub fn mods(db: State, numbers: Set<Int>) -> List<ModLabel> {
  numbers.keys().sorted().map(number => ModLabel { number, title: details_of(db, number).title })
}

pub data Step { verb: Verb, mod: ModLabel, procedure: Procedure }

pub Step is fields.Fields

// What's undone comes first, since two modifications may want the same pads.
pub fn steps(db: State, work: Work) -> List<Step> {
  mods(db, work.undo).map(mod => step(db, :undo, mod))
    + mods(db, work.apply).map(mod => step(db, :apply, mod))
}

fn step(db: State, verb: Verb, mod: ModLabel) -> Step {
  details = details_of(db, mod.number)
  Step { verb, mod, procedure: if verb is :undo { details.undo } else { details.apply } }
}

fn details_of(db: State, number: Int) -> ModDetails {
  db.mods.get(number)?.details else panic("saved rows only name modifications that exist")
}
