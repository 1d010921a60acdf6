// Saved rows refer to things by id. These are the forms in which the screens name them.
import fields
import ./account
import ./records { ModDetails, Stamp }
import ./state { State }

pub data Byline { name: Text, at: Moment }

pub Byline is fields.Fields

pub fn byline(db: State, stamp: Stamp) -> Byline {
  Byline { name: account.name_of(db, stamp.user_id), at: stamp.at }
}

pub data ModLabel { key number: Int, title: Text }

pub ModLabel is fields.Fields

// Returns them in the order of their numbers.
pub fn mods(db: State, numbers: Set<Int>) -> List<ModLabel> {
  numbers.keys().sorted().map(number => ModLabel { number, title: details_of(db, number).title })
}

fn details_of(db: State, number: Int) -> ModDetails {
  db.mods.get(number)?.details else panic("saved rows only name modifications that exist")
}
