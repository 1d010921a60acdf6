// The catalog of modifications.
import calls { Edit }
import fields
import server/backend { Tx, User }
import ./access
import ./labels { Byline }
import ./records { Mod, ModDetails }
import ./state { State }

pub data ShownMod { key number: Int, details: ModDetails, defined: Byline, edited: Byline? }

pub ShownMod is fields.Fields

fn shown(db: State, number: Int, saved: Mod) -> ShownMod {
  ShownMod {
    number,
    details: saved.details,
    defined: labels.byline(db, saved.defined),
    edited: saved.edited.map(stamp => labels.byline(db, stamp)),
  }
}

export query list(user: User, db: State) -> List<ShownMod> {
  access.mods(db, user).map((number, saved) => shown(db, number, saved))
}

export query one(user: User, db: State, number: Int) -> ShownMod {
  shown(db, number, access.mod(db, user, number))
}

// Returns the new modification's number. None is ever deleted, so a number is never reused.
export mutation define(edit db: State, edit tx: Tx, details: ModDetails) -> Int {
  defined = access.as_engineer(db, tx, :hardware)
  number = db.mods.size() + 1
  db.mods.insert(number, Mod { details, defined })
  number
}

export mutation update(
  user: User,
  edit db: State,
  edit tx: Tx,
  number: Int,
  change: Edit<ModDetails>,
) -> ModDetails {
  edited = access.as_engineer(db, tx, :hardware)
  saved = access.mod(db, user, number)
  details = change.over(saved.details)
  if details != saved.details { db.mods.put(number, Mod { ..saved, details, edited }) }
  details
}
