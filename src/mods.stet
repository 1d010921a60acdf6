// The catalog of modifications.
import fields
import server/backend { User }
import ./access
import ./state { State }

pub data ListedMod { key number: Int, title: Text, reason: Text }

pub ListedMod is fields.Fields

export query list(user: User, db: State) -> List<ListedMod> {
  access.mods(db, user).map((number, saved) => ListedMod {
    number,
    title: saved.details.title,
    reason: saved.details.reason,
  })
}
