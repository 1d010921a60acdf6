// The firmware builds, and what each one asks of a board.
import calls { Edit }
import fields
import server/backend { Tx, User }
import ./access
import ./labels { Byline, ModLabel }
import ./records { Build, BuildDetails }
import ./state { State }

pub data ShownBuild {
  key id: Text,
  title: Text,
  details: BuildDetails,
  required: List<ModLabel>,
  forbidden: List<ModLabel>,
  is_archived: Bool,
  registered: Byline,
  edited: Byline?,
}

pub ShownBuild is fields.Fields

fn shown(db: State, id: Str, saved: Build) -> ShownBuild {
  ShownBuild {
    id,
    title: saved.title(),
    details: saved.details,
    required: labels.mods(db, saved.details.needs.required),
    forbidden: labels.mods(db, saved.details.needs.forbidden),
    is_archived: saved.is_archived,
    registered: labels.byline(db, saved.registered),
    edited: saved.edited.map(stamp => labels.byline(db, stamp)),
  }
}

export query list(user: User, db: State) -> List<ShownBuild> {
  access.builds(db, user).map(((id, saved)) => shown(db, id, saved))
}

export query one(user: User, db: State, id: Text) -> ShownBuild {
  shown(db, id, access.build(db, user, id))
}

// Returns the new build's id.
export mutation register(edit db: State, edit tx: Tx, details: BuildDetails) -> Text {
  registered = access.as_engineer(db, tx, :firmware)
  id = tx.new_id()
  check_details(db, id, details)
  db.builds.insert(id, Build { details, registered })
  id
}

export mutation update(
  user: User,
  edit db: State,
  edit tx: Tx,
  id: Text,
  change: Edit<BuildDetails>,
) -> BuildDetails {
  edited = access.as_engineer(db, tx, :firmware)
  saved = access.build(db, user, id)
  details = change.over(saved.details)
  check_details(db, id, details)
  if details != saved.details { db.builds.put(id, Build { ..saved, details, edited }) }
  details
}

export mutation set_archived(user: User, edit db: State, edit tx: Tx, id: Text, is_archived: Bool) {
  _ = access.as_engineer(db, tx, :firmware)
  saved = access.build(db, user, id)
  db.builds.put(id, Build { ..saved, is_archived })
}

fn check_details(db: State, id: Str, details: BuildDetails) {
  db.check_defined(details.needs.required)
  db.check_defined(details.needs.forbidden)
  if db.builds.find(it => it.release, details.release_key()) is some((other_id, _))
      and other_id != id {
    fail calls.invalid("That version of {details.name} is already registered.", field: "version")
  }
}
