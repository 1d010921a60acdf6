// The firmware builds, and what each one asks of a board.
import calls { Edit }
import fields
import server/backend { Tx, User }
import ./access
import ./build_form { BuildForm }
import ./explain
import ./labels { Byline, ModLabel }
import ./records { Build, BuildDetails }
import ./state { State }

// `conflict` says why no sound board could run it, if a relation has come to make it so.
pub data ShownBuild {
  key id: Text,
  title: Text,
  details: BuildForm,
  required: List<ModLabel>,
  forbidden: List<ModLabel>,
  conflict: Text?,
  is_archived: Bool,
  registered: Byline,
  edited: Byline?,
}

pub ShownBuild is fields.Fields

fn shown(db: State, id: Str, saved: Build) -> ShownBuild {
  ShownBuild {
    id,
    title: saved.title(),
    details: build_form.of(saved.details, saved.named_before),
    required: labels.mods(db, saved.details.needs.required),
    forbidden: labels.mods(db, saved.details.needs.forbidden),
    conflict: conflict_in(db, saved.details),
    is_archived: saved.is_archived,
    registered: labels.byline(db, saved.registered),
    edited: saved.edited.map(stamp => labels.byline(db, stamp)),
  }
}

fn conflict_in(db: State, details: BuildDetails) -> Text? {
  claim (result is none) == db.relations.could_meet(details.needs)

  found = try db.relations.conflict_in(details.needs)
  explain.unmet(db.relations, details.needs, found)
}

export query list(user: User, db: State) -> List<ShownBuild> {
  access.builds(db, user).map(((id, saved)) => shown(db, id, saved))
}

export query one(user: User, db: State, id: Text) -> ShownBuild {
  claim if succeeds {
    db.builds.row(id) is some(saved)
      and result.details.says(saved.details)
      and (result.conflict is none) == db.relations.could_meet(saved.details.needs)
  } else {
    db.builds.row(id) is none
  }

  shown(db, id, access.build(db, user, id))
}

// Returns the new build's id.
export mutation register(edit db: State, edit tx: Tx, entered: BuildForm) -> Text {
  claim if (old db).is_engineer(tx.user_id, :firmware)
      and can_save(old db, entered.to_save(), none) {
    succeeds
  }

  claim if succeeds {
    can_save(old db, entered.to_save(), result)
      and (old db).builds.row(result) is none
      and db.builds.row(result)
        == Build { details: entered.to_save(), registered: access.stamp_of(tx) }
      and db.builds.differs_only_at((old db).builds, result)
  }

  registered = access.as_engineer(db, tx, :firmware)
  (id, details) = (tx.new_id(), entered.to_save())
  check_details(db, id, details)
  db.builds.insert(id, Build { details, registered })
  id
}

export mutation update(
  user: User,
  edit db: State,
  edit tx: Tx,
  id: Text,
  change: Edit<BuildForm>,
) -> BuildForm {
  // `over` gives what was typed, unless the build has been edited since the form began.
  claim succeeds
    == ((old db).is_engineer(tx.user_id, :firmware)
      and (old db).builds.row(id) is some(was)
      and change.over(build_form.of(was.details, was.named_before)) returns typed
      and can_save(old db, typed.to_save(), id))

  claim if succeeds {
    (old db).builds.row(id) is some(was)
      and change.over(build_form.of(was.details, was.named_before)) returns typed
      and result.says(typed.to_save())
      and db.builds.row(id)
        == (if typed.to_save() == was.details {
          was
        } else {
          Build {
            ..was,
            details: typed.to_save(),
            edited: access.stamp_of(tx),
            named_before: was.named_before.union(was.details.needs.mods()),
          }
        })
      and db.builds.differs_only_at((old db).builds, id)
  }

  edited = access.as_engineer(db, tx, :firmware)
  saved = access.build(db, user, id)
  details = change.over(build_form.of(saved.details, saved.named_before)).to_save()
  check_details(db, id, details)
  if details == saved.details { return build_form.of(details, saved.named_before) }

  named_before = saved.named_before.union(saved.details.needs.mods())
  db.builds.put(id, Build { ..saved, details, edited, named_before })
  build_form.of(details, named_before)
}

export mutation set_archived(user: User, edit db: State, edit tx: Tx, id: Text, is_archived: Bool) {
  claim succeeds
    == ((old db).is_engineer(tx.user_id, :firmware) and (old db).builds.row(id) is not none)
  claim if succeeds {
    (old db).builds.row(id) is some(was)
      and db.builds.row(id) == Build { ..was, is_archived }
      and db.builds.differs_only_at((old db).builds, id)
  }

  _ = access.as_engineer(db, tx, :firmware)
  saved = access.build(db, user, id)
  db.builds.put(id, Build { ..saved, is_archived })
}

fn check_details(db: State, id: Str, details: BuildDetails) {
  claim succeeds == can_save(db, details, id)

  records.check_visible(details.name, "name")
  records.check_visible(details.version, "version")
  db.check_defined(details.needs.required)
  db.check_defined(details.needs.forbidden)
  if conflict_in(db, details) is some(why) { fail calls.invalid(why) }
  if db.builds.find(it => it.release, details.release_key()) is some((other_id, _))
      and other_id != id {
    fail calls.invalid("That version of {details.name} is already registered.", field: "version")
  }
}

// ## The words that those claims use

// The details name only modifications that exist, and a sound board could meet their needs. Their
// name and version can be seen, and no other build has both.
spec fn can_save(db: State, details: BuildDetails, own_id: Text?) -> Bool {
  not records.looks_blank(details.name)
    and not records.looks_blank(details.version)
    and db.defines(details.needs.required)
    and db.defines(details.needs.forbidden)
    and db.relations.could_meet(details.needs)
    and every id: Text {
      if db.builds.row(id) is some(other) and own_id != id {
        other.details.release_key() != details.release_key()
      }
    }
}
