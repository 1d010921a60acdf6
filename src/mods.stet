// The catalog of modifications.
import calls { Edit }
import fields
import server/backend { Tx, User }
import ../share/fit { Needs }
import ./access
import ./labels { BoardLabel, BuildLabel, Byline }
import ./records { Mod, ModDetails, Wording }
import ./state { State }

// `code` is the number as people write it and search for it, such as "M4".
pub data ShownMod {
  key number: Int,
  code: Text,
  details: ModDetails,
  defined: Byline,
  edited: Byline?,
}

pub ShownMod is fields.Fields

fn shown(db: State, number: Int, saved: Mod) -> ShownMod {
  ShownMod {
    number,
    code: "M{number}",
    details: saved.details,
    defined: labels.byline(db, saved.defined),
    edited: saved.edited.map(stamp => labels.byline(db, stamp)),
  }
}

export query list(user: User, db: State) -> List<ShownMod> {
  access.mods(db, user).map((number, saved) => shown(db, number, saved))
}

export query one(user: User, db: State, number: Int) -> ShownMod {
  shown(db, number, access.mod(db, user, number))
}

pub data ShownWording { key version: Int, wording: Wording, written: Byline }

// Gives every wording that a modification has had, starting with its present one.
export query wordings(user: User, db: State, number: Int) -> List<ShownWording> {
  claim if succeeds {
    db.mods.row(number) is some(saved) and every i in 0..saved.version {
      result.get(i) is some(listed)
        and listed.version == saved.version - i
        and db.wording(number, listed.version) is some(kept)
        and listed.wording == kept.wording
        and listed.written == labels.byline(db, kept.written)
    }
  }

  latest = access.mod(db, user, number).version
  List.filled_by(latest, age => {
    kept = db.kept_wording(number, latest - age)
    ShownWording {
      version: latest - age,
      wording: kept.wording,
      written: labels.byline(db, kept.written),
    }
  })
}

// Where a modification matters, among the boards in service and the current builds.
pub data Uses {
  boards: List<BoardLabel>,
  required_by: List<BuildLabel>,
  forbidden_by: List<BuildLabel>,
}

export query uses(user: User, db: State, number: Int) -> Uses {
  Uses {
    boards: access.boards_in_service(db, user)
      .filter(((_, board)) => board.mods.has(number))
      .map(((id, board)) => BoardLabel { id, name: board.details.name }),
    required_by: builds_where(user, db, needs => needs.required.has(number)),
    forbidden_by: builds_where(user, db, needs => needs.forbidden.has(number)),
  }
}

fn builds_where(user: User, db: State, is_wanted: fn(Needs) -> Bool) -> List<BuildLabel> {
  access.current_builds(db, user)
    .filter(((_, build)) => is_wanted(build.details.needs))
    .map(((id, build)) => BuildLabel { id, title: build.title() })
}

// Returns the new modification's number. None is ever deleted, so a number is never reused.
export mutation define(edit db: State, edit tx: Tx, details: ModDetails) -> Int {
  claim succeeds
    == ((old db).is_engineer(tx.user_id, :hardware) and not records.looks_blank(details.title))
  claim if succeeds {
    (old db).mods.row(result) is none
      and db.mods.row(result) == Mod { details, defined: access.stamp_of(tx) }
      and db.mods.differs_only_at((old db).mods, result)
  }

  defined = access.as_engineer(db, tx, :hardware)
  check_title(details)
  number = db.mods.size() + 1
  db.mods.insert(number, Mod { details, defined })
  number
}

export mutation update(
  user: User,
  edit db: State,
  edit tx: Tx,
  number: Int,
  change: Edit<ModDetails>,
) -> ModDetails {
  // `over` gives what was typed, unless the modification has been edited since the form began.
  claim succeeds
    == ((old db).is_engineer(tx.user_id, :hardware)
      and (old db).mods.row(number) is some(was)
      and change.over(was.details) returns typed
      and not records.looks_blank(typed.title))

  claim if succeeds {
    (old db).mods.row(number) is some(was)
      and result == change.over(was.details)
      and db.mods.row(number) is some(now)
      and (if result == was.details {
        now == was
      } else {
        now.details == result and now.defined == was.defined and now.edited == access.stamp_of(tx)
      })
      and db.mods.differs_only_at((old db).mods, number)
  }

  // Whichever wording a logged step led to, it still does.
  claim every any_number: Int {
    every version: Int {
      if (old db).wording(any_number, version) is some(kept) {
        db.wording(any_number, version) == kept
      }
    }
  }

  edited = access.as_engineer(db, tx, :hardware)
  saved = access.mod(db, user, number)
  details = change.over(saved.details)
  check_title(details)
  if details == saved.details { return details }

  present = saved.present_wording()
  if details.wording() == present.wording {
    db.mods.put(number, Mod { ..saved, details, edited, worded: present.written })
  } else {
    db.earlier_wordings.insert((number, saved.version), present)
    db.mods.put(number, Mod {
      ..saved,
      details,
      edited,
      version: saved.version + 1,
      worded: edited,
    })
  }

  details
}

fn check_title(details: ModDetails) {
  records.check_visible(details.title, "title", "Enter a title of up to 80 characters.")
}
