// The catalog of modifications.
import calls { Edit }
import fields
import server/backend { Tx, User }
import ../share/fit { Needs }
import ../share/relations { Relations }
import ./access
import ./explain
import ./labels { BoardLabel, BuildLabel, Byline, ModLabel }
import ./mod_form { ModForm }
import ./records { Mod, Wording }
import ./refusals
import ./state { State }

// `code` is the number as people write it and search for it, such as "M4". `minutes_to_undo` is
// none while it's permanent.
pub data ShownMod {
  key number: Int,
  code: Text,
  details: ModForm,
  minutes_to_undo: Int?,
  defined: Byline,
  edited: Byline?,
}

pub ShownMod is fields.Fields

fn shown(db: State, number: Int, saved: Mod) -> ShownMod {
  ShownMod {
    number,
    code: "M{number}",
    details: mod_form.of(saved.details, db.relations, number),
    minutes_to_undo: if saved.details.is_permanent { none } else { saved.details.undo.minutes },
    defined: labels.byline(db, saved.defined),
    edited: saved.edited.map(stamp => labels.byline(db, stamp)),
  }
}

export query list(user: User, db: State) -> List<ShownMod> {
  access.mods(db, user).map((number, saved) => shown(db, number, saved))
}

export query one(user: User, db: State, number: Int) -> ShownMod {
  shown(db, number, access.mod(db, user, number))
}

pub data Related { built_on: List<ModLabel>, clashes: List<ModLabel>, base_of: List<ModLabel> }

export query related(user: User, db: State, number: Int) -> Related {
  _ = access.mod(db, user, number)
  Related {
    built_on: labels.mods(db, db.relations.bases_of(number)),
    clashes: labels.mods(db, db.relations.rivals_of(number)),
    base_of: labels.mods(db, db.relations.built_on_top_of(number)),
  }
}

pub data ShownWording { key version: Int, wording: Wording, written: Byline }

// Gives every wording that a modification has had, starting with its present one.
export query wordings(user: User, db: State, number: Int) -> List<ShownWording> {
  claim if succeeds {
    db.mods.row(number) is some(saved) and every i in 0..saved.version {
      result.get(i) is some(listed)
        and listed.version == saved.version - i
        and db.wording(number, listed.version) is some(kept)
        and listed.wording == kept.wording
        and listed.written == labels.byline(db, kept.written)
    }
  }

  latest = access.mod(db, user, number).version
  List.filled_by(latest, age => {
    kept = db.kept_wording(number, latest - age)
    ShownWording {
      version: latest - age,
      wording: kept.wording,
      written: labels.byline(db, kept.written),
    }
  })
}

// Where a modification matters, among the boards in service and the current builds.
pub data Uses {
  boards: List<BoardLabel>,
  required_by: List<BuildLabel>,
  forbidden_by: List<BuildLabel>,
}

export query uses(user: User, db: State, number: Int) -> Uses {
  Uses {
    boards: access.boards_in_service(db, user)
      .filter(((_, board)) => board.mods.has(number))
      .map(((id, board)) => BoardLabel { id, name: board.details.name }),
    required_by: builds_where(user, db, needs => needs.required.has(number)),
    forbidden_by: builds_where(user, db, needs => needs.forbidden.has(number)),
  }
}

fn builds_where(user: User, db: State, is_wanted: fn(Needs) -> Bool) -> List<BuildLabel> {
  access.current_builds(db, user)
    .filter(((_, build)) => is_wanted(build.details.needs))
    .map(((id, build)) => BuildLabel { id, title: build.title() })
}

// Returns the new modification's number. None is ever deleted, so a number is never reused.
export mutation define(user: User, edit db: State, edit tx: Tx, entered: ModForm) -> Int {
  claim succeeds
    == ((old db).is_engineer(tx.user_id, :hardware)
      and entered.is_complete()
      and can_save(old db, (old db).mods.size() + 1, entered))
  claim if succeeds {
    (old db).mods.row(result) is none
      and db.mods.row(result) is some(now)
      and entered.says(now.details, none)
      and now == Mod { details: now.details, defined: access.stamp_of(tx) }
      and db.mods.differs_only_at((old db).mods, result)
      and db.relations == relations_with(old db, result, entered)
  }

  defined = access.as_engineer(db, tx, :hardware)
  number = db.mods.size() + 1
  details = entered.to_save()
  check_form(user, db, number, entered)
  db.relations = relations_with(db, number, entered)
  db.mods.insert(number, Mod { details, defined })
  number
}

export mutation update(
  user: User,
  edit db: State,
  edit tx: Tx,
  number: Int,
  change: Edit<ModForm>,
) -> ModForm {
  // `over` gives what was typed, unless the modification has been edited since the form began. That
  // includes a clash that was added or removed on the other modification's form.
  claim succeeds
    == ((old db).is_engineer(tx.user_id, :hardware)
      and (old db).mods.row(number) is some(was)
      and change.over(mod_form.of(was.details, (old db).relations, number)) returns typed
      and typed.is_complete()
      and can_save(old db, number, typed))

  claim if succeeds {
    (old db).mods.row(number) is some(was)
      and change.over(mod_form.of(was.details, (old db).relations, number)) returns typed
      and db.relations == relations_with(old db, number, typed)
      and db.mods.row(number) is some(now)
      and typed.says(now.details, was.details.undo)
      and result == mod_form.of(now.details, db.relations, number)
      and (if now.details == was.details and db.relations == (old db).relations {
        now == was
      } else {
        now.defined == was.defined and now.edited == access.stamp_of(tx)
      })
      and db.mods.differs_only_at((old db).mods, number)
  }

  claim if succeeds { db.has_sound_boards(db.relations) }

  // It changes no board, build or entry, and relates only modifications that exist.
  claim identical(db.boards, (old db).boards)
    and identical(db.builds, (old db).builds)
    and identical(db.log, (old db).log)
  claim if succeeds {
    every one: Int {
      every other: Int {
        if db.relations.relates(one, other) {
          (old db).relations.relates(one, other) or db.mods.row(one) is not none
        }
      }
    }
  }

  // Whichever wording a logged step led to, it still does.
  claim every any_number: Int {
    every version: Int {
      if (old db).wording(any_number, version) is some(kept) {
        db.wording(any_number, version) == kept
      }
    }
  }

  edited = access.as_engineer(db, tx, :hardware)
  saved = access.mod(db, user, number)
  entered = change.over(mod_form.of(saved.details, db.relations, number))
  details = entered.to_save(saved.details.undo)
  check_form(user, db, number, entered)
  related = relations_with(db, number, entered)
  if details == saved.details and related == db.relations {
    return mod_form.of(saved.details, db.relations, number)
  }

  db.relations = related
  present = saved.present_wording()
  if details.wording() == present.wording {
    db.mods.put(number, Mod { ..saved, details, edited, worded: present.written })
  } else {
    db.earlier_wordings.insert((number, saved.version), present)
    db.mods.put(number, Mod {
      ..saved,
      details,
      edited,
      version: saved.version + 1,
      worded: edited,
    })
  }

  mod_form.of(details, db.relations, number)
}

fn relations_with(db: State, number: Int, entered: ModForm) -> Relations {
  db.relations.edited(number, entered.bases(), entered.rivals())
}

fn check_form(user: User, db: State, number: Int, entered: ModForm) {
  claim succeeds == can_save(db, number, entered)

  records.check_visible(entered.title, "title", "Enter a title of up to 80 characters.")
  db.check_defined(entered.bases())
  db.check_defined(entered.rivals())
  proposed = relations_with(db, number, entered)
  if proposed.flaw() is some(flaw) { fail calls.invalid(explain.flaw(proposed, number, flaw)) }

  unsound =
    access.boards_in_service(db, user).filter(((_, board)) => not proposed.is_sound(board.mods))
  if not unsound.is_empty() {
    faults = unsound.map(((_, board)) => {
      refusals.would_be_unsound(board.details.name, proposed.broken_by(board.mods))
    })

    fail calls.invalid("{faults.join(" ")} Boards in service have to be reworked or retired first.")
  }
}

// ## The words that those claims use

// Its title can be seen, and its relations name only modifications that exist. They make no circle,
// leave every modification possible, and leave every board in service sound.
spec fn can_save(db: State, number: Int, entered: ModForm) -> Bool {
  proposed = relations_with(db, number, entered)
  not records.looks_blank(entered.title)
    and db.defines(entered.bases())
    and db.defines(entered.rivals())
    and proposed.are_workable()
    and db.has_sound_boards(proposed)
}
