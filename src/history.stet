// Reading the boards' logs.
import server/backend { User }
import ./access
import ./labels { BoardLabel, Byline }
import ./records { BoardDetails, Entry }
import ./state { State }

// `title` and `version` are those of the wording that stood when the step was logged.
pub data LoggedStep { key number: Int, title: Text, version: Int, is_reworded: Bool }

// A `Change`, with its modifications named.
pub type Event =
  | added
  | edited(was: BoardDetails, now: BoardDetails)
  | worked(undone: List<LoggedStep>, struck_off: List<LoggedStep>, applied: List<LoggedStep>)
  | retired
  | returned

pub data ShownEntry { key revision: Int, event: Event, note: Text, made: Byline }

fn shown(db: State, revision: Int, saved: Entry) -> ShownEntry {
  ShownEntry {
    revision,
    event: event_for(db, saved),
    note: saved.note,
    made: labels.byline(db, saved.made),
  }
}

fn event_for(db: State, saved: Entry) -> Event {
  claim if saved.change is :worked(work) {
    result is :worked(undone, struck_off, applied)
      and are_as_logged(db, saved, undone, work.undo)
      and are_as_logged(db, saved, struck_off, work.strike_off)
      and are_as_logged(db, saved, applied, work.apply)
  }

  match saved.change {
    :added(_) => :added
    :edited(was, now) => :edited(was, now)
    :worked(work) => :worked(
      steps(db, saved, work.undo),
      steps(db, saved, work.strike_off),
      steps(db, saved, work.apply),
    )
    :retired => :retired
    :returned => :returned
  }
}

fn steps(db: State, saved: Entry, numbers: Set<Int>) -> List<LoggedStep> {
  claim are_as_logged(db, saved, result, numbers)

  numbers.keys().sorted().map(number => {
    version = saved.version_of(number)
    LoggedStep {
      number,
      title: db.kept_wording(number, version).wording.title,
      version,
      is_reworded: db.is_reworded_since(number, version),
    }
  })
}

// Each step has the wording that its entry names, and is marked unless that still stands.
spec fn are_as_logged(db: State, saved: Entry, listed: [LoggedStep], numbers: Set<Int>) -> Bool {
  (every step in listed {
    numbers.has(step.number)
      and step.version == saved.version_of(step.number)
      and db.wording(step.number, step.version)?.wording.title == step.title
      and step.is_reworded != still_stands(db, step.number, step.version)
  })
    and (every number in numbers {
      any step in listed { step.number == number }
    })
}

// It's the present wording, or else the present one only adds the first undo instructions to it.
spec fn still_stands(db: State, number: Int, version: Int) -> Bool {
  db.mods.row(number) is some(now)
    and (version == now.version
      or (version == now.version - 1
        and db.wording(number, version) is some(then)
        and then.wording.to_undo is none
        and then.wording.title == now.details.title
        and then.wording.to_apply == now.details.apply.instructions))
}

// Gives the newest first.
export query of_board(user: User, db: State, id: Text) -> List<ShownEntry> {
  access.log_of(db, user, id).map((((_, revision), saved)) => shown(db, revision, saved))
}

pub fn revisions_with_work_on(user: User, db: State, id: Str, number: Int) -> List<Int> {
  access.log_of(db, user, id)
    .filter(((_, saved)) => saved.change is :worked(work) and work.mods().has(number))
    .map((((_, revision), _)) => revision)
}

pub data News { board: BoardLabel, entry: ShownEntry }

const latest_count = 8

// Gives the newest few entries, whichever boards they're for.
export query latest(user: User, db: State) -> List<News> {
  access.latest_entries(db, user, latest_count).map((((id, revision), saved)) => News {
    board: BoardLabel { id, name: access.board(db, user, id).details.name },
    entry: shown(db, revision, saved),
  })
}
