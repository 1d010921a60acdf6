// Reading the boards' logs.
import server/backend { User }
import ./access
import ./labels { BoardLabel, Byline, ModLabel }
import ./records { BoardDetails, Change, Entry }
import ./state { State }

// A `Change`, with its modifications named.
pub type Event =
  | added
  | edited(was: BoardDetails, now: BoardDetails)
  | worked(undone: List<ModLabel>, applied: List<ModLabel>)
  | retired
  | returned

pub data ShownEntry { key revision: Int, event: Event, note: Text, made: Byline }

fn shown(db: State, revision: Int, saved: Entry) -> ShownEntry {
  ShownEntry {
    revision,
    event: event_for(db, saved.change),
    note: saved.note,
    made: labels.byline(db, saved.made),
  }
}

fn event_for(db: State, change: Change) -> Event {
  match change {
    :added(_) => :added
    :edited(was, now) => :edited(was, now)
    :worked(work) => :worked(labels.mods(db, work.undo), labels.mods(db, work.apply))
    :retired => :retired
    :returned => :returned
  }
}

// Gives the newest first.
export query of_board(user: User, db: State, id: Text) -> List<ShownEntry> {
  access.log_of(db, user, id).map((((_, revision), saved)) => shown(db, revision, saved))
}

pub data News { board: BoardLabel, entry: ShownEntry }

const latest_count = 8

// Gives the newest few entries, whichever boards they're for.
export query latest(user: User, db: State) -> List<News> {
  access.latest_entries(db, user, latest_count).map((((id, revision), saved)) => News {
    board: BoardLabel { id, name: access.board(db, user, id).details.name },
    entry: shown(db, revision, saved),
  })
}
