// The refusals that several mutations have in common, so that each sentence is written once. They
// decide nothing.
import calls { CallError }
import ../share/breaches
import ../share/breaches { Breach }
import ./records { Board, Stamp }
import ./state { State }

// ## A board has changed

pub fn board_changed(db: State, id: Str, board: Board) -> CallError {
  message: Text =
    "{who_changed(db, id, board)}, so nothing was saved. Read what changed, and then try again."
  calls.invalid(message).with_code("board_changed")
}

// A batch's refusal has this clause for each such board.
pub fn who_changed(db: State, id: Str, board: Board) -> Text {
  who = author(db, db.last_change(id, board))
  "{who} changed {board.details.name} after this screen was loaded"
}

// ## A modification has been reworded

pub fn step_reworded(db: State, number: Int) -> CallError {
  reworded(db, number, "confirm that step or untick it").with_code("reworded")
}

pub fn batch_reworded(db: State, number: Int) -> CallError {
  reworded(db, number, "confirm that your work matches")
}

fn reworded(db: State, number: Int, remedy: Str) -> CallError {
  who = author(db, db.mod(number).present_wording().written)
  calls.invalid(
    "{who} reworded M{number} after this checklist was loaded, so nothing was saved. Read both wordings, and then {remedy}."
  )
}

fn author(db: State, stamp: Stamp) -> Text { db.names.get(stamp.user_id) else "Someone" }

// ## A board would be unsound

// A batch and an edit to the relations each have this for every board that's in their way.
pub fn would_be_unsound(name: Str, broken: [Breach]) -> Text {
  "{name} would be unsound. {breaches.in_words(broken)}"
}
