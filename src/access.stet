// Who may see and do what. Queries and mutations get their rows from these functions, and don't
// test the user themselves. The whole team shares one lab, so reading takes only a `User`, which
// shows that the caller is signed in.
import calls
import extra/text_order
import server/backend { Tx, User }
import ../share/disciplines { Discipline }
import ./records { Board, Build, Entry, Mod, Stamp }
import ./state { State }

// Refuses anyone who isn't this kind of engineer. Otherwise it returns the stamp for their change.
pub fn as_engineer(db: State, tx: Tx, discipline: Discipline) -> Stamp {
  claim succeeds == db.is_engineer(tx.user_id, discipline)

  if not db.is_engineer(tx.user_id, discipline) {
    fail calls.forbidden("Only {discipline.name} engineers can do that. An admin can make you one.")
  }

  Stamp { user_id: tx.user_id, at: tx.now }
}

// How a change has to be signed.
pub spec fn stamp_of(tx: Tx) -> Stamp { Stamp { user_id: tx.user_id, at: tx.now } }

// Every modification, in the order of their numbers.
pub fn mods(db: State, _user: User) -> Map<Int, Mod> { db.mods.all().to_map() }

pub fn mod(db: State, _user: User, number: Int) -> Mod {
  db.mods.get(number) else fail calls.not_found("There's no modification M{number}.")
}

// Every board with its id, in the order of their names, so that EVT-2 comes before EVT-10.
pub fn boards(db: State, _user: User) -> List<(Text, Board)> {
  claim is_permutation(result, db.boards.entries())

  var all = db.boards.all().to_list()
  text_order.sort_by(edit all, ((_, saved)) => saved.details.name)
  all
}

pub fn boards_in_service(db: State, user: User) -> List<(Text, Board)> {
  claim every (id, saved) in result { identical(db.boards.row(id), some(saved)) }
  claim are_in_service(db, result.map(((id, _)) => id))

  boards(db, user).filter(((_, saved)) => not saved.is_retired)
}

// These are the ids of all the boards in service, once each, and of no others.
pub spec fn are_in_service(db: State, ids: [Text]) -> Bool {
  ids.all_distinct(id => id)
    and every id: Text { ids.has(id) == (db.boards.row(id)?.is_retired == false) }
}

pub fn board(db: State, _user: User, id: Str) -> Board { db.board(id) }

// One board's entries with their keys, newest first.
pub fn log_of(db: State, _user: User, board_id: Str) -> List<((Text, Int), Entry)> {
  db.log.all().under(board_id).reversed().to_list()
}

pub fn latest_entries(db: State, _user: User, count: Int) -> List<((Text, Int), Entry)> {
  db.log.all_by(it => it.time).reversed().limit(count).to_list()
}

// Every build with its id, newest first.
pub fn builds(db: State, _user: User) -> List<(Text, Build)> {
  claim identical(result, db.builds.entries().reversed())

  // A proof doesn't know the order of a reversed walk, so this reverses the list.
  var all = db.builds.all().to_list()
  all.reverse()
  all
}

pub fn current_builds(db: State, user: User) -> List<(Text, Build)> {
  claim every (id, saved) in result { identical(db.builds.row(id), some(saved)) }
  claim are_current(db, result.map(((id, _)) => id))

  // The same again by rows, for a caller that doesn't keep the ids.
  claim every (_, saved) in result { not saved.is_archived }
  claim every id: Text {
    if db.builds.row(id)?.is_archived == false {
      any (listed, _) in result { listed == id }
    }
  }

  builds(db, user).filter(((_, saved)) => not saved.is_archived)
}

// These are the ids of all the builds that aren't archived, once each, and of no others.
pub spec fn are_current(db: State, ids: [Text]) -> Bool {
  ids.all_distinct(id => id)
    and every id: Text { ids.has(id) == (db.builds.row(id)?.is_archived == false) }
}

pub fn build(db: State, _user: User, id: Str) -> Build {
  db.builds.get(id) else fail calls.not_found("There's no such build.")
}
