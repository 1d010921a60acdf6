// Who may see and do what. Queries and mutations get their rows from these functions, and don't
// test the user themselves. The whole team shares one lab, so reading takes only a `User`, which
// shows that the caller is signed in.
import server/backend { User }
import ./records { Mod }
import ./state { State }

// Every modification, in the order of their numbers.
pub fn mods(db: State, _user: User) -> Map<Int, Mod> { db.mods.all().to_map() }
