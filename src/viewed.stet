// What someone's screen had shown them of a board. A change to one comes with this in a
// `calls.Seen`, which package.stet doesn't let the server make. So it can only be the request's.

// `versions` has the wording of each modification, by its number, unless that was its first.
pub data Viewed { revision: Int, versions: Map<Int, Int> = Map() }

pub fn Viewed.version_of(self, number: Int) -> Int { @versions.get(number) else 1 }
