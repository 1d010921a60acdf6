// What someone's screen had shown them of a board. A change to one comes with this in a
// `calls.Seen`, which package.stet doesn't let the server make. So it can only be the request's.

pub data Viewed { revision: Int }
