// A screen that alters a board keeps what it was loaded with, although it follows other people's
// changes. The server refuses that once it's old, and only the person's own press moves it on.
import calls { Seen }
import ../../src/bench { Bench }
import ../../src/viewed { Viewed }

// `was_retired` is as of the start, so that a button keeps its meaning if someone else gets there
// first.
pub data Reading { revision: Int, was_retired: Bool }

pub fn Reading.new(loaded: Bench) -> Reading {
  Reading { revision: loaded.board.revision, was_retired: loaded.board.is_retired }
}

pub fn Reading.seen(self) -> Seen<Viewed> {
  // allow(unchecked-edit): A refresh doesn't move a Reading on.
  Seen.of(Viewed { revision: @revision })
}
