// A screen that alters a board keeps what it was loaded with, although it follows other people's
// changes. The server refuses that once it's old, and only the person's own press moves it on.
import calls { Seen }
import ../../src/bench { Bench }
import ../../src/viewed { Viewed }

// `was_retired` is as of the start, so that a button keeps its meaning if someone else gets there
// first. `wordings` leaves out the modifications that were read in their first.
pub data Reading { revision: Int, was_retired: Bool, wordings: List<ReadWording> }

pub data ReadWording { key number: Int, version: Int }

pub fn Reading.new(loaded: Bench) -> Reading {
  Reading {
    revision: loaded.board.revision,
    was_retired: loaded.board.is_retired,
    wordings: loaded.steps
      .filter(step => step.version > 1)
      .map(step => ReadWording { number: step.mod.number, version: step.version }),
  }
}

pub fn Reading.version_of(self, number: Int) -> Int {
  @wordings.first_where(it => it.number == number)?.version else 1
}

pub fn Reading.confirm(edit self, number: Int, version: Int) {
  @wordings.retain(it => it.number != number)
  @wordings.push(ReadWording { number, version })
}

pub fn Reading.seen(self) -> Seen<Viewed> {
  versions = Map.of(@wordings, it => (it.number, it.version))

  // allow(unchecked-edit): A refresh doesn't move a Reading on.
  Seen.of(Viewed { revision: @revision, versions })
}
