// What a `Reading` is to one board, this is to the checklist that applies a modification to
// several.
import calls { Seen }
import ../../src/bench { Batch }
import ../../src/viewed { Viewed }

// `version` is that of the modification's wording.
pub data BatchReading { version: Int, boards: List<ReadBoard> }

pub data ReadBoard { key id: Text, revision: Int }

pub fn BatchReading.new(loaded: Batch) -> BatchReading {
  BatchReading {
    version: loaded.step.version,
    boards: loaded.boards.map(board => ReadBoard { id: board.id, revision: board.revision }),
  }
}

// Nothing has been read of a board that was added after the checklist was loaded.
pub fn BatchReading.revision_of(self, id: Str) -> Int {
  @boards.first_where(it => it.id == id)?.revision else 0
}

pub fn BatchReading.seen(self, number: Int, ids: [Text]) -> Seen<Map<Text, Viewed>> {
  versions = Map.of([number], it => (it, @version))

  // allow(unchecked-edit): A refresh doesn't move a BatchReading on.
  Seen.of(Map.of(ids, id => (id, Viewed { revision: @revision_of(id), versions })))
}
