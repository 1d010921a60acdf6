// What a `Reading` is to one board, this is to the checklist that applies a modification to
// several.
import calls { Seen }
import ../../src/bench { Batch, Candidate }
import ../../src/viewed { Viewed }

// `version` is that of the modification's wording.
pub data BatchReading { version: Int, boards: List<ReadBoard> }

pub data ReadBoard { key id: Text, revision: Int }

pub fn BatchReading.new(loaded: Batch) -> BatchReading {
  BatchReading {
    version: loaded.step.version,
    boards: loaded.boards.map(board => ReadBoard { id: board.id, revision: board.revision }),
  }
}

// Nothing has been read of a board that was added after the checklist was loaded.
pub fn BatchReading.revision_of(self, id: Str) -> Int {
  @boards.first_where(it => it.id == id)?.revision else 0
}

pub fn BatchReading.read_through(edit self, id: Str, revision: Int) {
  @boards.retain(it => it.id != id)
  @boards.push(ReadBoard { id, revision })
}

// A tick, and the revision that its board had when it was made.
pub data BoardMark { key id: Text, revision: Int }

// A tick ends for good once anyone logs work on the modification, on that board.
pub fn is_ticked(board: Candidate, marks: [BoardMark]) -> Bool {
  marks.any(mark => mark.id == board.id and board.worked_at.all(at => at <= mark.revision))
}

// A board whose tick has ended is still sent until that work has been read, and the server then
// refuses it. Otherwise the rest would be saved by someone who took it to be among them.
pub fn BatchReading.sends(self, board: Candidate, marks: [BoardMark]) -> Bool {
  // No ticked board is left out, and any other that's sent has an entry that hasn't been read.
  claim if is_ticked(board, marks) { result }
  claim if result and not is_ticked(board, marks) {
    any at in board.worked_at { at > @revision_of(board.id) }
  }

  read = @revision_of(board.id)
  marks.any(
    mark => mark.id == board.id and not board.worked_at.any(at => mark.revision < at <= read)
  )
}

pub fn BatchReading.seen(self, number: Int, ids: [Text]) -> Seen<Map<Text, Viewed>> {
  versions = Map.of([number], it => (it, @version))

  // allow(unchecked-edit): A refresh doesn't move a BatchReading on.
  Seen.of(Map.of(ids, id => (id, Viewed { revision: @revision_of(id), versions })))
}
