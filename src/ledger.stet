// The only code that can write to a board or its log.
part of state

pub fn State.add_board(edit self, id: Str, details: BoardDetails, made: Stamp) {
  @check_name(id, details.name)
  board = Board { details }.after(:added(details))
  @log.insert((id, board.revision), Entry { change: :added(details), note: "", made })
  @boards.insert(id, board)
}

// Revisions only go up, so a board that has been altered and put back doesn't pass for unchanged.
pub fn State.change_board(edit self, id: Str, seen: Seen<Viewed>, entry: Entry) {
  claim if succeeds {
    (old @boards).row(id) is some(was)
      and was.revision == seen.value.revision
      and @boards.row(id)?.revision == seen.value.revision + 1
      and (if entry.change is :worked(done) { done.is_possible_on(was.mods) })
  }

  // Work is never logged under a wording that its checklist hadn't shown.
  claim if succeeds and entry.change is :worked(done) {
    @log.row((id, seen.value.revision + 1)) is some(logged)
      and every number in done.mods() { logged.version_of(number) == seen.value.version_of(number) }
  }

  // Nobody's work on another board is disturbed.
  claim @boards.differs_only_at(old @boards, id)

  @log_change(id, seen.value, entry)
}

// Logs the same work on each of the boards that were seen, on the same terms.
pub fn State.work_on_boards(
  edit self,
  seen: Seen<Map<Text, Viewed>>,
  done: Work,
  note: Note,
  made: Stamp,
) {
  claim succeeds == every id, viewed in seen.value { (old self).accepts(id, viewed, done, note) }
  claim identical(self, State { ..old self, boards: @boards, log: @log })
  claim if succeeds {
    every id, _ in seen.value { @has_logged(old self, id, done, note, made) }
  }

  claim if succeeds {
    every id: Text {
      seen.value.has(id) or identical(@boards.row(id), (old @boards).row(id))
    }
  }

  claim if succeeds {
    every id: Text {
      every revision: Int {
        (seen.value.has(id) and @boards.row(id)?.revision == revision)
          or identical(@log.row((id, revision)), (old @log).row((id, revision)))
      }
    }
  }

  entry = Entry { change: :worked(done), note, made }
  for id, viewed in seen.value {
    invariant identical(self, State { ..old self, boards: @boards, log: @log })
    invariant every other, theirs in seen.value {
      _rest.has(other)
        or ((old self).accepts(other, theirs, done, note)
          and @has_logged(old self, other, done, note, made))
    }

    invariant every other: Text {
      (seen.value.has(other) and not _rest.has(other))
        or identical(@boards.row(other), (old @boards).row(other))
    }

    invariant every other: Text {
      every revision: Int {
        (seen.value.has(other)
            and not _rest.has(other)
            and @boards.row(other)?.revision == revision)
          or identical(@log.row((other, revision)), (old @log).row((other, revision)))
      }
    }

    @log_change(id, viewed, entry)
  }
}

// This stays private, since a `Viewed` needn't have come from the request.
fn State.log_change(edit self, id: Str, viewed: Viewed, entry: Entry) {
  claim if entry.change is :worked(done) {
    succeeds == (old self).accepts(id, viewed, done, entry.note)
  }

  claim if succeeds and entry.change is :worked(done) {
    @has_logged(old self, id, done, entry.note, entry.made)
  }

  claim identical(self, State { ..old self, boards: @boards, log: @log })
  claim @boards.differs_only_at(old @boards, id)
  claim if succeeds { @log.differs_only_at(old @log, (id, viewed.revision + 1)) }

  board = @board(id)
  if board.revision != viewed.revision { fail refusals.board_changed(self, id, board) }
  @check_possible(id, board, entry)
  versions = @versions_for(entry.change)
  for number, version in versions {
    if viewed.version_of(number) != version { fail refusals.step_reworded(self, number) }
  }

  changed = board.after(entry.change)
  @log.insert((id, changed.revision), Entry { ..entry, versions })
  @boards.put(id, changed)
}

fn State.versions_for(self, change: Change) -> Map<Int, Int> {
  claim if change is :worked(done) {
    every number: Int {
      result.get(number)
        == (if done.mods().has(number) { @mods.row(number)?.version } else { none })
    }
  }

  :worked(work) = change else return Map()
  Map.of(work.mods().keys(), number => (number, @mod(number).version))
}

pub fn State.board(self, id: Str) -> Board {
  claim if succeeds { identical(@boards.row(id), some(result)) } else { @boards.row(id) is none }

  @boards.get(id) else fail calls.not_found("There's no such board.")
}

pub fn State.last_change(self, id: Str, board: Board) -> Stamp {
  @log.get((id, board.revision))?.made else panic("every revision is logged")
}

fn State.check_possible(self, id: Str, board: Board, entry: Entry) {
  name = board.details.name
  match entry.change {
    :returned => {
      if not board.is_retired { fail calls.invalid("{name} is already in service.") }
      @check_sound(board.mods, "{name} isn't sound, so it can't be returned to service.")
    }
    _ if board.is_retired => fail calls.invalid("{name} is retired. Return it to service first.")
    :retired => {}
    :added(_) => panic("only add_board logs that")
    :edited(_, details) => @check_name(id, details.name)
    :worked(work) => {
      @check_defined(work.apply)
      if not work.is_possible_on(board.mods) {
        fail calls.invalid("You can only undo what {name} has, and apply what it doesn't have.")
      }

      @check_permanence(work, entry.note)
      @check_sound(
        work.done_on(board.mods),
        "That would leave {name} unsound, so nothing was saved.",
      )
    }
  }
}

fn State.check_permanence(self, work: Work, note: Str) {
  claim succeeds == @respects_permanence(work, note)

  for number in work.undo {
    if @is_permanent(number) {
      fail calls.invalid("M{number} is permanent, so it can't be undone, and nothing was saved.")
    }
  }

  for number in work.strike_off {
    if not @is_permanent(number) {
      fail calls.invalid("M{number} isn't permanent, so it can't be struck off. Undo it instead.")
    }
  }

  if not work.strike_off.is_empty() and records.looks_blank(note) {
    fail calls.invalid("Write a note that says why it's being struck off.")
  }
}

pub spec fn State.respects_permanence(self, work: Work, note: Str) -> Bool {
  (every number in work.undo { not @is_permanent(number) })
    and (every number in work.strike_off { @is_permanent(number) })
    and (work.strike_off.is_empty() or not records.looks_blank(note))
}

fn State.check_sound(self, mods: Set<Int>, refusal: Str) {
  claim succeeds == @relations.is_sound(mods)

  if not @relations.is_sound(mods) {
    fail calls.invalid("{refusal} {breaches.in_words(@relations.broken_by(mods))}")
  }
}

fn State.check_name(self, id: Str, name: Str) {
  records.check_visible(name, "name")
  if @boards.find(it => it.name, records.name_key(name)) is some((other_id, _)) and other_id != id {
    fail calls.invalid("Another board already has that name.", field: "name")
  }
}

// ## The words that those claims use

// The board is as it was seen, and this work on it would break no rule.
spec fn State.accepts(self, id: Text, viewed: Viewed, done: Work, note: Str) -> Bool {
  @boards.row(id) is some(board)
    and board.revision == viewed.revision
    and not board.is_retired
    and @defines(done.apply)
    and done.is_possible_on(board.mods)
    and @respects_permanence(done, note)
    and @relations.is_sound(done.done_on(board.mods))
    and every number: Int {
      if done.removes(number) or done.apply.has(number) {
        @mods.row(number)?.version == viewed.version_of(number)
      }
    }
}

// The board has had just this work done to it, and has a new entry that says so.
spec fn State.has_logged(
  self,
  before: State,
  id: Text,
  done: Work,
  note: Str,
  made: Stamp,
) -> Bool {
  before.boards.row(id) is some(was)
    and @boards.row(id) is some(now)
    and was.after(:worked(done)) returns _
    and identical(now, was.after(:worked(done)))
    and before.log.row((id, now.revision)) is none
    and @log.row((id, now.revision)) is some(logged)
    and identical(logged.change, :worked(done))
    and logged.note == note
    and logged.made == made
    and every number: Int {
      if done.removes(number) or done.apply.has(number) {
        before.mods.row(number)?.version == logged.version_of(number)
      }
    }
}
