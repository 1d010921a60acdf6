// When a `Reading` or a `BatchReading` begins and ends. Every form that alters a board draws this.
//
// One begins as its screen is loaded. While the form has entries, a copy is kept in the draft, so
// whatever brings the entries back brings that too, in place of the new screen's. It ends when the
// screen is left with no entries, and the next visit starts afresh.

// `so_far` is the screen's. `kept` is the draft's copy, and `on.keep` has to replace that.
pub view KeepReading<R: Copy + Owned + Equal>(
  edit so_far: R,
  has_entries: Bool,
  kept: R?,
  on.keep: R?,
) {
  var had_entries = false

  task restore {
    restart on kept

    if kept is some(restored) { @so_far = restored }
  }

  // A form may open with entries that it can't see, as `EditBoard` can. So the copy is only dropped
  // when entries are seen to go.
  task keep {
    restart on @so_far, has_entries

    if @had_entries and not has_entries {
      on.keep(none)
    } else if has_entries or kept is not none {
      on.keep(@so_far)
    }

    @had_entries = has_entries
  }
}
