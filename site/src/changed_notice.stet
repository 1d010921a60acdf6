// Every form that alters a board draws this. It shows the entries that the person hasn't read.
import editing { Draft }
import ../../src/history { ShownEntry }
import ./log_entry { LogEntry }
import ./reading { Reading }

// `log` has the newest entry first. `kept` is the part of the form's draft that holds the Reading
// while anything is entered. So whatever brings the entries back brings that too, and a form with
// none starts afresh. `has_entries` has to stay true for as long as anything could come back.
pub view ChangedNotice(
  log: [ShownEntry],
  edit so_far: Reading,
  edit kept: Draft<Reading?>,
  has_entries: Bool,
) {
  task restore {
    restart on @kept

    if @kept.value() is some(restored) { @so_far = restored }
  }

  task keep {
    restart on @so_far, has_entries

    @kept.set(if has_entries { @so_far } else { none })
  }

  <UnreadEntries log={log} since={@so_far.revision} on.read={@so_far.revision = value}/>
}

// `on.read` gets the newest revision that was shown. A screen with several boards gives each one's
// name.
pub view UnreadEntries(log: [ShownEntry], since: Int, board_name: Text? = none, on.read: Int) {
  live unread = log.filter(entry => entry.revision > since)

  newest = @unread.first() else return

  <div class="changed stack" role="alert">
    <strong>"{board_name else "This board"} has changed since you opened this screen."</strong>
    for entry in @unread { <LogEntry entry={entry}/> }
    <div class="row">
      <button
        type="button"
        aria-label={if board_name is some(name) { "I've read this about {name}" }}
        on.click={on.read(newest.revision)}
      >
        "I've read this"
      </button>
      <span class="muted">"Nothing can be saved until you have."</span>
    </div>
  </div>
}
