// Every form that alters a board draws this. It shows the entries that the person hasn't read.
import ../../src/history { ShownEntry }
import ./log_entry { LogEntry }

// `log` has the newest entry first, and `on.read` gets the newest revision that was shown. A screen
// with several boards gives each one's name.
pub view ChangedNotice(log: [ShownEntry], since: Int, board_name: Text? = none, on.read: Int) {
  live unread = log.filter(entry => entry.revision > since)

  newest = @unread.first() else return

  <div class="changed stack" role="alert">
    <strong>"{board_name else "This board"} has changed since you opened this screen."</strong>
    for entry in @unread { <LogEntry entry={entry}/> }
    <div class="row">
      <button
        type="button"
        aria-label={if board_name is some(name) { "I've read this about {name}" }}
        on.click={on.read(newest.revision)}
      >
        "I've read this"
      </button>
      <span class="muted">"Nothing can be saved until you have."</span>
    </div>
  </div>
}
