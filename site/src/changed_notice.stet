// A form that alters a board keeps the revision that it was loaded with, although the screen around
// it follows other people's changes. The server refuses that revision once it's old. This notice
// shows what has happened since, and only its button moves the revision on.
import calls { Seen }
import ../../src/history { ShownEntry }
import ../../src/viewed { Viewed }
import ./log_entry { LogEntry }

// `log` has the newest entry first.
pub view ChangedNotice(log: [ShownEntry], seen_revision: Int, on.read: Int) {
  live unread = log.filter(entry => entry.revision > seen_revision)

  newest = @unread.first() else return

  <div class="changed stack" role="alert">
    <strong>"This board has changed since you opened this screen."</strong>
    for entry in @unread { <LogEntry entry={entry}/> }
    <div class="row">
      <button type="button" on.click={on.read(newest.revision)}>"I've read this"</button>
      <span class="muted">"Nothing can be saved until you have."</span>
    </div>
  </div>
}

pub fn seen_at(revision: Int) -> Seen<Viewed> {
  // allow(unchecked-edit): A refresh doesn't move the revision on.
  Seen.of(Viewed { revision })
}
