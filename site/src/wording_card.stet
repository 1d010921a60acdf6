// One of the wordings that a modification has had.
import locale
import ../../src/mods { ShownWording }

pub view WordingCard(shown: ShownWording) {
  <div class="card stack wording">
    <hgroup>
      <h3>{shown.wording.title}</h3>
      <p>"Written by {shown.written.name} on {locale.date_time(shown.written.at)}"</p>
    </hgroup>
    <div><strong>"To apply it"</strong><p class="prose">{shown.wording.to_apply}</p></div>
    if shown.wording.to_undo is some(to_undo) {
      <div><strong>"To undo it"</strong><p class="prose">{to_undo}</p></div>
    }
  </div>
}
