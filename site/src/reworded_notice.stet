// A ticked step draws this if its wording has changed since the checklist was loaded.
import ../../src/mods
import ./wording_card { WordingCard }

// `on.confirm` gets the version that was shown as the new one.
pub view RewordedNotice(number: Int, read_version: Int, to_untick: Str, on.confirm: Int) {
  live wordings = Server.mods.wordings(number)

  all = @wordings else return
  now = all.first() else return
  was = all.first_where(it => it.version == read_version) else return

  if was.version == now.version { return }

  <div class="reworded stack" role="alert">
    <strong>"M{number} has been reworded since you opened this checklist."</strong>
    <div class="columns">
      <div class="stack"><span class="muted">"It was"</span><WordingCard shown={was}/></div>
      <div class="stack"><span class="muted">"It's now"</span><WordingCard shown={now}/></div>
    </div>
    <div class="row">
      <button
        type="button"
        aria-label="My work matches the new wording of M{number}"
        on.click={on.confirm(now.version)}
      >
        "My work matches the new wording"
      </button>
      <span class="muted">"If it doesn't, untick {to_untick}."</span>
    </div>
  </div>
}
