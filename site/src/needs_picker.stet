// Asks what a build makes of each modification.
import editing { Draft }
import ../../src/build_form { Need, NeedRows, Stance }
import ../../src/mods { ShownMod }
import ./parts { ModNumber }

table label(stance: Stance) -> Str {
  :required  => "Required"
  :either    => "Either way"
  :forbidden => "Forbidden"
}

table news(stance: Stance) -> Str {
  :required  => "is now required"
  :either    => "can now be either way"
  :forbidden => "is now forbidden"
}

// `saved` has the build's needs as they're saved now.
pub view NeedsPicker(catalog: [ShownMod], saved: [Need], edit needs: Draft<NeedRows>) {
  fn row_of(number: Int) -> Int? { @needs.find_where(row => row.number.value() == number) }

  // The rows stay in the server's order, or else moving them would count as an edit.
  fn choose(number: Int, stance: Stance) {
    needs_row = stance is not :either or saved.any(need => need.number == number)
    match (row_of(number), needs_row) {
      (some(row), true) => @needs[row].stance.set(stance)
      (some(row), false) => _ = @needs.remove(row)
      (none, true) => {
        position = @needs.count(row => row.number.value() is some(other) and other < number)
        @needs.insert(position, Draft.of(Need { number, stance }))
      }
      (none, false) => {}
    }
  }

  <fieldset form-part={edit @needs}>
    <legend>"What it needs from a board"</legend>
    if catalog.is_empty() {
      <p class="muted">"No modifications have been defined yet, so any board will suit it."</p>
    }
    <ul class="list">
      for mod in catalog {
        position = row_of(mod.number)
        chosen =
          (if position is some(row) { @needs[row].stance.value() } else { none }) else Stance.either
        <li class="need">
          <div>
            <span><ModNumber number={mod.number}/>" {mod.details.title}"</span>

            // If someone else has chosen differently, Stet asks here which to keep. The style sheet
            // shows their choice only while it's asking.
            if position is some(row) {
              theirs =
                saved.first_where(need => need.number == mod.number)?.stance else Stance.either
              <strong class="theirs">"M{mod.number} {mod.details.title} {news(theirs)}."</strong>
              <span form-part={edit @needs[row]}></span>
              <span form-part={edit @needs[row].stance}></span>
            }
          </div>
          <span class="segmented" role="group" aria-label={mod.details.title}>
            for stance in Stance.all {
              <button
                type="button"
                class="small {stance.name}"
                aria-label="M{mod.number} {label(stance)}"
                aria-pressed={chosen == stance}
                on.click={choose(mod.number, stance)}
              >
                {label(stance)}
              </button>
            }
          </span>
        </li>
      }
    </ul>
  </fieldset>
}
