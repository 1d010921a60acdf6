// Asks what a build makes of each modification.
import editing { Draft }
import ../../src/build_form { Need, NeedRows, Stance }
import ../../src/mods { ShownMod }
import ./parts { ModNumber }

table Choice | label: Str   | stance: Stance? {
  required   | "Required"   | :required
  either     | "Either way" | none
  forbidden  | "Forbidden"  | :forbidden
}

pub view NeedsPicker(catalog: [ShownMod], edit needs: Draft<NeedRows>) {
  fn row_of(number: Int) -> Int? { @needs.find_where(row => row.number.value() == number) }

  // The rows stay in the server's order, or else moving them would count as an edit.
  fn choose(number: Int, choice: Choice) {
    match (row_of(number), choice.stance) {
      (some(row), some(stance)) => @needs[row].stance.set(stance)
      (some(row), none) => _ = @needs.remove(row)
      (none, some(stance)) => {
        position = @needs.count(row => row.number.value() is some(other) and other < number)
        @needs.insert(position, Draft.of(Need { number, stance }))
      }
      (none, none) => {}
    }
  }

  <fieldset form-part={edit @needs}>
    <legend>"What it needs from a board"</legend>
    if catalog.is_empty() {
      <p class="muted">"No modifications have been defined yet, so any board will suit it."</p>
    }
    <ul class="list">
      for mod in catalog {
        position = row_of(mod.number)
        chosen = if position is some(row) { @needs[row].stance.value() } else { none }
        <li class="need">
          <div>
            <span><ModNumber number={mod.number}/>" {mod.details.title}"</span>

            // If someone else has chosen differently, Stet asks here which to keep.
            if position is some(row) { <span form-part={edit @needs[row]}></span> }
          </div>
          <span class="segmented" role="group" aria-label={mod.details.title}>
            for choice in Choice.all {
              <button
                type="button"
                class="small {choice.name}"
                aria-label="M{mod.number} {choice.label}"
                aria-pressed={chosen == choice.stance}
                on.click={choose(mod.number, choice)}
              >
                {choice.label}
              </button>
            }
          </span>
        </li>
      }
    </ul>
  </fieldset>
}
