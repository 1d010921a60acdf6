// Asks what a build makes of each modification.
import editing { Draft }
import ../../share/fit { Needs }
import ../../src/mods { ShownMod }
import ./parts { ModNumber }

table Stance | label: Str {
  required   | "Required"
  either     | "Either way"
  forbidden  | "Forbidden"
}

table stance_of(is_required: Bool, is_forbidden: Bool) -> Stance? {
  true  | false => :required
  false | false => :either
  false | true  => :forbidden
  true  | true  => none
}

fn with_member(numbers: Set<Int>, number: Int, is_member: Bool) -> Set<Int> {
  if is_member { numbers.union(Set.of([number])) } else { numbers.filter(other => other != number) }
}

// The two sets are read apart. Someone else's edit can be merged in and contradict this one, and
// the draft then has no value as a whole until the person has chosen again.
pub view NeedsPicker(catalog: [ShownMod], edit needs: Draft<Needs>) {
  live required = @needs.required.value() else Set<Int>()
  live forbidden = @needs.forbidden.value() else Set<Int>()

  fn choose(number: Int, stance: Stance) {
    @needs.required.set(with_member(@required, number, stance is :required))
    @needs.forbidden.set(with_member(@forbidden, number, stance is :forbidden))
  }

  <fieldset form-part={edit @needs}>
    <legend>"What it needs from a board"</legend>
    if catalog.is_empty() {
      <p class="muted">"No modifications have been defined yet, so any board will suit it."</p>
    }
    <ul class="list">
      for mod in catalog {
        chosen = stance_of(@required.has(mod.number), @forbidden.has(mod.number))
        <li class="need">
          <div>
            <span><ModNumber number={mod.number}/>" {mod.details.title}"</span>
            if chosen is none {
              <small class="danger">"Someone else has chosen the opposite. Choose again."</small>
            }
          </div>
          <span class="segmented" role="group" aria-label={mod.details.title}>
            for stance in Stance.all {
              <button
                type="button"
                class="small {stance.name}"
                aria-label="M{mod.number} {stance.label}"
                aria-pressed={chosen == stance}
                on.click={choose(mod.number, stance)}
              >
                {stance.label}
              </button>
            }
          </span>
        </li>
      }
    </ul>
  </fieldset>
}
