// Asks which modifications one is built on, and which it clashes with.
import editing { Draft }
import text_search
import widgets/combobox { MultiSelect, Option }
import ../../src/mod_form { Base, Rival }
import ../../src/mods { ShownMod }

// `others` has every modification but the one that's being edited. The rows stay in the server's
// order, or else moving them would count as an edit.
pub view RelationPickers(
  others: [ShownMod],
  edit built_on: Draft<List<Base>>,
  edit clashes: Draft<List<Rival>>,
) {
  live bases = @built_on.filter_map(row => row.number.value())
  live rivals = @clashes.filter_map(row => row.number.value())

  <div class="columns">
    <ModsPicker
      id="built-on"
      label="Built on"
      hint="These go on first, and stay while it's there."
      others={others}
      chosen={@bases}
      on.add={@built_on.insert(
        @bases.count(other => other < value),
        Draft.of(Base { number: value }),
      )}
      on.remove={@built_on.retain(row => row.number.value() != value)}
    />
    <ModsPicker
      id="clashes-with"
      label="Clashes with"
      hint="No board can have it together with one of these."
      others={others}
      chosen={@rivals}
      on.add={@clashes.insert(
        @rivals.count(other => other < value),
        Draft.of(Rival { number: value }),
      )}
      on.remove={@clashes.retain(row => row.number.value() != value)}
    />
  </div>
}

view ModsPicker(
  id: HtmlName,
  label: Str,
  hint: Str,
  others: [ShownMod],
  chosen: [Int],
  on.add: Int,
  on.remove: Int,
) {
  var search = ""
  live matches = others
    .filter(mod => not chosen.has(mod.number))
    .map(option_for)
    .filter(option => text_search.contains(option.label, @search))

  fn choose(options: [Option]) {
    numbers = options.filter_map(option => option.value.to_int())
    for number in chosen.filter(it => not numbers.has(it)) { on.remove(number) }
    for number in numbers.filter(it => not chosen.has(it)) { on.add(number) }
  }

  // An Enter that picks nothing would send the form. `on.keydown.enter` wouldn't hear Shift+Enter.
  <div
    class="picker"
    on.keydown={if event.key == "Enter" and event.in_text_field { event.prevent_default() }}
  >
    <label for={id}>{label}</label>
    <MultiSelect
      id={id}
      placeholder="Type to find one"
      data-never-store=""
      chosen={others.filter(mod => chosen.has(mod.number)).map(option_for)}
      options={@matches}
      no_options=""
      on.search={@search = value}
      on.change={choose(value)}
    />

    // The list could say that nothing matches, but Enter closes it.
    <small class="muted" role="status">
      if @search != "" and @matches.is_empty() {
        <span class="caution">"No other modification matches."</span>
      } else {
        {hint}
      }
    </small>
  </div>
}

fn option_for(mod: ShownMod) -> Option {
  Option { value: "{mod.number}", label: "{mod.code} {mod.details.title}" }
}
