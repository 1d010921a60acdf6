// A build as its form has it. Each need is a row with a key, so Stet merges two people's edits one
// modification at a time. It would treat a set as one value, and keep only one person's.
import fields
import ../share/fit { Needs }
import ./records { BuildDetails, Name, Note }

// A need that has been cleared keeps its row, as `either`. If someone has removed a row, Stet can't
// ask about it in its own place, or bring back a draft that changes it.
pub type Stance = required | either | forbidden
pub data Need { key number: Int, stance: Stance }

pub type NeedRows = List<Need>
  where Set.of(it.map(need => need.number)).size == it.size,
    "A build can't both require and forbid a modification."

pub data BuildForm { name: Name, version: Name, notes: Note, needs: NeedRows }

pub Need is fields.Fields
pub BuildForm is fields.Fields

// The rows are in the order of their numbers.
pub fn of(saved: BuildDetails, named_before: Set<Int> = Set()) -> BuildForm {
  claim result.says(saved)

  numbers = saved.needs.mods().union(named_before).keys().sorted()
  needs = numbers.map(number => Need { number, stance: stance_on(saved.needs, number) })
  prove every number: Int {
    if saved.needs.mods().has(number) { numbers.has(number) }
  }

  prove every number in numbers {
    needs.has(Need { number, stance: stance_on(saved.needs, number) })
  }

  BuildForm { name: saved.name, version: saved.version, notes: saved.notes, needs }
}

fn stance_on(needs: Needs, number: Int) -> Stance {
  if needs.required.has(number) { return :required }
  if needs.forbidden.has(number) { :forbidden } else { :either }
}

pub fn BuildForm.to_save(self) -> BuildDetails {
  claim @says(result)

  needs = Needs { required: @numbers_with(:required), forbidden: @numbers_with(:forbidden) }
  BuildDetails { name: @name, version: @version, notes: @notes, needs }
}

fn BuildForm.numbers_with(self, stance: Stance) -> Set<Int> {
  Set.of(@needs.filter(need => need.stance == stance).map(need => need.number))
}

// No need is lost, added or turned round between the form and the saved build.
pub spec fn BuildForm.says(self, saved: BuildDetails) -> Bool {
  (@name, @version, @notes) == (saved.name, saved.version, saved.notes) and every number: Int {
    saved.needs.required.has(number) == @needs.has(Need { number, stance: :required })
      and saved.needs.forbidden.has(number) == @needs.has(Need { number, stance: :forbidden })
  }
}
