// A build as its form has it. Each need is a row with a key, so Stet merges two people's edits one
// modification at a time. It would treat a set as one value, and keep only one person's.
import fields
import ../share/fit { Needs }
import ./records { BuildDetails, Name, Note }

pub type Stance = required | forbidden
pub data Need { key number: Int, stance: Stance }

pub type NeedRows = List<Need>
  where Set.of(it.map(need => need.number)).size == it.size,
    "A build can't both require and forbid a modification."

pub data BuildForm { name: Name, version: Name, notes: Note, needs: NeedRows }

pub Need is fields.Fields
pub BuildForm is fields.Fields

// The rows are in the order of their numbers.
pub fn of(saved: BuildDetails) -> BuildForm {
  claim result.says(saved)

  needs = saved.needs.required.union(saved.needs.forbidden).keys().sorted().map(number => Need {
    number,
    stance: if saved.needs.required.has(number) { :required } else { :forbidden },
  })

  BuildForm { name: saved.name, version: saved.version, notes: saved.notes, needs }
}

pub fn BuildForm.to_save(self) -> BuildDetails {
  claim @says(result)

  needs = Needs { required: @numbers_with(:required), forbidden: @numbers_with(:forbidden) }
  BuildDetails { name: @name, version: @version, notes: @notes, needs }
}

fn BuildForm.numbers_with(self, stance: Stance) -> Set<Int> {
  Set.of(@needs.filter(need => need.stance == stance).map(need => need.number))
}

// No need is lost, added or turned round between the form and the saved build.
pub spec fn BuildForm.says(self, saved: BuildDetails) -> Bool {
  (@name, @version, @notes) == (saved.name, saved.version, saved.notes) and every number: Int {
    saved.needs.required.has(number) == @needs.has(Need { number, stance: :required })
      and saved.needs.forbidden.has(number) == @needs.has(Need { number, stance: :forbidden })
  }
}
