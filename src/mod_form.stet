// A modification as its form has it. Each relation is a row with a key, so Stet merges two people's
// edits one relation at a time. It would treat a set as one value, and keep only one person's.
import fields
import ./records { ModDetails, ModTitle, Note, Procedure }
import ./relations { Relations }

// These are two types, so that Stet doesn't take a row for one that has moved from the other list.
pub data Base { key number: Int }
pub data Rival { key number: Int }

pub data ModForm {
  title: ModTitle,
  reason: Note,
  apply: Procedure,
  undo: Procedure,
  built_on: List<Base> = [],
  clashes: List<Rival> = [],
}

pub Base is fields.Fields
pub Rival is fields.Fields
pub ModForm is fields.Fields

// The rows are in the order of their numbers.
pub fn of(saved: ModDetails, relations: Relations, number: Int) -> ModForm {
  claim result.to_save() == saved
  claim every other: Int {
    result.bases().has(other) == relations.built_on.has((number, other))
      and result.rivals().has(other) == relations.clash(number, other)
  }

  ModForm {
    title: saved.title,
    reason: saved.reason,
    apply: saved.apply,
    undo: saved.undo,
    built_on: relations.bases_of(number).keys().sorted().map(base => Base { number: base }),
    clashes: relations.clashing_with(Set.of([number]))
      .keys()
      .sorted()
      .map(rival => Rival { number: rival }),
  }
}

pub fn ModForm.to_save(self) -> ModDetails {
  ModDetails { title: @title, reason: @reason, apply: @apply, undo: @undo }
}

pub fn ModForm.bases(self) -> Set<Int> {
  claim every number: Int { result.has(number) == @built_on.has(Base { number }) }

  Set.of(@built_on.map(row => row.number))
}

pub fn ModForm.rivals(self) -> Set<Int> {
  claim every number: Int { result.has(number) == @clashes.has(Rival { number }) }

  Set.of(@clashes.map(row => row.number))
}
