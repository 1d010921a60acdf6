// A modification as its form has it. Each relation is a row with a key, so Stet merges two people's
// edits one relation at a time. It would treat a set as one value, and keep only one person's.
import calls
import fields
import ../share/relations { Relations }
import ./records { ModDetails, ModTitle, Note, Procedure, Undoing }

// These are two types, so that Stet doesn't take a row for one that has moved from the other list.
pub data Base { key number: Int }
pub data Rival { key number: Int }

pub data ModForm {
  title: ModTitle,
  reason: Note,
  apply: Procedure,
  undo: Undoing,
  is_permanent: Bool = false,
  built_on: List<Base> = [],
  clashes: List<Rival> = [],
}

pub Base is fields.Fields
pub Rival is fields.Fields
pub ModForm is fields.Fields

// The rows are in the order of their numbers.
pub fn of(saved: ModDetails, relations: Relations, number: Int) -> ModForm {
  claim result.says(saved, none)
  claim every other: Int {
    result.built_on.has(Base { number: other }) == relations.built_on.has((number, other))
  }

  claim every other: Int {
    result.clashes.has(Rival { number: other }) == relations.clash(number, other)
  }

  bases = relations.bases_of(number).keys().sorted()
  rivals = relations.rivals_of(number).keys().sorted()
  prove every other: Int { bases.has(other) == relations.built_on.has((number, other)) }
  prove every other: Int { rivals.has(other) == relations.clash(number, other) }
  ModForm {
    title: saved.title,
    reason: saved.reason,
    apply: saved.apply,
    undo: saved.undo,
    is_permanent: saved.is_permanent,
    built_on: bases.map(base => Base { number: base }),
    clashes: rivals.map(rival => Rival { number: rival }),
  }
}

// `kept` is how it was undone before this edit, which stands in for what a permanent one leaves
// blank.
pub fn ModForm.to_save(self, kept: Undoing? = none) -> ModDetails {
  claim succeeds == @is_complete()
  claim if succeeds { @says(result, kept) }

  if not @is_permanent and @undo.instructions is none {
    fail calls.invalid("Say how to undo it, or make it permanent.", field: "undo.instructions")
  }

  if not @is_permanent and @undo.minutes is none {
    fail calls.invalid("Enter the minutes to undo it, or make it permanent.", field: "undo.minutes")
  }

  undo = Undoing {
    instructions: if @undo.instructions is none { kept?.instructions } else { @undo.instructions },
    minutes: if @undo.minutes is none { kept?.minutes } else { @undo.minutes },
  }

  ModDetails { title: @title, reason: @reason, apply: @apply, undo, is_permanent: @is_permanent }
}

pub spec fn ModForm.is_complete(self) -> Bool {
  @is_permanent or (@undo.instructions is not none and @undo.minutes is not none)
}

pub spec fn ModForm.says(self, saved: ModDetails, kept: Undoing?) -> Bool {
  (@title, @reason, @apply, @is_permanent)
      == (saved.title, saved.reason, saved.apply, saved.is_permanent)
    and saved.undo.instructions
      == (if @undo.instructions is none { kept?.instructions } else { @undo.instructions })
    and saved.undo.minutes == (if @undo.minutes is none { kept?.minutes } else { @undo.minutes })
}

pub fn ModForm.bases(self) -> Set<Int> {
  claim every number: Int { result.has(number) == @built_on.has(Base { number }) }

  Set.of(@built_on.map(row => row.number))
}

pub fn ModForm.rivals(self) -> Set<Int> {
  claim every number: Int { result.has(number) == @clashes.has(Rival { number }) }

  Set.of(@clashes.map(row => row.number))
}
