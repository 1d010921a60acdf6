// The rows that the server saves. A form shows the message that follows each `where`.
import calls
import fields
import unicode
import ../share/fit { Needs, Work }

// Who did something, and when.
pub data Stamp { user_id: Text, at: Moment }

pub type Note = Text where it.char_count() <= 1_000, "Keep this to 1,000 characters."

pub type Name = Text
  where not unicode.trim(it).is_empty() and it.char_count() <= 40, "Enter from 1 to 40 characters."

// A name that's pasted may have any kind of space in it, or characters that aren't drawn at all.
// U+2800 is the braille pattern with no dots.
fn is_unseen(c: Char) -> Bool {
  c.is_space() or unicode.is_default_ignorable(c) or c.is_unsafe_to_print() or c == '\u{2800}'
}

// Names that have the same key count as the same name.
pub fn name_key(name: Str) -> Text {
  unicode.name_key(unicode.split_where(name, is_unseen).join(""))
}

// Whether a name has nothing to see. The types of names can't ask this, since rows that were saved
// with such a name still have to be read.
pub fn looks_blank(name: Str) -> Bool { unicode.trim_where(name, is_unseen).is_empty() }

// `message` is the one that the field's type has for a blank entry.
pub fn check_visible(name: Str, field: Str, message: Str = "Enter from 1 to 40 characters.") {
  if looks_blank(name) { fail calls.invalid(message, field: field) }
}

// ## Modifications

pub type ModTitle = Text
  where not unicode.trim(it).is_empty() and it.char_count() <= 80,
    "Enter a title of up to 80 characters."

pub type Instructions = Text
  where not unicode.trim(it).is_empty() and it.char_count() <= 4_000,
    "Say what to do at the bench, in up to 4,000 characters."

pub type Minutes = Int where 1 <= it <= 9_999, "Enter from 1 to 9,999 minutes."

// How to apply a modification, or how to undo it.
pub data Procedure { instructions: Instructions, minutes: Minutes }

// A permanent modification needs neither part, and keeps any that it has been given.
pub data Undoing { instructions: Instructions?, minutes: Minutes? }

pub fn Undoing.procedure(self) -> Procedure? {
  Procedure { instructions: try @instructions, minutes: try @minutes }
}

pub data ModDetails {
  title: ModTitle,
  reason: Note,
  apply: Procedure,
  undo: Undoing,
  is_permanent: Bool = false,
} where is_permanent or (undo.instructions is not none and undo.minutes is not none)

pub Procedure is fields.Fields
pub Undoing is fields.Fields
pub ModDetails is fields.Fields

// What someone at the bench goes by. A modification's minutes, purpose and relations are no part of
// it.
pub data Wording { title: ModTitle, to_apply: Instructions, to_undo: Instructions? }

pub fn ModDetails.wording(self) -> Wording {
  // The rules and the mutations both call this, so only this claim would notice a mistake in it.
  claim (result.title, result.to_apply, result.to_undo)
    == (@title, @apply.instructions, @undo.instructions)

  Wording { title: @title, to_apply: @apply.instructions, to_undo: @undo.instructions }
}

pub data SignedWording { wording: Wording, written: Stamp }

// `version` counts its wordings, and `worded` signs the present one. Without that, whoever saved
// the modification last is taken for the author.
pub data Mod {
  details: ModDetails,
  defined: Stamp,
  edited: Stamp? = none,
  version: Int = 1,
  worded: Stamp? = none,
}

pub fn Mod.present_wording(self) -> SignedWording {
  SignedWording { wording: @details.wording(), written: @worded else @edited else @defined }
}

// ## Boards

pub type Detail = Text where it.char_count() <= 60, "Keep this to 60 characters."

// `design` is the version of the layout that the board was made from, such as "Rev B".
pub data BoardDetails { name: Name, design: Detail, location: Detail }

pub BoardDetails is fields.Fields

// `revision` counts the entries in the board's log.
pub data Board {
  details: BoardDetails,
  mods: Set<Int> = Set(),
  is_retired: Bool = false,
  revision: Int = 0,
}

// Work with no steps is how a note is logged by itself.
pub type Change =
  | added(BoardDetails)
  | edited(was: BoardDetails, now: BoardDetails)
  | worked(Work)
  | retired
  | returned

// `versions` has the wording that stood for each step, by its modification's number.
pub data Entry { change: Change, note: Note, made: Stamp, versions: Map<Int, Int> = Map() }

// An entry from before wordings were kept has no versions, and goes by each first wording.
pub fn Entry.version_of(self, number: Int) -> Int { @versions.get(number) else 1 }

pub fn Board.after(self, change: Change) -> Board {
  // The log's rule calls this too, so only these claims would notice a mistake in it.
  claim result.revision == @revision + 1
  claim result.mods == (if change is :worked(done) { done.done_on(@mods) } else { @mods })
  claim result.details == match change {
    :added(given) | :edited(_, given) => given
    else => @details
  }

  claim result.is_retired == (change is :retired or (@is_retired and change is not :returned))

  var next = Board { ..self, revision: @revision + 1 }
  match change {
    :added(details) | :edited(_, details) => next.details = details
    :worked(work) => next.mods = work.done_on(@mods)
    :retired => next.is_retired = true
    :returned => next.is_retired = false
  }

  next
}

// ## Builds

// `name` is the firmware's, which its builds share.
pub data BuildDetails { name: Name, version: Name, notes: Note, needs: Needs }

pub BuildDetails is fields.Fields

pub fn BuildDetails.release_key(self) -> (Text, Text) { (name_key(@name), name_key(@version)) }

// `named_before` has the modifications in its earlier needs, and only its form reads that.
pub data Build {
  details: BuildDetails,
  registered: Stamp,
  edited: Stamp? = none,
  is_archived: Bool = false,
  named_before: Set<Int> = Set(),
}

pub fn Build.title(self) -> Text { "{@details.name} {@details.version}" }
