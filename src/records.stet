// The rows that the server saves. A form shows the message that follows each `where`.
import fields
import unicode

// Who did something, and when.
pub data Stamp { user_id: Text, at: Moment }

pub type Note = Text where it.char_count() <= 1_000, "Keep this to 1,000 characters."

// ## Modifications

pub type ModTitle = Text
  where not unicode.trim(it).is_empty() and it.char_count() <= 80,
    "Enter a title of up to 80 characters."

pub type Instructions = Text
  where not unicode.trim(it).is_empty() and it.char_count() <= 4_000,
    "Say what to do at the bench, in up to 4,000 characters."

pub type Minutes = Int where 1 <= it <= 9_999, "Enter from 1 to 9,999 minutes."

// How to apply a modification, or how to undo it.
pub data Procedure { instructions: Instructions, minutes: Minutes }

pub data ModDetails { title: ModTitle, reason: Note, apply: Procedure, undo: Procedure }

pub Procedure is fields.Fields
pub ModDetails is fields.Fields

pub data Mod { details: ModDetails, defined: Stamp, edited: Stamp? = none }
