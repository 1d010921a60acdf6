// Saved rows refer to things by id. These are the forms in which the screens name them.
import fields
import ./account
import ./records { Stamp }
import ./state { State }

pub data Byline { name: Text, at: Moment }

pub Byline is fields.Fields

pub fn byline(db: State, stamp: Stamp) -> Byline {
  Byline { name: account.name_of(db, stamp.user_id), at: stamp.at }
}
