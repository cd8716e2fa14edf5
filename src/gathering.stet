// A gathering as it's saved. Nothing here knows about the store or about who is calling.

// A form shows the message that follows each `where`.
pub type Title = Text
  where not it.is_blank() and it.char_count() <= 80, "Give it a name of up to 80 characters."

pub type Place = Text where it.char_count() <= 120, "Keep the place to 120 characters."
pub type Note = Text where it.char_count() <= 500, "Keep the note to 500 characters."
pub type Turnout = Int where 1 <= it <= 100, "Choose a number from 1 to 100."

pub data Details { title: Title, place: Place = "", note: Note = "", min_turnout: Turnout }

pub data Gathering { organizer_id: Text, details: Details }

pub fn Gathering.includes(self, user_id: Str) -> Bool { @organizer_id == user_id }
