// What an office manager says about a room. A form shows the message that follows each `where`.

pub type RoomName = Text
  where not it.is_blank() and it.char_count() <= 40, "Enter a name of up to 40 characters."

pub type Seats = Int where 1 <= it <= 1_000, "Enter a number from 1 to 1,000."
pub type RoomNote = Text where it.char_count() <= 120, "Keep this to 120 characters."

pub data RoomDetails { name: RoomName, seats: Seats, note: RoomNote = "" }
