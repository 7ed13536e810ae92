// What's typed to find a meeting.

pub const max_search_length = 100

pub type SearchText = Text where it.char_count() <= max_search_length, "Enter up to 100 characters."
