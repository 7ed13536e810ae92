// The names of time zones, as a manager types them and is offered them.
import unicode

// Gives "America/New York" for "America/New_York", and "new york" for " new  york".
pub fn as_words(text: Str) -> Text { unicode.words(text.replace("_", " ")).join(" ") }

// These mislead, since Etc/GMT-5 is five hours ahead of UTC, and none has summer time.
pub fn is_offset(zone: Str) -> Bool { zone.contains("GMT") and not zone.ends_with("GMT") }
