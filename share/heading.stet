// What a series is called.

pub type Title = Text
  where not it.is_blank() and it.char_count() <= 80, "Enter a name of up to 80 characters."

// Others can see when and where a private series meets, and who organizes it, but not its title.
pub data Heading { title: Title, is_private: Bool }
