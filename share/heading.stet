// What a series is called.

pub type Title = Text
  where not it.is_blank() and it.char_count() <= 80, "Enter a name of up to 80 characters."

// Others can see when and where a private series meets, and who organizes it, but not its title.
pub data Heading { title: Title, is_private: Bool }

pub const hidden_title: Title = "Private meeting"

// What to call a series where anyone might read it, such as in a tab's title, which the browser's
// history keeps.
pub fn Heading.public_title(self) -> Title {
  if @is_private { hidden_title } else { @title }
}
