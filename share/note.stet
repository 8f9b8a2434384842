// Text that someone writes freely, such as a background, a want, a reason or a note on terms.

pub type Note = Text where it.char_count() <= 600, "Keep this to 600 characters."
