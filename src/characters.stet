// What a reader takes a character of a translator's wording for, however it was typed.
import unicode

// `_` stands for a no-break space.
pub fn is_blank(c: Char) -> Bool { c == '_' or c.is_space() or unicode.is_default_ignorable(c) }
