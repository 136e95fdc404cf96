// What a reader takes a character of a translator's wording for, however it was typed.
import unicode

pub const no_break_space = "\u{a0}"

// `_` stands for a no-break space.
pub fn is_blank(c: Char) -> Bool { c == '_' or c.is_space() or unicode.is_default_ignorable(c) }

// With the accents and primes that people type for one.
pub fn is_apostrophe(c: Char) -> Bool {
  c is '\'' | '’' | '‘' | '‛' | 'ʼ' | 'ʹ' | '`' | '´' | '′' | '＇'
}

// With hyphens and the minus sign.
pub fn is_dash(c: Char) -> Bool { c == '−' or unicode.category(c) is :dash_punctuation }
