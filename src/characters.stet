// What counts as a space, a mark, a letter or a digit, however it was typed.
import unicode

pub const no_break_space = "\u{a0}"

// `_` stands for a no-break space.
pub fn is_blank(c: Char) -> Bool { c == '_' or c.is_space() or unicode.is_default_ignorable(c) }

// With the accents and primes that people type for one.
pub fn is_apostrophe(c: Char) -> Bool {
  c is '\'' | '’' | '‘' | '‛' | 'ʼ' | 'ʹ' | '`' | '´' | '′' | '＇'
}

// With hyphens and the minus sign.
pub fn is_dash(c: Char) -> Bool { c == '−' or unicode.category(c) is :dash_punctuation }

// Letters and digits are asked about for three reasons, and the answers differ:
//
//                               a é 7   ٣ ½ ²   Ⅳ     ʼ, invisible letters   _
//   is_name_char                yes     no      no    yes                    yes
//   would_join_name             yes     yes     no    no                     no
//   decides_capital             yes     yes     yes   no                     no

// Whether a name in a rule or a language file may have it.
pub fn is_name_char(c: Char) -> Bool { unicode.is_letter(c) or c.is_digit() or c == '_' }

// Whether it would read as part of a section's name that it touches in a draft.
pub fn would_join_name(c: Char) -> Bool { reads_as_letter(c) or reads_as_digit(c) }

// The first such character in a sentence gets the capital, or goes without if it's a numeral.
pub fn decides_capital(c: Char) -> Bool {
  reads_as_letter(c) or reads_as_digit(c) or unicode.category(c) is :letter_number
}

// A digit of any script, or a sign such as "½" or "²". A numeral such as "Ⅳ" isn't one.
pub fn reads_as_digit(c: Char) -> Bool { unicode.category(c) is :decimal_number | :other_number }

// Unicode counts some apostrophes and invisible characters as letters, and a reader doesn't.
fn reads_as_letter(c: Char) -> Bool {
  unicode.is_letter(c) and not is_apostrophe(c) and not is_blank(c)
}
