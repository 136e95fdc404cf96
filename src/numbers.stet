// Exact numbers. They're kept as the digits that the staff wrote and are never computed with, so
// nothing can round them, overflow or drop a trailing zero.

pub type Digit = Ascii where '0' <= it <= '9'
pub type Mark = Ascii where it is '\'' | '_' | '.' | ','

pub data Number { whole: List<Digit>, fraction: List<Digit> = [] } where whole.size > 0

// How a language punctuates a number.
pub data Style { thousands: Mark, decimal: Mark } where thousands != decimal

// Reads a number such as 5, 0.50 or 20'000. Leading zeros and apostrophes that aren't at the
// thousands are refused, since they suggest that a digit was lost.
pub fn parse(text: Str) -> Number? {
  // Apart from the apostrophes, it's exactly what was written.
  claim if result is some(number) {
    text.bytes.filter(byte => byte != '\'') == ungrouped(number.whole, '.', number.fraction)
  }

  (before_point, after_point) = text.cut('.')
  groups = before_point.split('\'').list()
  if groups.size > 1
      and not (1 <= groups[0].size <= 3 and groups[1..].all(group => group.size == 3)) {
    return none
  }

  whole = try parse_digits(before_point.bytes.filter(byte => byte != '\''))
  if whole.size > 1 and whole[0] == '0' { return none }
  decimals = after_point else return Number { whole }
  Number { whole, fraction: try parse_digits(decimals) }
}

fn parse_digits(text: [u8]) -> List<Digit>? {
  claim if result is some(found) { found.size > 0 and found == text }

  if text.is_empty() { return none }
  var digits = List<Digit>()
  for byte in text { digits.push(try Digit.of(byte)) }
  digits
}

// Reads a style from the way that it writes 1000.5, such as 1'000,5.
pub fn Style.from_sample(sample: Str) -> Style? {
  ['1', thousands, '0', '0', '0', decimal, '5'] = sample.bytes else return none
  if thousands == decimal or decimal is not '.' | ',' { return none }
  Style { thousands: try Mark.of(thousands), decimal }
}

spec fn ungrouped(whole: [u8], decimal: u8, fraction: [u8]) -> [u8] {
  if fraction.is_empty() { whole } else { whole + [decimal] + fraction }
}

pub fn Number.written(self, style: Style) -> Text {
  // Apart from the marks at the thousands, these are exactly the digits, around the decimal mark.
  claim result.bytes.filter(byte => byte != style.thousands)
    == ungrouped(@whole, style.decimal, @fraction)

  var text = ""
  for at, digit in @whole {
    invariant text.bytes.filter(byte => byte != style.thousands) == @whole[..at]

    if at > 0 and (@whole.size - at) % 3 == 0 { text.push(style.thousands) }
    text.push(digit)
  }

  for at, digit in @fraction {
    invariant text.bytes.filter(byte => byte != style.thousands)
      == ungrouped(@whole, style.decimal, @fraction[..at])

    if at == 0 { text.push(style.decimal) }

    text.push(digit)
  }

  text
}
