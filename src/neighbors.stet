// Whether what's printed beside a number, or a section's name, would make it read as another one.
import unicode
import ./characters { is_apostrophe, is_blank, is_dash, reads_as_digit, would_join_name }

// As in "1" before 5, "0." before 5, or "CHF -" before 5.
pub fn changes_next_number(text: Str) -> Bool {
  seen = visible(text)
  (start, marks) = unicode.split_suffix_where(seen, is_mark)
  if last_char(start) is some(c) and reads_as_digit(c) { return not is_break(marks) }

  // A sign or a point counts where it begins a word or follows a digit, so "Fr.5" and
  // "1 day-5 days" are fine.
  (before, sign) = unicode.split_suffix_where(seen, c => is_dash(c) or c is '.' | ',')
  previous = last_char(before) else ' '
  not sign.is_empty() and (is_blank(previous) or is_opening(previous) or reads_as_digit(previous))
}

// As in "0", ".50", " 000" or "-7" after 5.
pub fn changes_previous_number(text: Str) -> Bool {
  seen = visible(text)
  (marks, rest) = unicode.split_prefix_where(seen, is_mark)
  if starts_with_digit(rest) { return not is_break(marks) }
  starts_with_digit(unicode.split_prefix_where(seen, is_dash).1)
}

// Whether two of a rule's numbers read as one. A space parts them unless three digits follow it,
// so "CHF 500 30 days" will do, and "CHF 5 100 days" won't.
pub fn joins_numbers(between: Str, second: Str) -> Bool {
  if between == " " {
    return unicode.split_prefix_where(second, reads_as_digit).0.size == 3
  }

  unicode.split_prefix_where(between, is_mark).1.is_empty() and not is_break(between)
}

// As in "0" after D1, or "A" before it.
pub fn changes_name(before: Str, after: Str) -> Bool {
  (last_char(visible(before)) is some(c) and would_join_name(c))
    or (visible(after).bytes.decode_char(0) is some((c, _)) and would_join_name(c))
}

fn visible(text: Str) -> Text {
  var kept = ""
  for c in text.chars {
    if not unicode.is_default_ignorable(c) { kept.push_char(c) }
  }

  kept
}

fn starts_with_digit(text: Str) -> Bool {
  text.bytes.decode_char(0) is some((c, _)) and reads_as_digit(c)
}

// A bracket or a quotation mark, after which a word begins.
fn is_opening(c: Char) -> Bool {
  c == '"' or unicode.category(c) is :open_punctuation | :initial_punctuation
}

// What can stand between the digits of one number.
fn is_mark(c: Char) -> Bool { c is '.' | ',' or is_apostrophe(c) or is_blank(c) }

// No number has a space after its point or comma.
fn is_break(marks: Str) -> Bool { marks.contains(", ") or marks.contains(". ") }

fn last_char(text: Str) -> Char? { text.last_bytes(4).char_list().last() }
