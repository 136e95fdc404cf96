// Joins a sentence's fragments into the text that's printed. Any row can end up beside an amount or
// a name, so only the whole sentence shows whether each still reads as the rule wrote it.
import unicode
import ./characters { decides_capital, no_break_space }
import ./gaps { Gap, Incomplete, Lack }
import ./languages { Frame, Kind }
import ./neighbors

// A fragment is the translator's own wording, unless it's `verbatim`.
pub data Fragment { text: Text, verbatim: Verbatim? = none }

// Text from the rule, with the entry that's reported if its neighbors would change it.
pub type Verbatim = number(kind: Kind, unit: Text) | name(Frame)

// Where a verbatim fragment is in the joined text.
type Span { verbatim: read Verbatim, start: Size, end: Size }

const excerpt_margin = 20  // Bytes, which is enough for a translator to recognize the row.

// `backward` begins with the sentence's last fragment.
pub fn finish(backward: [Fragment]) -> Text {
  claim if fails Incomplete { gaps: found } { found.size > 0 }

  (text, spans) = joined(backward)
  check_numbers(text, spans.filter(span => span.verbatim is :number(_, _)))
  names = spans.filter(span => span.verbatim is :name(_))
  check_names(text, names)
  as_printed(text, names)
}

// The text as it stands, with no checks and no capital.
pub fn unfinished(backward: [Fragment]) -> Text { joined(backward).0 }

fn joined(backward: [Fragment]) -> (Text, List<Span>) {
  var text = "", spans = List<Span>()
  for fragment in reverse backward {
    start = text.size
    text.add(fragment.text)
    if fragment.verbatim is some(verbatim) { spans.push(Span { verbatim, start, end: text.size }) }
  }

  (text, spans)
}

fn check_numbers(text: Str, numbers: [Span]) {
  var found = List<Gap>()
  for at, number in numbers {
    before = text[(numbers.get(at - 1)?.end else 0)..number.start]
    digits = text[number.start..number.end]
    after = text[number.end..(numbers.get(at + 1)?.start else text.size)]
    if neighbors.changes_next_number(before)
        or neighbors.changes_previous_number(after)
        or (at > 0 and neighbors.joins_numbers(before, digits)) {
      found.push(number.verbatim.gap(:separation(excerpt(text, number))))
    }
  }

  if not found.is_empty() { fail Incomplete { gaps: found } }
}

fn excerpt(text: Str, number: Span) -> Text {
  before = text[..number.start].last_bytes(excerpt_margin)
  after = text[number.end..].first_bytes(excerpt_margin)
  "{before}{text[number.start..number.end]}{after}".replace("_", " ")
}

fn check_names(text: Str, names: [Span]) {
  var found = List<Gap>()
  for at, name in names {
    before = text[(names.get(at - 1)?.start else 0)..name.start]
    after = text[name.end..(names.get(at + 1)?.end else text.size)]
    if neighbors.changes_name(before, after) {
      found.push(name.verbatim.gap(:joined_name(text[name.start..name.end])))
    }
  }

  if not found.is_empty() { fail Incomplete { gaps: found } }
}

fn Verbatim.gap(self, take lack: Lack) -> Gap {
  match self {
    :number(kind, unit) => Gap { kind, name: unit, lack }
    :name(frame) => Gap { kind: :pattern, name: frame.title, lack }
  }
}

// Sections' names stay as they were written, with their underscores and small letters.
fn as_printed(text: Str, names: [Span]) -> Text {
  opening = text[..(names.first()?.start else text.size)]
  var printed = capitalized(opening.replace("_", no_break_space))
  for at, name in names {
    printed.add(text[name.start..name.end])
    after = text[name.end..(names.get(at + 1)?.start else text.size)]
    printed.add(after.replace("_", no_break_space))
  }

  printed
}

// A digit has no capital, so nothing changes if one comes before the first letter.
fn capitalized(text: Str) -> Text {
  (marks, words) = unicode.split_prefix_where(text, c => not decides_capital(c))
  (first, size) = words.bytes.decode_char(0) else return text
  "{marks}{unicode.title_char(first)}{words[size..]}"
}
