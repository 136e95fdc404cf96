// Finds whether two rows could print alike, however they're spelled in the translator's file.
import unicode
import ./characters { is_apostrophe, is_blank }
import ./languages { Language, Piece, Row, Tag, WordSlot }

// All that a row could print: for each of its pieces, the texts that could stand there.
type Appearance = List<List<Text>>

// Stands for any argument. Its features are ignored, since many nouns look the same in every case.
const any_argument = "\u{0}"

// Returns the line of the first of `rows` that could print like one of `others`. A plain copy
// counts even if its words haven't been supplied yet.
pub fn first_line_like(rows: [Row], others: [Row], language: Language) -> Int? {
  appearances = others.map(other => appearance(other, language))
  for row in rows {
    ours = appearance(row, language)
    for at, other in others {
      if row.pieces == other.pieces or can_match(ours, appearances[at]) { return row.line }
    }
  }

  none
}

pub fn are_alike(first: Str, second: Str) -> Bool { noticeable(first) == noticeable(second) }

fn appearance(row: Row, language: Language) -> Appearance {
  row.pieces.map(piece => piece_texts(piece, row, language))
}

fn piece_texts(piece: Piece, row: Row, language: Language) -> List<Text> {
  match piece {
    :text(text) => [noticeable(text)]
    :glue => [""]
    :argument(_, _) => [any_argument]
    :word(slot) => {
      word = language.entries.get((:word, slot.name)) else return []
      place = Row { tags: known_tags(slot, row), pieces: [] }
      word.rows.filter(form => form.overlaps(place)).map(form => noticeable(own_text(form)))
    }
  }
}

// What's known of a word's features before there's a rule to word.
fn known_tags(slot: WordSlot, row: Row) -> List<Tag> {
  asked = slot.features.map((category, value) => Tag { category, values: [value] })
  if slot.agrees_with is not none { return asked }

  // The row and the word are followed by different words, so a sound isn't passed down.
  asked + row.tags.filter(tag => {
    tag.category != languages.sound_category and not slot.features.has(tag.category)
  })
}

fn own_text(row: Row) -> Text {
  var all_text = ""
  for piece in row.pieces {
    if piece is :text(text) { all_text.add(text) }
  }

  all_text
}

// Leaves out what a reader would pass over: spaces, capitals, invisible characters and the shape
// of an apostrophe.
fn noticeable(text: Str) -> Text {
  var kept = ""
  for c in text.chars {
    if is_blank(c) { continue }
    kept.push_char(if is_apostrophe(c) { '\'' } else { c })
  }

  unicode.nfkd(unicode.fold_full(kept))
}

// How far an appearance has been read: `rest` is what's left of the piece before `next`.
data Place { next: Size = 0, rest: List<u8> = [] }

// Reads both in step, and visits each pair of places once, since there can be too many ways to
// print a row to list them.
fn can_match(first: Appearance, second: Appearance) -> Bool {
  var pending: List<(Place, Place)> = [(Place {}, Place {})], seen = Set<(Place, Place)>()
  while pending.pop() is some(places) {
    if not seen.add(places) { continue }
    (ours, theirs) = places
    if ours.rest.is_empty() and first.get(ours.next) is some(texts) {
      for text in texts { pending.push((ours.entering(text), theirs)) }
    } else if theirs.rest.is_empty() and second.get(theirs.next) is some(texts) {
      for text in texts { pending.push((ours, theirs.entering(text))) }
    } else if ours.rest.is_empty() and theirs.rest.is_empty() {
      return true
    } else if ours.rest.starts_with(theirs.rest) or theirs.rest.starts_with(ours.rest) {
      common = min(ours.rest.size, theirs.rest.size)
      pending.push((ours.past(common), theirs.past(common)))
    }
  }

  false
}

fn Place.entering(self, text: Str) -> Place { Place { next: @next + 1, rest: text.bytes } }
fn Place.past(self, count: Size) -> Place { Place { next: @next, rest: @rest[count..] } }
