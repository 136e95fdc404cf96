// Helpers for tests that read a page as a reviewer would, knowing only a few words of each
// language.
import unicode
import /src/language_file
import /src/languages { Language }
import /src/policies { Policy }
import /src/reviews { Review, review }
import ./samples { french, german, italian, romansh }

// `object_case` is the tag that a preposition asks for.
pub table Reviewer | file: Str | words: Words  | object_case: Str {
  de               | german    | german_words  | "dat"
  fr               | french    | french_words  | "plain"
  it               | italian   | italian_words | "plain"
  rm               | romansh   | romansh_words | "plain"
}

// Enough of each word to recognize it in a draft.
pub data Words {
  and_word: Str,
  or_word: Str,
  not_word: Str,
  if_word: Str,
  exception: Str,  // How one begins.
  at_least: Str,   // This and `no_one` tell the lists' headings apart.
  no_one: Str,
  definition: Str,  // This and `rule` come before a section's name.
  rule: Str,
  premiums: Str,
  damage: Str,
  garage: Str,
  police: Str,
  stolen: Str,
  hour: Str,  // A unit has a word for each form that a case can give it.
  hours: Str,
  day: Str,
  days: Str,
  premium_of: Str,  // This and `is_in` come before an amount.
  is_in: Str,
}

const german_words = Words {
  and_word: " und ",
  or_word: " oder ",
  not_word: " nicht",
  if_word: ", wenn",
  exception: "diese bestimmung gilt nicht",
  at_least: "mindestens",
  no_one: "keine",
  definition: "bedingung",
  rule: "bestimmung",
  premiums: "prämien",
  damage: "schaden",
  garage: "garage",
  police: "polizei",
  stolen: "gestohlen",
  hour: "stunde",
  hours: "stunden",
  day: "tag",
  days: "tage tagen",
  premium_of: "Prämie von",
  is_in: "ist in",
}

const french_words = Words {
  and_word: " et ",
  or_word: " ou ",
  not_word: " pas ",
  if_word: " si ",
  exception: "cette disposition ne s’applique pas",
  at_least: "au moins",
  no_one: "aucune",
  definition: "condition",
  rule: "disposition",
  premiums: "primes",
  damage: "dommage",
  garage: "garage",
  police: "police",
  stolen: "volé",
  hour: "heure",
  hours: "heures",
  day: "jour",
  days: "jours",
  premium_of: "prime de",
  is_in: "est dans",
}

const italian_words = Words {
  and_word: " e ",
  or_word: " o ",
  not_word: "non ",
  if_word: " se ",
  exception: "questa disposizione non si applica",
  at_least: "almeno",
  no_one: "nessuna",
  definition: "condizione",
  rule: "disposizione",
  premiums: "premi",
  damage: "danno",
  garage: "autorimessa",
  police: "polizia",
  stolen: "rubat",
  hour: "ora",
  hours: "ore",
  day: "giorno",
  days: "giorni",
  premium_of: "premio di",
  is_in: "è in",
}

const romansh_words = Words {
  and_word: " e ",
  or_word: " u ",
  not_word: " betg ",
  if_word: ", sch",
  exception: "questa disposiziun na vala betg",
  at_least: "almain",
  no_one: "nagina",
  definition: "cundiziun",
  rule: "disposiziun",
  premiums: "premias",
  damage: "donn",
  garage: "garascha",
  police: "polizia",
  stolen: "engul",
  hour: "ura",
  hours: "uras",
  day: "di",
  days: "dis",
  premium_of: "premia da",
  is_in: "è en",
}

// The shipped file, and a phrase that can put an amount on any noun. Its parentheses keep a
// subject's amount apart from one that begins a German predicate.
pub fn Reviewer.source(self) -> Text {
  "{@file}phrase valued(head, sum) = \{head} valued (\{sum {@object_case}})\n"
}

pub fn Reviewer.language(self) -> Language { language_file.parse(@source()) }

pub fn drafted(policy: Policy, language: Str) -> Review {
  review(policy, [language_file.parse(language)])
}

pub const punctuation = ascii_set(".,()")

pub fn words_of(text: Str) -> List<Text> {
  unicode.lower(text).split_in(ascii_set(" \n,.:")).map(word => "{word}")
}

pub type Width = Int where 1 <= it <= 200

// Reads a section in either layout, and returns each language's code, followed by its lines.
pub fn versions_of(section: Str, width: Width?) -> List<List<Text>> {
  if width is none { unstacked(section) } else { unwrapped(section) }
}

fn unstacked(section: Str) -> List<List<Text>> {
  section.split_text("\n\n").map(block => {
    var lines: List<Text> = [block[..2]]
    for line in block.lines() { lines.push(line[4..]) }
    lines
  })
}

// Each sentence has to begin on the same row in all the columns.
fn unwrapped(section: Str) -> List<List<Text>> {
  rows = section.lines().filter(row => not row.starts_with("--"))
  var columns = rows[0].split('|').map(code => List.filled(1, "{code.trim()}"))
  var is_finished = List.filled(columns.size, true)
  for row in rows[1..] {
    begins_sentence = not is_finished.has(false)
    cells = " {row}".split('|').map(cell => "{cell.trim_prefix(" ").trim_end()}")
    expect cells.size == columns.size
    for at, cell in cells {
      expect cell.is_empty() == (is_finished[at] and not begins_sentence)
      if cell.is_empty() { continue }
      edit lines = columns[at]
      if begins_sentence { lines.push(cell) } else { lines[lines.size - 1].add(" {cell.trim()}") }
      is_finished[at] = cell.ends_with(".") or cell.ends_with(":")
    }
  }

  columns
}
