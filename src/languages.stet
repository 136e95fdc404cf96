// What a translator supplies for one language, and how a form is looked up in it.
import unicode
import ./numbers { Number, Style }

// Grammatical features by their category, as in gender: f and case: dat.
pub type Features = Map<Text, Text>

// The program sets these categories. Translators declare any others.
pub const number_category = "number"
pub const polarity_category = "polarity"
pub const sound_category = "before"

pub fn is_built_in(category: Str) -> Bool {
  [number_category, polarity_category, sound_category].has(category)
}

pub data Language {
  code: Text,
  number_style: Style,
  money_style: Style,
  singular: SingularRule,
  sounds: Map<Text, Text>,  // The sound of each beginning of a word, as in hô: vowel.
  entries: Map<(Kind, Text), Entry>,
}

// Which amounts take a singular unit. French says "1,5 jour", and German "1,5 Tage".
pub type SingularRule = one | below_two

pub table Kind | has_gender: Bool {
  noun         | true
  word         | false
  phrase       | false
  verb         | false
  unit         | true
  currency     | true
  pattern      | false
}

// The patterns that sentences are built from.
pub table Frame | title: Str    | parameters: [Str] {
  statement     | "statement"   | ["outcome"]
  rule          | "rule"        | ["outcome", "condition"]
  definition    | "definition"  | ["name", "condition"]
  exception     | "exception"   | ["condition"]
  item          | "item"        | ["condition"]
  clause        | "clause"      | ["subject", "predicates"]
  definite      | "definite"    | ["noun"]
  conjunction   | "and"         | []
  disjunction   | "or"          | []
  all_of        | "all_of"      | []
  any_of        | "any_of"      | []
  not_all_of    | "not_all_of"  | []
  none_of       | "none_of"     | []
  met           | "met"         | ["name"]
  not_met       | "not_met"     | ["name"]
  applies       | "applies"     | ["name"]
  not_applies   | "not_applies" | ["name"]
  full_stop     | "full_stop"   | []
  colon         | "colon"       | []
}

pub data Entry {
  parameters: List<Text> = [],
  singular_features: Features = Map(),  // A noun's own features, such as its gender.
  plural_features: Features = Map(),    // These can differ, as in Italian "il dito", "le dita".
  rows: List<Row> = [],
  line: Int = 0,  // Where its heading is in the file.
}

// One form or pattern. It serves for every value of a category that its tags don't name.
pub data Row { tags: List<Tag>, pieces: List<Piece>, line: Int = 0 }
pub data Tag { category: Text, values: List<Text> }

// Glue removes the space that follows it, as after "l’".
pub type Piece = text(Text) | glue | argument(index: Size, features: Features) | word(WordSlot)
pub data WordSlot { name: Text, features: Features, agrees_with: Size? }

// Where both have a category, `added` wins.
pub fn merged(take features: Features, added: Features) -> Features {
  claim every category: Text {
    result.get(category) == (added.get(category) else (old features).get(category))
  }

  for category, value in added { features[category] = value }
  features
}

// The features that others agree with. A `pl` in the entry's heading wins, as for "les bagages".
pub fn Language.own_features(self, kind: Kind, name: Str, is_plural: Bool) -> Features {
  // Whatever its heading says, a plural never asks for a singular form.
  claim if is_plural { result.get(number_category) == "pl" }

  // Nor does an entry whose heading says `pl`. Anything else is singular.
  claim if not is_plural {
    headed = @entries.get((kind, name))?.singular_features.get(number_category)
    result.get(number_category) == if headed == "pl" { "pl" } else { "sg" }
  }

  // Whatever makes it plural, its gender and any other features are then the plural's.
  claim if @entries.get((kind, name)) is some(heading) {
    given = if result.get(number_category) == "pl" {
      heading.plural_features
    } else {
      heading.singular_features
    }

    every category: Text {
      category == number_category or result.get(category) == given.get(category)
    }
  }

  entry = @entries.get((kind, name)) else return number_alone(is_plural)
  takes_plural = is_plural or entry.singular_features.get(number_category) == "pl"
  in_heading = if takes_plural { entry.plural_features } else { entry.singular_features }

  // The number comes first, since a report lists tags in this order.
  var own = number_alone(takes_plural)
  for category, tag in in_heading {
    invariant every each: Text {
      each == number_category
        or own.get(each) == if _rest.has(each) { none } else { in_heading.get(each) }
    }

    if category != number_category { own[category] = tag }
  }

  own
}

fn number_alone(is_plural: Bool) -> Features {
  Map.of_pairs([(number_category, if is_plural { "pl" } else { "sg" })])
}

pub proof fn plural_noun_ignores_rule(language: Language, name: Str) {
  // A noun that's always plural has the same features whether or not the rule says `plural`.
  claim if language.entries.get((:noun, name)) is some(heading)
      and heading.singular_features.get(number_category) == "pl" {
    language.own_features(:noun, name, false) == language.own_features(:noun, name, true)
  }
}

// Whether a place could ask for this feature, and the file still be accepted.
pub fn Language.may_ask_for(self, category: Str) -> Bool {
  not is_built_in(category) and not @entries.any((_, entry) => entry.plural_features.has(category))
}

pub fn Language.verbs_ask_for(self, category: Str) -> Bool {
  @entries.any((key, entry) => key.0 == :verb and entry.rows.any(row => row.asks_for(category)))
}

pub fn Entry.depends_on(self, category: Str) -> Bool {
  @rows.any(row => row.tags.any(tag => tag.category == category))
}

pub fn Entry.find_row(self, wanted: Features) -> Size? {
  // A form is only used for features that its translator tagged it with, and is found if it's
  // there.
  claim if result is some(at) { at < @rows.size and is_supplied_for(@rows[at], wanted) }
  claim if result is none {
    every row in @rows { not is_supplied_for(row, wanted) }
  }

  @rows.find_where(row => row.tags.all(tag => tag.accepts(wanted)))
}

spec fn is_supplied_for(row: Row, wanted: Features) -> Bool {
  every tag in row.tags {
    any value in tag.values { wanted.get(tag.category) == value }
  }
}

fn Tag.accepts(self, wanted: Features) -> Bool {
  wanted.get(@category) is some(value) and @values.has(value)
}

// Returns a category that `wanted` leaves open, if some row would fit with the right value for it.
pub fn Entry.undecided_category(self, wanted: Features) -> Text? {
  row = try @rows.first_where(row => row.could_fit(wanted))
  (try row.tags.first_where(tag => not wanted.has(tag.category))).category
}

fn Row.could_fit(self, wanted: Features) -> Bool {
  @tags.all(tag => tag.accepts(wanted) or not wanted.has(tag.category))
}

// A category that an entry depends on. It was given no tag, or one that none of the rows has.
pub data Mismatch { category: Text, tag: Text? }

pub fn Entry.mismatches(self, wanted: Features) -> List<Mismatch> {
  var found = List<Mismatch>()
  for category, tag in wanted {
    if @depends_on(category) and not @rows.any(row => row.values(category).has(tag)) {
      found.push(Mismatch { category, tag })
    }
  }

  for row in @rows {
    if not row.could_fit(wanted) { continue }
    for tag in row.tags {
      if not wanted.has(tag.category) {
        found.push_unique(Mismatch { category: tag.category, tag: none })
      }
    }
  }

  found
}

pub fn Row.values(self, category: Str) -> List<Text> {
  @tags.first_where(tag => tag.category == category)?.values else []
}

pub fn Row.asks_for(self, category: Str) -> Bool {
  @pieces.any(piece => piece is :argument(_, asked) and asked.has(category))
}

// Whether some features would fit both rows, so that choosing one would be a guess.
pub fn Row.overlaps(self, other: Row) -> Bool {
  claim every wanted: Features {
    if is_supplied_for(self, wanted) and is_supplied_for(other, wanted) { result }
  }

  @tags.all(ours => other.tags.all(theirs => {
    ours.category != theirs.category or ours.values.any(value => theirs.values.has(value))
  }))
}

pub fn SingularRule.is_plural(self, number: Number) -> Bool {
  match self {
    :one => number.whole != ['1'] or not number.fraction.is_empty()
    :below_two => number.whole != ['0'] and number.whole != ['1']
  }
}

// Spelling doesn't settle a sound ("l’hôpital", "le hangar"), so this goes by the longest beginning
// that the translator listed, and returns none if there isn't one.
pub fn first_sound(sounds: Map<Text, Text>, word: Str) -> Text? {
  lowered = unicode.lower(word)
  var longest = 0, found: Text? = none
  for beginning, sound in sounds {
    if beginning.size > longest and lowered.starts_with(beginning) {
      longest = beginning.size
      found = sound
    }
  }

  found
}
