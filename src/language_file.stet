// Reads a translator's file, and refuses one that could lose a condition, a negation or an amount.
// docs/LANGUAGES.md describes its format.
import unicode
import ./characters { is_name_char }
import ./languages {
  Entry, Frame, Kind, Language, Row, SingularRule, number_category, polarity_category,
  sound_category,
}
import ./lookalikes
import ./neighbors
import ./numbers { Style }
import ./templates { Categories, Mistake }

pub data Invalid { line: Int, message: Text }

type Reader {
  code: Text? = none,
  number_style: Style? = none,
  money_style: Style? = none,
  singular: SingularRule? = none,
  categories: Categories = built_in_categories,
  sounds: Map<Text, Text> = Map(),
  entries: Map<(Kind, Text), Entry> = Map(),
  open_entry: (Kind, Text)? = none,
  line: Int = 0,
}

const built_in_categories: Categories = Map.of_pairs([
  ("sg", number_category),
  ("pl", number_category),
  ("positive", polarity_category),
  ("negative", polarity_category),
])

// A reader of the drafts has to be able to tell these apart.
const logical_frames: List<Frame> = [
  :conjunction,
  :disjunction,
  :all_of,
  :any_of,
  :not_all_of,
  :none_of,
]

pub fn parse(text: Str) -> Language {
  // No row gets past the checks that stop it from dropping a part or leaving a form to be guessed.
  claim if succeeds { are_checked(result.entries) }

  // No heading can override a feature that a place asks for.
  claim if succeeds {
    every _, entry in result.entries {
      every category: Text {
        if entry.singular_features.has(category) or entry.plural_features.has(category) {
          is_never_asked_for(category, result.entries)
        }
      }
    }
  }

  var reader = Reader {}
  for at, line in text.lines() {
    reader.line = at + 1
    reader.read_line(line.cut('#').0) catch e { fail Invalid { line: at + 1, message: e.message } }
  }

  language = Language {
    code: reader.code else fail missing_line("language"),
    number_style: reader.number_style else fail missing_line("numbers"),
    money_style: reader.money_style else fail missing_line("money"),
    singular: reader.singular else fail missing_line("singular"),
    sounds: reader.sounds,
    entries: reader.entries,
  }

  // These checks need the whole file, since entries can come in any order.
  check_headings(language.entries)
  check_negatives(language)
  check_logical_frames(language, logical_frames)
  check_logical_frames(language, [:met, :not_met])
  check_logical_frames(language, [:applies, :not_applies])
  language
}

fn missing_line(keyword: Str) -> Invalid {
  Invalid { line: 1, message: "the file has no `{keyword}` line" }
}

fn Reader.read_line(edit self, line: Str) {
  claim if succeeds and are_checked(old @entries) { are_checked(@entries) }

  if line.is_blank() { return }
  words = line.words().list()
  if line[0].is_space() { return @add_row(words.join(" ")) }
  @open_entry = none
  match words {
    ["language", code] => set_once(edit @code, "{code}")
    ["numbers", sample] => set_once(edit @number_style, parse_style(sample))
    ["money", sample] => set_once(edit @money_style, parse_style(sample))
    ["singular", name] => {
      rule = SingularRule.from_name(name)
        else fail Mistake { message: "expected `one` or `below_two`" }
      set_once(edit @singular, rule)
    }
    ["feature", category, _, ..] => {
      if languages.is_built_in(category) {
        fail Mistake { message: "the feature `{category}` is built in" }
      }

      for tag in words[2..] { @declare(tag, category) }
    }
    ["before", sound, _, ..] => @add_sound(sound, words[2..])
    else => @add_entry(words[0], words[1..].join(" "))
  }
}

fn set_once<T>(edit setting: T?, take value: T) {
  if setting is not none { fail Mistake { message: "this is already set" } }
  setting = value
}

fn parse_style(sample: Str) -> Style {
  Style.from_sample(sample)
    else fail Mistake { message: "expected a sample such as 1'000.5 or 1_000,5" }
}

fn Reader.declare(edit self, tag: Str, category: Str) {
  known = @categories.get_or_insert(checked_name(tag), category)
  if known != category {
    fail Mistake { message: "`{tag}` is already a tag for `{known}`" }
  }
}

fn Reader.add_sound(edit self, sound: Str, beginnings: [Str]) {
  @declare(sound, sound_category)
  for beginning in beginnings {
    if @sounds.get_or_insert(unicode.lower(beginning), sound) != sound {
      fail Mistake { message: "`{beginning}` already has another sound" }
    }
  }
}

fn checked_name(name: Str) -> Text {
  if name.is_empty() or not name.char_list().all(is_name_char) {
    fail Mistake { message: "expected a name, and found `{name}`" }
  }

  name
}

// Reads a heading such as `unit hour(count) f`, which may have a row after it.
fn Reader.add_entry(edit self, keyword: Str, rest: Str) {
  claim if succeeds and are_checked(old @entries) { are_checked(@entries) }

  kind = Kind.from_name(keyword)
    else fail Mistake { message: "expected a setting, an entry or an indented row" }
  (heading, wording) = rest.cut('=')
  (name, parameters, tags) = split_heading(heading)
  if @entries.has((kind, name)) {
    fail Mistake { message: "there's already a {kind.name} `{name}`" }
  }

  check_parameters(kind, name, parameters)
  if not kind.has_gender and not tags.is_blank() {
    fail Mistake { message: "a {kind.name}'s tags go on its rows" }
  }

  (usual, in_plural) = tags.cut(',')
  singular_features = templates.parse_features(usual.words().list(), @categories)
  var plural_features = singular_features
  if in_plural is some(text) {
    words = text.words().list()
    ["plural", _, ..] = words else fail Mistake { message: "expected `plural` and a tag after `,`" }
    if words.has("sg") { fail Mistake { message: "a plural can't be `sg`" } }
    plural_features =
      languages.merged(plural_features, templates.parse_features(words[1..], @categories))
  }

  @entries[(kind, name)] = Entry { parameters, singular_features, plural_features, line: @line }
  @open_entry = (kind, name)
  if wording is some(text) { @add_row("={text}") }
}

// Returns the name, the parameters and what follows them.
fn split_heading(heading: Str) -> (Text, List<Text>, Str) {
  (name, some(opened)) = heading.cut('(') else {
    (first, others) = heading.cut(' ')
    return (checked_name(first), [], others else "")
  }

  (inside, some(tags)) = opened.cut(')') else fail Mistake { message: "a `(` isn't closed" }
  var parameters = List<Text>()
  for parameter in inside.split(',') { parameters.push(checked_name(parameter.trim())) }
  (checked_name(name.trim()), parameters, tags)
}

fn check_parameters(kind: Kind, name: Str, parameters: [Text]) {
  if Set.of(parameters).size < parameters.size {
    fail Mistake { message: "a parameter is repeated" }
  }

  arity = match kind {
    :noun | :word => 0
    :unit | :currency => 1
    :phrase | :verb => max(parameters.size, 1)
    :pattern => frame_named(name).parameters.size
  }

  if parameters.size != arity {
    fail Mistake { message: "`{name}` needs {arity.with_noun("parameter", "parameters")}" }
  }

  if kind == :pattern { check_order(frame_named(name), parameters) }
}

fn frame_named(name: Str) -> Frame {
  Frame.all.first_where(frame => frame.title == name)
    else fail Mistake { message: "there's no pattern named `{name}`" }
}

// Parameters are filled by position, so `rule(condition, outcome)` would turn every rule around.
fn check_order(frame: Frame, parameters: [Text]) {
  for at, parameter in parameters {
    if frame.parameters.find(parameter) is some(place) and place != at {
      heading = "{frame.title}({frame.parameters.join(", ")})"
      fail Mistake { message: "the parameters go in this order: `{heading}`" }
    }
  }
}

fn Reader.add_row(edit self, line: Str) {
  claim if succeeds and are_checked(old @entries) { are_checked(@entries) }

  (kind, name) = @open_entry
    else fail Mistake { message: "an indented row needs an entry above it" }
  (tags, some(wording)) = line.cut('=') else fail Mistake { message: "a row needs a `=`" }
  entry = @entries.get((kind, name)) else panic("the open entry was stored")
  row = Row {
    tags: templates.parse_tags(tags.words().list(), @categories),
    pieces: templates.parse_wording(wording.trim(), entry.parameters, @categories),
    line: @line,
  }

  check_slots(kind, entry.parameters, row)
  check_tags(kind, entry.rows, row)
  if kind is :unit | :currency { check_keeps_number(entry.parameters[0], row) }
  edit stored = @entries.get((kind, name)) else panic("the open entry was stored")
  stored.rows.push(row)
}

fn check_slots(kind: Kind, parameters: [Text], row: Row) {
  // No pattern drops or repeats what it's given. A verb's subject is placed by its clause.
  claim if succeeds { places_each_once(kind, parameters.size, row) }

  // This is why wording can't go around in a circle.
  if kind is :noun | :word and row.pieces.any(piece => piece is :word(_)) {
    fail Mistake { message: "a {kind.name}'s forms can't have braces" }
  }

  for at, parameter in parameters {
    places = row.pieces.count(piece => piece is :argument(index, _) and index == at)
    if kind == :verb and at == 0 {
      if places > 0 {
        fail Mistake { message: "leave out `\{{parameter}}`, since the clause places the subject" }
      }
    } else if places != 1 {
      fail Mistake { message: "`\{{parameter}}` has to appear exactly once" }
    }
  }
}

// A unit's own text is beside its number in every rule. Other neighbors are checked in each draft.
fn check_keeps_number(parameter: Str, row: Row) {
  at = row.pieces.find_where(piece => piece is :argument(_, _)) else panic("its slots were checked")
  if (row.pieces.get(at - 1) is some(:text(before)) and neighbors.changes_next_number(before))
      or (row.pieces.get(at + 1) is some(:text(after))
        and neighbors.changes_previous_number(after)) {
    fail Mistake { message: "the text beside `\{{parameter}}` would change the amount" }
  }
}

fn check_tags(kind: Kind, earlier: [Row], row: Row) {
  if kind == :noun and row.values(number_category).is_empty() {
    fail Mistake { message: "a noun's row needs `sg` or `pl`" }
  }

  if kind == :verb and row.values(polarity_category).size != 1 {
    fail Mistake { message: "a verb's row is either `positive` or `negative`" }
  }

  if earlier.find_where(other => other.overlaps(row)) is some(at) {
    fail Mistake { message: "no tag tells this row from the entry's row {at + 1}" }
  }
}

fn check_negatives(language: Language) {
  for (kind, _), entry in language.entries {
    if kind != :verb { continue }
    positives = entry.rows.filter(row => row.values(polarity_category).has("positive"))
    negatives = entry.rows.filter(row => row.values(polarity_category).has("negative"))
    if lookalikes.first_line_like(negatives, positives, language) is some(line) {
      fail Invalid { line, message: "the positive and the negative have the same wording" }
    }
  }
}

// No two of these patterns may print alike.
fn check_logical_frames(language: Language, frames: [Frame]) {
  var earlier = List<(Text, List<Row>)>()
  for (kind, name), entry in language.entries {
    if kind != :pattern or not frames.any(frame => frame.title == name) { continue }
    for (other, rows) in earlier {
      if lookalikes.first_line_like(entry.rows, rows, language) is some(line) {
        fail Invalid { line, message: "`{name}` and `{other}` have the same wording" }
      }
    }

    earlier.push((name, entry.rows))
  }
}

// A feature is either a noun's own, like its gender, or asked for by its place, like its case. If
// it could be both, one would silently override the other.
fn check_headings(entries: Map<(Kind, Text), Entry>) {
  claim if succeeds {
    every _, entry in entries {
      every category, _ in entry.plural_features { is_never_asked_for(category, entries) }
    }
  }

  var checked = Set<Text>()
  for _, entry in entries {
    invariant every each in checked { is_never_asked_for(each, entries) }
    invariant every key, done in entries {
      _rest.has(key) or every each, _ in done.plural_features { is_never_asked_for(each, entries) }
    }

    // The plural has every category that the singular has.
    for category, _ in entry.plural_features {
      invariant every each, _ in entry.plural_features {
        _rest.has(each) or is_never_asked_for(each, entries)
      }

      if checked.add(category) and line_asking_for(category, entries) is some(line) {
        message = "a heading can't set `{category}`, since line {line} asks for it"
        fail Invalid { line: entry.line, message }
      }
    }
  }
}

fn line_asking_for(category: Str, entries: Map<(Kind, Text), Entry>) -> Int? {
  claim (result is none) == is_never_asked_for(category, entries)

  for _, entry in entries {
    if entry.rows.first_where(row => row.asks_for(category)) is some(row) { return row.line }
  }

  none
}

// The rest of this file says what an accepted file is like, for the claims above.

spec fn is_never_asked_for(category: Str, entries: Map<(Kind, Text), Entry>) -> Bool {
  every _, entry in entries {
    every row in entry.rows {
      every piece in row.pieces {
        if piece is :argument(_, asked) { not asked.has(category) }
      }
    }
  }
}

spec fn are_checked(entries: Map<(Kind, Text), Entry>) -> Bool {
  every key, entry in entries { is_checked(key.0, entry) }
}

spec fn is_checked(kind: Kind, entry: Entry) -> Bool {
  (every category, _ in entry.singular_features { entry.plural_features.has(category) })
    and every at, row in entry.rows {
      places_each_once(kind, entry.parameters.size, row)
        and every earlier in entry.rows[..at] { not earlier.overlaps(row) }
    }
}

spec fn places_each_once(kind: Kind, parameter_count: Int, row: Row) -> Bool {
  every at in 0..parameter_count {
    row.pieces.count(piece => piece is :argument(index, _) and index == at)
      == if kind == :verb and at == 0 { 0 } else { 1 }
  }
}
