// Words one sentence in one language. It selects the translator's patterns, and passes features
// between them. It's given no other language, so it has none to borrow from.
import ./finishing { Fragment }
import ./gaps { Fault, Gap, Incomplete, Lack }
import ./languages {
  Entry, Features, Frame, Kind, Language, Mismatch, Piece, merged, polarity_category,
  sound_category,
}
import ./lookalikes
import ./outlines { Clause, Facts, Sentence }
import ./rules { Amount, Connective, Grouping, Predicate, Reference, Term, Thing }

// What fills a pattern's parameter.
pub type Part =
  | sentence(Sentence)
  | list_heading(Grouping)
  | predicates(Connective, Facts)
  | term(Term)
  | head(Thing)        // A thing without its article.
  | digits(Amount)     // An amount without its unit.
  | name(Text, Frame)  // A section's name, and the pattern that places it.

// Marks where a gap is, so that nothing agrees with the word beyond it. It's never printed.
const placeholder = "\u{0}"

pub fn word_sentence(
  language: Language,
  definitions: Set<Text>,
  frame: Frame,
  parts: [Part],
  ending: Frame,
) -> Text {
  claim if fails Incomplete { gaps: found } { found.size > 0 }

  var writer = Writer { language, definitions }
  writer.fill_frame(ending, Map(), [])
  writer.fill_frame(frame, Map(), parts)
  if writer.gaps.any(gap => not gap.may_be_secondary()) {
    causes = writer.gaps.filter(gap => not gap.may_be_secondary() or not gap.faults.is_empty())
    fail Incomplete { gaps: causes.reversed() }
  }

  if not writer.gaps.is_empty() { fail Incomplete { gaps: writer.gaps.reversed() } }

  finishing.finish(writer.backward)
}

// A sentence is written from its end to its start, since a form can depend on the word after it.
type Writer {
  language: read Language,
  definitions: read Set<Text>,  // Any other name is a rule's.
  backward: List<Fragment> = [],
  gaps: List<Gap> = [],
}

// `inherited` are the features of the enclosing pattern, and `asked` are those in the part's slot.
// A term inherits nothing, or an object could take on its subject's gender or its head's case.
fn Writer.write(edit self, part: Part, inherited: Features, asked: Features) {
  features = merged(inherited, asked)
  match part {
    :sentence(sentence) => for at, clause in reverse sentence.clauses {
      @write_clause(clause, sentence.connective, features)
      if at > 0 { @write_connective(sentence.connective, features) }
    }
    :list_heading(grouping) => @fill_frame(heading_frame(grouping), features, [])
    :predicates(connective, facts) => for at, predicate in reverse facts.predicates {
      @write_predicate(facts.subject, predicate, features)
      if at > 0 { @write_connective(connective, features) }
    }
    :term(:thing(thing)) =>
      @fill_frame(:definite, merged(asked, @thing_features(thing)), [:head(thing)])
    :term(:amount(amount)) => @write_amount(amount, asked)
    :head(:noun(name, _)) => @fill(:noun, name, features, [])
    :head(:phrase(name, head, arguments)) =>
      @fill(:phrase, name, features, parts_of(:head(head), arguments))
    :digits(amount) => @write_digits(amount)
    :name(name, frame) => @backward.push(Fragment { text: name, verbatim: :name(frame) })
  }
}

fn Writer.write_clause(edit self, clause: Clause, connective: Connective, features: Features) {
  match clause {
    :facts(facts) => {
      parts: List<Part> = [:term(:thing(facts.subject)), :predicates(connective, facts)]
      @fill_frame(:clause, merged(copy features, @thing_features(facts.subject)), parts)
    }
    :reference(reference) => @write_reference(reference, features)
  }
}

fn Writer.write_reference(edit self, reference: Reference, features: Features) {
  is_definition = @definitions.has(reference.name)
  frame = reference_frame(is_definition, reference.is_negated)
  parts: List<Part> = [:name(reference.name, frame)]
  if reference.is_negated {
    negative = Lookup { kind: :pattern, name: frame.title, features }
    positive = Lookup { ..negative, name: reference_frame(is_definition, false).title }
    @check_negation(negative, positive, parts)
  }

  @fill_frame(frame, features, parts)
}

table reference_frame(is_definition: Bool, is_negated: Bool) -> Frame {
  true  | false => :met
  true  | true  => :not_met
  false | false => :applies
  false | true  => :not_applies
}

table heading_frame(grouping: Grouping) -> Frame {
  :all_of     => :all_of
  :any_of     => :any_of
  :not_all_of => :not_all_of
  :none_of    => :none_of
}

table connective_frame(connective: Connective) -> Frame {
  :conjunction => :conjunction
  :disjunction => :disjunction
}

fn Writer.write_connective(edit self, connective: Connective, features: Features) {
  @write_text(" ")
  @fill_frame(connective_frame(connective), features, [])
  @write_text(" ")
}

fn Writer.write_predicate(edit self, subject: Thing, predicate: Predicate, features: Features) {
  parts = parts_of(:term(:thing(subject)), predicate.arguments)
  wanted = with_polarity(features, predicate.is_negated)
  if predicate.is_negated {
    affirmed = with_polarity(features, false)
    negative = Lookup { kind: :verb, name: predicate.verb, features: wanted }
    @check_negation(negative, Lookup { ..negative, features: affirmed }, parts)
  }

  @fill(:verb, predicate.verb, wanted, parts)
}

fn with_polarity(take features: Features, is_negated: Bool) -> Features {
  features[polarity_category] = if is_negated { "negative" } else { "positive" }
  features
}

// An entry, and the features that choose its row.
type Lookup { kind: Kind, name: Str, features: read Features }

// Rows that differ can still print alike with some arguments. `{place in}` and `in {place dat}` do
// with "in der Garage", and two patterns can if the name that they place is one of their own words.
fn Writer.check_negation(edit self, negative: Lookup, positive: Lookup, parts: [Part]) {
  if @preview(negative, parts) is some(denied)
      and @preview(positive, parts) is some(affirmed)
      and lookalikes.are_alike(denied, affirmed) {
    @gaps.push(Gap { kind: positive.kind, name: positive.name, lack: :negation })
  }
}

// What the entry would print here, or none if a gap leaves that open.
fn Writer.preview(self, lookup: Lookup, parts: [Part]) -> Text? {
  if not @gaps.is_empty() { return none }
  var trial = Writer {
    language: @language,
    definitions: @definitions,
    backward: [Fragment { text: " {@next_word()}" }],
  }

  trial.fill(lookup.kind, lookup.name, lookup.features, parts)
  if trial.gaps.is_empty() { finishing.unfinished(trial.backward) } else { none }
}

fn Writer.write_amount(edit self, amount: Amount, asked: Features) {
  features = merged(asked, @amount_features(amount))
  @fill(unit_kind(amount), amount.unit, features, [:digits(amount)])
}

fn Writer.write_digits(edit self, amount: Amount) {
  style = if amount.is_money { @language.money_style } else { @language.number_style }
  @backward.push(Fragment {
    text: amount.number.written(style),
    verbatim: :number(unit_kind(amount), amount.unit),
  })
}

fn Writer.write_text(edit self, take text: Text) { @backward.push(Fragment { text }) }

fn unit_kind(amount: Amount) -> Kind {
  if amount.is_money { :currency } else { :unit }
}

fn parts_of(take first: Part, terms: [Term]) -> List<Part> {
  var parts: List<Part> = [first]
  for term in terms { parts.push(:term(term)) }
  parts
}

fn Writer.fill_frame(edit self, frame: Frame, features: Features, parts: [Part]) {
  @fill(:pattern, frame.title, features, parts)
}

// Writes the entry's row for these features, or records why there's none. Every word comes from
// here.
fn Writer.fill(edit self, kind: Kind, name: Str, features: Features, parts: [Part]) {
  entry = @language.entries.get((kind, name))
    else return @skip(Gap { kind, name, lack: :entry }, features, parts)

  if entry.parameters.size != parts.size {
    return @skip(Gap { kind, name, lack: :parameters(parts.size) }, features, parts)
  }

  var wanted = copy features
  if entry.depends_on(sound_category)
      and languages.first_sound(@language.sounds, @next_word()) is some(sound) {
    wanted[sound_category] = sound
  }

  at = entry.find_row(wanted) else {
    gap = Gap { kind, name, lack: @lack(entry, wanted), untraced: entry.mismatches(wanted) }
    return @skip(gap, features, parts)
  }

  for piece in reverse entry.rows[at].pieces {
    earlier = @gaps.size
    @write_piece(piece, features, parts)

    // Features pass down through the rows, so a mismatch is traced back up the same way.
    for edit gap in @gaps[earlier..] {
      for mismatch in replace(edit gap.untraced, []) {
        if passes_on(piece, parts, mismatch.category) {
          gap.untraced.push(mismatch)
        } else if piece is :argument(index, _)
            and is_up_to_place(@language, parts[index], gap.kind, mismatch) {
          gap.faults.push(Fault { kind, name, parameter: entry.parameters[index], mismatch })
        }
      }
    }
  }
}

fn Writer.write_piece(edit self, piece: Piece, features: Features, parts: [Part]) {
  match piece {
    :text(text) => @write_text(text)
    :glue => @remove_next_space()
    :argument(index, asked) => @write(parts[index], features, asked)
    :word(slot) => {
      agreed = if slot.agrees_with is some(index) { @part_features(parts[index]) } else { features }
      @fill(:word, slot.name, merged(agreed, slot.features), [])
    }
  }
}

// Whether the piece takes this feature from whatever placed its row.
fn passes_on(piece: Piece, parts: [Part], category: Str) -> Bool {
  match piece {
    :argument(index, asked) => parts[index].shares_place() and not asked.has(category)
    :word(slot) => slot.agrees_with is none and not slot.features.has(category)
    :text(_) | :glue => false
  }
}

// Whether it's just a piece of the term or the sentence that an enclosing row has placed.
fn Part.shares_place(self) -> Bool {
  match self {
    :predicates(_, _) | :head(_) | :digits(_) => true
    :sentence(_) | :list_heading(_) | :term(_) | :name(_, _) => false
  }
}

// Whether the part's place chose the tag, or should have. `lacking` is the entry that has no row.
fn is_up_to_place(language: Language, part: Part, lacking: Kind, mismatch: Mismatch) -> Bool {
  if not language.may_ask_for(mismatch.category) { return false }
  if mismatch.tag is not none { return true }
  match part {
    // A missing noun's heading might set the feature, unless it's one that's asked for.
    :term(:thing(thing)) =>
      language.entries.has((:noun, noun_name(thing))) or language.verbs_ask_for(mismatch.category)
    :term(:amount(_)) => true
    // A sentence has no case, so an article in a verb's own row can't get one from there.
    else => lacking != :word or not language.verbs_ask_for(mismatch.category)
  }
}

fn noun_name(thing: Thing) -> Str {
  match thing {
    :noun(name, _) => name
    :phrase(_, head, _) => noun_name(head)
  }
}

fn Writer.lack(self, entry: Entry, wanted: Features) -> Lack {
  category = entry.undecided_category(wanted)
    else return :form(wanted.filter((category, _) => entry.depends_on(category)).values())

  if category == sound_category { :sound(@next_word()) } else { :feature(category) }
}

fn Writer.skip(edit self, gap: Gap, features: Features, parts: [Part]) {
  // The parts may have gaps too, which the translator would rather hear of now than in the next
  // run. Inside a gap that may be secondary, only those with a place at fault are kept.
  for part in reverse parts {
    earlier = @gaps.size
    @write_text(placeholder)
    @write(part, features, Map())
    var found = @gaps.split_off(earlier)
    if gap.may_be_secondary() { found.retain(inner => not inner.faults.is_empty()) }

    // The missing row might ask for what was left open, so no place above is blamed for that.
    for edit inner in found {
      inner.untraced.retain(mismatch => part.shares_place() and mismatch.tag is not none)
    }

    @gaps.append(found)
  }

  if not (gap.lack is :sound(word) and word.contains(placeholder)) { @gaps.push(gap) }
  @write_text(placeholder)
}

fn Writer.next_word(self) -> Text {
  var word = ""
  for Fragment { text, .. } in reverse @backward {
    (start, rest) = (if word.is_empty() { text.trim_start() } else { text }).cut(' ')
    word.add(start)
    if rest is not none or start == placeholder { break }
  }

  word
}

// A number or a name is never blank and never begins with a space, so it's put back as it was.
fn Writer.remove_next_space(edit self) {
  while @backward.pop() is some(next) {
    if not next.text.is_blank() {
      return @backward.push(Fragment { ..next, text: next.text.trim_start() })
    }
  }
}

fn Writer.part_features(self, part: Part) -> Features {
  match part {
    :term(:thing(thing)) | :head(thing) => @thing_features(thing)
    :term(:amount(amount)) | :digits(amount) => @amount_features(amount)
    :sentence(_) | :list_heading(_) | :predicates(_, _) | :name(_, _) => Map()
  }
}

fn Writer.thing_features(self, thing: Thing) -> Features {
  match thing {
    :noun(name, is_plural) => @language.own_features(:noun, name, is_plural)
    :phrase(_, head, _) => @thing_features(head)
  }
}

fn Writer.amount_features(self, amount: Amount) -> Features {
  @language.own_features(
    unit_kind(amount),
    amount.unit,
    @language.singular.is_plural(amount.number),
  )
}
