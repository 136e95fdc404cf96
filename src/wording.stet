// Words one sentence in one language. It selects the translator's patterns, and passes features
// between them. It's given no other language, so it has none to borrow from. blame.stet explains
// any gaps that it meets, and finishing.stet checks the text that it writes.
import ./blame { Filling, Findings }
import ./finishing { Fragment }
import ./gaps { Gap, Incomplete, Lack }
import ./languages {
  Entry, Features, Frame, Kind, Language, Mismatch, Piece, merged, polarity_category,
  sound_category,
}
import ./lookalikes
import ./outlines { Clause }
import ./parts { Part }
import ./rules { Amount, Connective, Grouping, Predicate, Reference, SectionKind, Term, Thing }

// Marks where a gap is, so that nothing agrees with the word beyond it. It's never printed.
const placeholder = "\u{0}"

pub fn word_sentence(language: Language, frame: Frame, parts: [Part], ending: Frame) -> Text {
  claim if fails Incomplete { gaps: found } { found.size > 0 }

  var writer = Writer { language }
  writer.fill_frame(ending, Map(), [])
  writer.fill_frame(frame, Map(), parts)
  if not writer.findings.is_empty() { fail Incomplete { gaps: writer.findings.to_report() } }
  finishing.finish(writer.backward)
}

// A sentence is written from its end to its start, since a form can depend on the word after it.
type Writer {
  language: read Language,
  backward: List<Fragment> = [],
  findings: Findings = Findings.new(),
}

// `inherited` are the features of the enclosing pattern, and `asked` are those in the part's slot.
// A term inherits nothing, or an object could take on its subject's gender or its head's case.
fn Writer.write(edit self, part: Part, inherited: Features, asked: Features) {
  features = merged(inherited, asked)
  match part {
    :sentence(sentence) => for at, clause in reverse sentence.clauses {
      @write_clause(clause, sentence.connective, features)
      if at > 0 { @write_connective(sentence.connective, features) }
    }
    :list_heading(grouping) => @fill_frame(heading_frame(grouping), features, [])
    :predicates(connective, facts) => for at, predicate in reverse facts.predicates {
      @write_predicate(facts.subject, predicate, features)
      if at > 0 { @write_connective(connective, features) }
    }
    :term(:thing(thing)) =>
      @fill_frame(:definite, merged(asked, @thing_features(thing)), [:head(thing)])
    :term(:amount(amount)) => @write_amount(amount, asked)
    :head(:noun(name, _)) => @fill(:noun, name, features, [])
    :head(:phrase(name, head, arguments)) =>
      @fill(:phrase, name, features, parts_of(:head(head), arguments))
    :digits(amount) => @write_digits(amount)
    :name(name, frame) => @backward.push(Fragment { text: name, verbatim: :name(frame) })
  }
}

fn Writer.write_clause(edit self, clause: Clause, connective: Connective, features: Features) {
  match clause {
    :facts(facts) => {
      parts: List<Part> = [:term(:thing(facts.subject)), :predicates(connective, facts)]
      @fill_frame(:clause, merged(copy features, @thing_features(facts.subject)), parts)
    }
    :reference(reference) => @write_reference(reference, features)
  }
}

fn Writer.write_reference(edit self, reference: Reference, features: Features) {
  frame = reference_frame(reference.kind, reference.is_negated)
  parts: List<Part> = [:name(reference.name, frame)]
  if reference.is_negated {
    negative = Lookup { kind: :pattern, name: frame.title, features }
    positive = Lookup { ..negative, name: reference_frame(reference.kind, false).title }
    @check_negation(negative, positive, parts)
  }

  @fill_frame(frame, features, parts)
}

table reference_frame(kind: SectionKind, is_negated: Bool) -> Frame {
  :definition | false => :met
  :definition | true  => :not_met
  :rule       | false => :applies
  :rule       | true  => :not_applies
}

table heading_frame(grouping: Grouping) -> Frame {
  :all_of     => :all_of
  :any_of     => :any_of
  :not_all_of => :not_all_of
  :none_of    => :none_of
}

table connective_frame(connective: Connective) -> Frame {
  :conjunction => :conjunction
  :disjunction => :disjunction
}

fn Writer.write_connective(edit self, connective: Connective, features: Features) {
  @write_text(" ")
  @fill_frame(connective_frame(connective), features, [])
  @write_text(" ")
}

fn Writer.write_predicate(edit self, subject: Thing, predicate: Predicate, features: Features) {
  parts = parts_of(:term(:thing(subject)), predicate.arguments)
  wanted = with_polarity(features, predicate.is_negated)
  if predicate.is_negated {
    affirmed = with_polarity(features, false)
    negative = Lookup { kind: :verb, name: predicate.verb, features: wanted }
    @check_negation(negative, Lookup { ..negative, features: affirmed }, parts)
  }

  @fill(:verb, predicate.verb, wanted, parts)
}

fn with_polarity(take features: Features, is_negated: Bool) -> Features {
  with_tag(features, polarity_category, if is_negated { "negative" } else { "positive" })
}

fn with_tag(take features: Features, category: Str, tag: Str) -> Features {
  features[category] = tag
  features
}

// An entry, and the features that choose its row.
type Lookup { kind: Kind, name: Str, features: read Features }

// Rows that differ can still print alike with some arguments. `{place in}` and `in {place dat}` do
// with "in der Garage", and two patterns can if the name that they place is one of their own words.
fn Writer.check_negation(edit self, negative: Lookup, positive: Lookup, parts: [Part]) {
  if @preview(negative, parts) is some(denied)
      and @preview(positive, parts) is some(affirmed)
      and lookalikes.are_alike(denied, affirmed) {
    @findings.add(Gap { kind: positive.kind, name: positive.name, lack: :negation })
  }
}

// What the entry would print here, or none if a gap leaves that open.
fn Writer.preview(self, lookup: Lookup, parts: [Part]) -> Text? {
  if not @findings.is_empty() { return none }
  var trial = Writer { language: @language, backward: [Fragment { text: " {@next_word()}" }] }

  trial.fill(lookup.kind, lookup.name, lookup.features, parts)
  if trial.findings.is_empty() { finishing.unfinished(trial.backward) } else { none }
}

fn Writer.write_amount(edit self, amount: Amount, asked: Features) {
  features = merged(asked, @amount_features(amount))
  @fill(unit_kind(amount), amount.unit, features, [:digits(amount)])
}

fn Writer.write_digits(edit self, amount: Amount) {
  style = if amount.is_money { @language.money_style } else { @language.number_style }
  @backward.push(Fragment {
    text: amount.number.written(style),
    verbatim: :number(unit_kind(amount), amount.unit),
  })
}

fn Writer.write_text(edit self, take text: Text) { @backward.push(Fragment { text }) }

fn unit_kind(amount: Amount) -> Kind {
  if amount.is_money { :currency } else { :unit }
}

fn parts_of(take first: Part, terms: [Term]) -> List<Part> {
  var parts: List<Part> = [first]
  for term in terms { parts.push(:term(term)) }
  parts
}

fn Writer.fill_frame(edit self, frame: Frame, features: Features, parts: [Part]) {
  @fill(:pattern, frame.title, features, parts)
}

// Writes the entry's row for these features, or records why there's none. Every word comes from
// here.
fn Writer.fill(edit self, kind: Kind, name: Str, features: Features, parts: [Part]) {
  entry = @language.entries.get((kind, name))
    else return @skip(Gap { kind, name, lack: :entry }, features, parts)

  if entry.parameters.size != parts.size {
    return @skip(Gap { kind, name, lack: :parameters(parts.size) }, features, parts)
  }

  sound = if entry.depends_on(sound_category) { @next_sound() } else { none }
  wanted = if sound is some(tag) { with_tag(features, sound_category, tag) } else { features }
  at = entry.find_row(wanted) else {
    gap = Gap { kind, name, lack: @lack(entry, wanted) }
    return @skip(gap, features, parts, entry.mismatches(wanted))
  }

  filling = Filling { kind, name, parameters: entry.parameters, parts }
  for piece in reverse entry.rows[at].pieces {
    earlier = @findings.count()
    @write_piece(piece, features, parts)
    @findings.trace_through(earlier, piece, filling, @language)
  }
}

fn Writer.write_piece(edit self, piece: Piece, features: Features, parts: [Part]) {
  match piece {
    :text(text) => @write_text(text)
    :glue => @remove_next_space()
    :argument(index, asked) => @write(parts[index], features, asked)
    :word(slot) => {
      agreed = if slot.agrees_with is some(index) { @part_features(parts[index]) } else { features }
      @fill(:word, slot.name, merged(agreed, slot.features), [])
    }
  }
}

fn Writer.lack(self, entry: Entry, wanted: Features) -> Lack {
  category = entry.undecided_category(wanted)
    else return :form(wanted.filter((category, _) => entry.depends_on(category)).values())

  if category == sound_category { :sound(@next_word()) } else { :feature(category) }
}

// Records a gap in place of a row. The row's parts may have gaps too, which the translator would
// rather hear of now than in the next run.
fn Writer.skip(
  edit self,
  take gap: Gap,
  features: Features,
  parts: [Part],
  take mismatches: List<Mismatch> = [],
) {
  for part in reverse parts {
    earlier = @findings.count()
    @write_text(placeholder)
    @write(part, features, Map())
    @findings.trace_past(earlier, part, gap)
  }

  is_before_gap = gap.lack is :sound(word) and word.contains(placeholder)
  if not is_before_gap { @findings.add(gap, mismatches) }
  @write_text(placeholder)
}

fn Writer.next_sound(self) -> Text? { languages.first_sound(@language.sounds, @next_word()) }

fn Writer.next_word(self) -> Text {
  var word = ""
  for Fragment { text, .. } in reverse @backward {
    (start, rest) = (if word.is_empty() { text.trim_start() } else { text }).cut(' ')
    word.add(start)
    if rest is not none or start == placeholder { break }
  }

  word
}

// A number or a name is never blank and never begins with a space, so it's put back as it was.
fn Writer.remove_next_space(edit self) {
  while @backward.pop() is some(next) {
    if not next.text.is_blank() {
      return @backward.push(Fragment { ..next, text: next.text.trim_start() })
    }
  }
}

fn Writer.part_features(self, part: Part) -> Features {
  match part {
    :term(:thing(thing)) | :head(thing) => @thing_features(thing)
    :term(:amount(amount)) | :digits(amount) => @amount_features(amount)
    :sentence(_) | :list_heading(_) | :predicates(_, _) | :name(_, _) => Map()
  }
}

fn Writer.thing_features(self, thing: Thing) -> Features {
  match thing {
    :noun(name, is_plural) => @language.own_features(:noun, name, is_plural)
    :phrase(_, head, _) => @thing_features(head)
  }
}

fn Writer.amount_features(self, amount: Amount) -> Features {
  @language.own_features(
    unit_kind(amount),
    amount.unit,
    @language.singular.is_plural(amount.number),
  )
}
