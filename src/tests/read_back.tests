// These tests read the printed drafts as a reviewer would, knowing only a few words of each
// language, and compare what they say with the rule that was written.
import random
import unicode
import /src/numbers { Digit }
import /src/reviews { review }
import /src/rule_file
import ./reviewers { Reviewer, Width, punctuation, versions_of }

// A condition on the damage or the premiums. Some of its facts have an amount, and some have none.
type Formula =
  | fact(Statement)
  | citation(Cited)
  | negation(Formula)
  | both(Members)
  | either(Members)

type Members = List<Formula> where 1 <= it.size <= 4
data Statement { subject: Subject, said: Said }
data Subject { is_premiums: Bool = false, worth: Quantity? = none }

type Said = exceeds(Quantity) | covers_hotel(worth: Quantity, limit: Quantity) | plain(PlainFact)

data Quantity { unit: Unit = :francs, whole: u64, decimals: Decimals = [] }
type Decimals = List<Digit> where it.size <= 5

table Unit | source: Str {
  francs   | "CHF N"
  percent  | "N percent"
  hours    | "N hour"
  days     | "N day"
}

// The reviewer's words for it, in any grammatical case.
fn Unit.names(self, reviewer: Reviewer, is_singular: Bool) -> Str {
  match self {
    :francs => "chf"
    :percent => "%"
    :hours => if is_singular { reviewer.words.hour } else { reviewer.words.hours }
    :days => if is_singular { reviewer.words.day } else { reviewer.words.days }
  }
}

table PlainFact | source: Str {
  stolen        | "stolen(X)"
  garaged       | "located_in(X, garage)"
  notifies      | "notifies(X, police)"
}

// A piece of its wording.
fn PlainFact.mark(self, reviewer: Reviewer) -> Str {
  match self {
    :stolen => reviewer.words.stolen
    :garaged => reviewer.words.garage
    :notifies => reviewer.words.police
  }
}

table Cited  | section: Str {
  definition | "safe_1"
  rule       | "4.1"
}

fn Cited.mark(self, reviewer: Reviewer) -> Text {
  "{if self is :rule { reviewer.words.rule } else { reviewer.words.definition }} {@section} "
}

const cited_sections = "define safe_1 if locked(key) rule 4.1 locked(key)\n"

fn Quantity.source(self) -> Text {
  point = if @decimals.is_empty() { "" } else { "." }
  @unit.source.replace("N", "{@whole}{point}{@decimals.map(digit => "{Char(digit)}").join("")}")
}

fn Statement.source(self) -> Text {
  var subject: Text = if @subject.is_premiums { "plural premium" } else { "damage" }
  if @subject.worth is some(worth) { subject = "valued({subject}, {worth.source()})" }
  match @said {
    :exceeds(limit) => "exceeds({subject}, {limit.source()})"
    :covers_hotel(worth, limit) =>
      "covers_up_to({subject}, of(key, valued(hotel, {worth.source()})), {limit.source()})"
    :plain(fact) => fact.source.replace("X", subject)
  }
}

fn Formula.source(self) -> Text {
  match self {
    :fact(statement) => statement.source()
    :citation(cited) => "@{cited.section}"
    :negation(inner) => "not {inner.source()}"
    :both(members) => "({members.map(member => member.source()).join(" and ")})"
    :either(members) => "({members.map(member => member.source()).join(" or ")})"
  }
}

// The facts and citations in order, with none for each negation.
fn Formula.mentions(self) -> List<Formula?> {
  match self {
    :fact(_) | :citation(_) => [self]
    :negation(inner) => {
      var found = inner.mentions()
      found.insert(0, none)
      found
    }
    :both(members) | :either(members) => members.flat_map(member => member.mentions())
  }
}

fn Formula.holds(self, truths: [Formula]) -> Bool {
  match self {
    :fact(_) | :citation(_) => truths.has(self)
    :negation(inner) => not inner.holds(truths)
    :both(members) => members.all(member => member.holds(truths))
    :either(members) => members.any(member => member.holds(truths))
  }
}

fn indentation(line: Str) -> Int { line.size - line.trim_start().size }

// Reads the line at `next`, and any list below it.
fn Reviewer.read(self, lines: [Text], edit next: Int, label: Str = "") -> Formula {
  line = lines[next]
  next += 1
  expect label.is_empty() or line.trim_start().starts_with("{label} ")
  if line.ends_with(".") { return @read_sentence(line.trim_start().trim_prefix(label)) }
  var items = List<Formula>()
  while next < lines.size and indentation(lines[next]) > indentation(line) {
    items.push(@read(lines, edit next, "{label}{items.size + 1}."))
  }

  if line.contains(@words.no_one) { return :negation(:either(items)) }
  if not line.contains(@words.at_least) { return :both(items) }
  if line.contains(@words.not_word) { :negation(:both(items)) } else { :either(items) }
}

fn Reviewer.read_sentence(self, line: Str) -> Formula {
  has_or = line.contains(@words.or_word)
  expect not (has_or and line.contains(@words.and_word))
  var members = List<Formula>(), offered: Subject? = none
  for words in line.split_text(if has_or { @words.or_word } else { @words.and_word }) {
    // A "not" could cover any fact that shares its subject, so it neither takes nor offers one.
    is_negated = " {words}".contains(@words.not_word)
    if Cited.all.first_where(cited => words.contains(cited.mark(self))) is some(cited) {
      members.push(if is_negated { :negation(:citation(cited)) } else { :citation(cited) })
      offered = none
      continue
    }

    statement = @read_statement(words, if is_negated { none } else { offered })
    members.push(if is_negated { :negation(:fact(statement)) } else { :fact(statement) })

    // An amount could too, so only a fact without one offers its subject.
    offered = if is_negated or statement.said is not :plain(_) { none } else { statement.subject }
  }

  if has_or { :either(members) } else { :both(members) }
}

// `offered` is the subject of the fact before, if that can be shared.
fn Reviewer.read_statement(self, words: Str, offered: Subject?) -> Statement {
  var quantities = words.words()
    .filter(word => word.bytes.any(byte => byte.is_digit()))
    .map(word => @read_quantity(word))
  var named: Subject? = none
  if [@words.premiums, @words.damage].first_where(noun => words.contains(noun)) is some(noun) {
    worth: Quantity? = if words.contains("{noun} valued") { quantities.remove(0) } else { none }
    named = Subject { is_premiums: noun == @words.premiums, worth }
  }

  plain = PlainFact.all.first_where(fact => words.contains(fact.mark(self)))
  said: Said = match quantities {
    [] => :plain(plain else panic("this fact wasn't in the rule"))
    [limit] if plain is none => :exceeds(limit)
    [worth, limit] if plain is none => :covers_hotel(worth, limit)
    else => panic("there are too many amounts")
  }

  // The subject is left out wherever it can be, and nowhere else.
  shareable = if said is :plain(_) { offered } else { none }
  expect named != shareable
  Statement { subject: named else shareable else panic("there's no subject"), said }
}

// Reads a word such as "chf_1'000.50" or "1_000,5_tage", where `_` is a no-break space.
fn Reviewer.read_quantity(self, word: Str) -> Quantity {
  (before, rest) = unicode.split_prefix_where(word.trim_chars(punctuation), c => not c.is_digit())
  (number, after) = unicode.split_suffix_where(rest, c => not c.is_digit())
  is_money = not before.is_empty()
  (grouped, fraction) = number.cut(if is_money { '.' } else { ',' })
  groups = grouped.split_text(if is_money { "'" } else { "\u{a0}" }).list()
  expect 1 <= groups[0].size <= 3 and groups[1..].all(group => group.size == 3)
  whole = groups.join("").to_u64() else panic("that isn't a number")
  expect groups.join("") == "{whole}"

  is_singular = if self is :fr { whole < 2 } else { whole == 1 and fraction is none }
  name = unicode.trim(if is_money { before } else { after })
  unit = Unit.all.first_where(each => each.names(self, is_singular).words().has(name))
    else panic("that isn't a unit, or doesn't agree with its number")

  decimals = (fraction else "").bytes.map(byte => Digit.of(byte) else panic("that isn't a digit"))
  Quantity { unit, whole, decimals }
}

fn check_reads_back(written: Formula, reviewer: Reviewer, seed: u64) {
  policy = rule_file.parse("{cited_sections}rule r locked(vehicle) if {written.source()}")
  page = review(policy, [reviewer.language()]).page
  lines = page.lines().map(plainly)
  var next = (lines.find("== r ==") else panic("the rule has a heading")) + 2
  understood = reviewer.read(lines, edit next)
  expect next == lines.size
  check_says_the_same(understood, written, seed)
}

fn plainly(line: Str) -> Text { unicode.lower(line).replace(" ed ", " e ") }

fn check_says_the_same(understood: Formula, written: Formula, seed: u64) {
  expect understood.mentions() == written.mentions()

  var rng = random.new(seed)
  statements = written.mentions().filter_map(mention => mention)
  for _ in 0..32 {
    truths = statements.filter(_ => rng.below(2) == 0)
    expect understood.holds(truths) == written.holds(truths)
  }
}

test "a draft reads back as the same conditions, negations and amounts" (
  written: Formula,
  reviewer: Reviewer,
  seed: u64,
) {
  check_reads_back(written, reviewer, seed)
}

fn maybe_negated(take formula: Formula) -> Formula {
  if each(false, true) { :negation(formula) } else { formula }
}

fn any_group(take members: Members) -> Formula {
  maybe_negated(if each(false, true) { :both(members) } else { :either(members) })
}

// A short run of generated formulas can miss a shape, such as a negated "and".
test "every way to group and negate three conditions reads back" {
  leaves = List.filled_by(3, at => {
    said = each(
      Said.exceeds(Quantity { whole: u64(at), decimals: ['5', '0'] }),
      Said.plain(PlainFact.all[at]),
    )
    maybe_negated(:fact(Statement { subject: Subject {}, said }))
  })

  written = if each(false, true) {
    any_group([any_group([leaves[0], leaves[1]]), leaves[2]])
  } else {
    any_group([leaves[0], any_group([leaves[1], leaves[2]])])
  }

  for reviewer in Reviewer.all { check_reads_back(written, reviewer, 1) }
}

test "a reference reads back from between two facts, however they're grouped" {
  stolen = Formula.fact(Statement { subject: Subject {}, said: :plain(:stolen) })
  cited = maybe_negated(maybe_negated(:citation(each(Cited.all))))
  written = any_group([stolen, cited, stolen, each(stolen, Formula.either([cited, stolen]))])
  for reviewer in Reviewer.all { check_reads_back(written, reviewer, 1) }
}

data WholeRule { outcome: Statement, is_denied: Bool, condition: Formula?, exceptions: Exceptions }

type Exceptions = List<Formula> where it.size <= 3

fn WholeRule.source(self) -> Text {
  var text = "{if @is_denied { "not " } else { "" }}{@outcome.source()}"
  if @condition is some(condition) { text.add(" if {condition.source()}") }
  for exception in @exceptions { text.add(" unless {exception.source()}") }
  text
}

// Reads one language's lines of one rule, with their margin taken off.
fn Reviewer.read_rule(self, printed: [Text]) -> WholeRule {
  var lines = printed.map(plainly), next = 0
  (opening, condition) = @read_provision(edit lines, edit next)
  var exceptions = List<Formula>()
  while next < lines.size {
    (words, exception) = @read_provision(edit lines, edit next)
    expect words == @words.exception
    exceptions.push(exception else panic("this exception has no condition"))
  }

  outcome = @read_statement(opening, none)
  WholeRule { outcome, is_denied: opening.contains(@words.not_word), condition, exceptions }
}

// Returns the words before "if", which it removes from the line, and the condition after it.
fn Reviewer.read_provision(self, edit lines: List<Text>, edit next: Int) -> (Text, Formula?) {
  line = copy lines[next]
  expect indentation(line) == 0
  (opening, some(rest)) = line.cut_text(@words.if_word) else {
    expect line.ends_with(".")
    next += 1
    return (line, none)
  }

  lines[next] = rest
  (opening, @read(lines, edit next))
}

fn check_rules_read_back(written: [WholeRule], reviewers: [Reviewer], width: Width?, seed: u64) {
  var source: Text = cited_sections
  for at, rule in written { source.add("rule r{at} {rule.source()}\n") }
  printed = review(rule_file.parse(source), reviewers.map(each => each.language()), width)
  expect printed.missing == []
  sections = printed.page.split_text("== r").list()[1..]
  expect sections.size == written.size
  for at, rule in written {
    section = sections[at].strip_prefix("{at} ==\n\n") else panic("this is another rule")
    versions = versions_of(section.trim_end(), width)
    expect versions.map(lines => lines[0]) == reviewers.map(each => "{each.name}")
    for column, reviewer in reviewers {
      check_is_same_rule(reviewer.read_rule(versions[column][1..]), rule, seed)
    }
  }
}

fn check_is_same_rule(understood: WholeRule, written: WholeRule, seed: u64) {
  expect (understood.outcome, understood.is_denied) == (written.outcome, written.is_denied)
  expect (understood.condition is none) == (written.condition is none)
  if understood.condition is some(found) and written.condition is some(condition) {
    check_says_the_same(found, condition, seed)
  }

  expect understood.exceptions.size == written.exceptions.size
  for at, exception in written.exceptions {
    check_says_the_same(understood.exceptions[at], exception, seed)
  }
}

test "a whole rule reads back, in either layout and any order of languages" (
  written: WholeRule,
  width: Width?,
  seed: u64,
) {
  var reviewers = Reviewer.all.map(each => each), rng = random.new(seed)
  rng.shuffle(edit reviewers)
  check_rules_read_back([written], reviewers, width, seed)
}

test "every shape of rule reads back, with each unit in each place" {
  (whole, decimals): (u64, Decimals) = each((0, ['0', '5']), (1, []), (1, ['0']), (1234567, []))
  quantity = Quantity { unit: each(Unit.all), whole, decimals }
  outcome = Statement {
    subject: Subject { worth: quantity },
    said: :covers_hotel(quantity, Quantity { ..quantity, whole: whole + 1 }),
  }

  stolen = Formula.fact(Statement { subject: outcome.subject, said: :plain(:stolen) })
  sentence = Formula.either([:fact(outcome), stolen, :negation(stolen)])
  list = Formula.both([stolen, :negation(:negation(sentence)), :negation(sentence)])

  conditions: List<Formula?> = [none, sentence, list]
  exception_lists: List<Exceptions> = [[], [stolen], [list, sentence, list]]
  var written = List<WholeRule>()
  for is_denied in [false, true] {
    for condition in conditions {
      for exceptions in exception_lists {
        written.push(WholeRule { outcome, is_denied, condition, exceptions })
      }
    }
  }

  width: Width? = each(none, 1, 36)
  check_rules_read_back(written, Reviewer.all, width, 1)
}
