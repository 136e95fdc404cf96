// Reads the staff's file of rules. docs/RULES.md describes its format.
import scan { Scanner }
import ./characters { is_name_char }
import ./numbers { Number }
import ./policies { Policy, exclusions_of, is_same_section, says_the_same }
import ./rules {
  Amount, Condition, Definition, Fact, Grouping, Predicate, Reference, Rule, Section, SectionKind,
  Term, Thing, all_have_adjectives_inside, has_adjectives_inside,
}

// Reading, planning and wording all recurse, so the stack sets some limit.
const max_nesting = 100

const keywords: List<Text> = ["rule", "if", "unless", "and", "or", "not", "plural"]
const number_bytes = ascii_set("0123456789'.")

pub fn parse(text: Str) -> Policy {
  // However it was written, each adjective is next to its own noun, everywhere in every section.
  claim if succeeds {
    every section in result.sections { section_has_adjectives_inside(section) }
  }

  // If a name is forgotten, the "not" after it is never taken for one, whatever its capitals.
  claim if succeeds {
    every section in result.sections { not spells_not(section.name()) }
  }

  var input = scan.new(text, scan.Comments { line: "#" })
  var parsed = List<Section>(), positions = Map<Text, Size>()
  loop {
    kind = parse_section_kind(edit input)
    _ = input.skip_to_token()
    name = parse_section_name(edit input, "the {kind.name}'s")
    if positions.get(name) is some(at) {
      fail input.error("there's already a {parsed[at].kind().name} named {name}")
    }

    positions[name] = parsed.size
    parsed.push(parse_section(edit input, kind, name) catch TooDeep(_) {
      fail input.error("this is nested more than {max_nesting} levels deep")
    })

    if input.skip_to_token() is none { break }
  }

  spec written = parsed
  policy = policies.link(parsed) catch e { fail input.error_at(e.offset, e.message) }
  prove every at, section in policy.sections { section_has_adjectives_inside(section) } by {
    linking_keeps_adjectives(section, written[at], exclusions_of(written[at].name(), written))
  }

  policy
}

// `define` needn't be reserved, since no other name can stand here.
fn parse_section_kind(edit input: Scanner) -> SectionKind {
  for kind in SectionKind.all {
    if eat_keyword(edit input, kind.keyword) { return kind }
  }

  fail input.error("expected `rule` or `define`")
}

fn parse_section_name(edit input: Scanner, whose: Str) -> Text {
  claim if succeeds { not spells_not(result) }

  start = input.offset()
  name = input.eat_chars_while(c => is_name_char(c) or c is '.' | '-')
  if name.is_empty() or keywords.has(name) or name.equals_no_case_ascii("not") {
    fail input.error_at(start, "expected {whose} name")
  }

  name
}

fn parse_section(edit input: Scanner, kind: SectionKind, name: Str) -> Section {
  claim if succeeds {
    section_has_adjectives_inside(result) and result.name() == name
  }

  match kind {
    :rule => :rule(parse_rule(edit input, name))
    :definition => :definition(parse_definition(edit input, name))
  }
}

fn parse_definition(edit input: Scanner, name: Str) -> Definition {
  claim if succeeds {
    condition_has_adjectives_inside(result.condition) and result.name == name
  }

  if not eat_keyword(edit input, "if") { fail input.error("expected `if`") }
  condition = parse_condition(edit input)
  if eat_keyword(edit input, "if") or eat_keyword(edit input, "unless") {
    fail input.error("a definition has one `if`, and no `unless`")
  }

  var excludes = List<Reference>()
  if eat_keyword(edit input, "excludes") {
    loop {
      _ = input.skip_to_token()
      excludes.push(parse_reference(edit input))
      if not input.eat_token(",") { break }
    }
  }

  Definition { name, condition, excludes }
}

fn parse_rule(edit input: Scanner, name: Str) -> Rule {
  claim if succeeds { rule_has_adjectives_inside(result) and result.name == name }

  is_negated = eat_keyword(edit input, "not")
  var rule = Rule { name, outcome: parse_fact(edit input), condition: none, exceptions: [] }
  rule.outcome.predicate.is_negated = is_negated
  if eat_keyword(edit input, "if") { rule.condition = parse_condition(edit input) }
  while eat_keyword(edit input, "unless") { rule.exceptions.push(parse_condition(edit input)) }
  if eat_keyword(edit input, "if") { fail input.error("a rule has one `if`, before any `unless`") }
  rule
}

fn parse_condition(edit input: Scanner) -> Condition {
  claim if succeeds { condition_has_adjectives_inside(result) }

  first = parse_operand(edit input)
  grouping = eat_connective(edit input) else return first
  var members: List<Condition> = [first, parse_operand(edit input)]
  while eat_connective(edit input) is some(next) {
    if next != grouping {
      fail input.error("`and` and `or` are mixed, so add parentheses")
    }

    members.push(parse_operand(edit input))
  }

  :group(grouping, members)
}

fn eat_connective(edit input: Scanner) -> Grouping? {
  if eat_keyword(edit input, "and") { return :all_of }
  if eat_keyword(edit input, "or") { return :any_of }
  none
}

fn parse_operand(edit input: Scanner) -> Condition {
  max_depth max_nesting
  claim if succeeds { condition_has_adjectives_inside(result) }

  if eat_keyword(edit input, "not") { return parse_operand(edit input).negated() }
  if input.eat_token("@") { return :atom(:reference(parse_reference(edit input))) }
  if not input.eat_token("(") { return :atom(:fact(parse_fact(edit input))) }
  inner = parse_condition(edit input)
  input.expect_token(")")
  inner
}

fn parse_reference(edit input: Scanner) -> Reference {
  offset = input.offset()
  Reference { name: parse_section_name(edit input, "a section's"), offset }
}

fn parse_fact(edit input: Scanner) -> Fact {
  verb = parse_name(edit input, "a verb")
  input.expect_token("(")
  (subject, arguments) = parse_arguments(edit input)
  Fact { subject, predicate: Predicate { verb, arguments } }
}

// Reads what follows an opening parenthesis: a subject or a phrase's head, and then the rest.
fn parse_arguments(edit input: Scanner) -> (Thing, List<Term>) {
  max_depth max_nesting
  claim if succeeds {
    has_adjectives_inside(result.0) and all_have_adjectives_inside(result.1)
  }

  :thing(first) =
    parse_term(edit input) else fail input.error("the first argument can't be an amount")

  var rest = List<Term>()
  while input.eat_token(",") { rest.push(parse_term(edit input)) }
  input.expect_token(")")
  (first, rest)
}

fn parse_term(edit input: Scanner) -> Term {
  claim if succeeds and result is :thing(thing) { has_adjectives_inside(thing) }

  if is_at_number(edit input) {
    number = parse_number(edit input)
    return :amount(Amount { number, unit: parse_name(edit input, "a unit"), is_money: false })
  }

  if eat_keyword(edit input, "plural") {
    return :thing(:noun(parse_name(edit input, "a noun"), true))
  }

  name = parse_name(edit input, "a noun or an amount")
  if is_at_number(edit input) {
    return :amount(Amount { number: parse_number(edit input), unit: name, is_money: true })
  }

  if not input.eat_token("(") { return :thing(:noun(name, false)) }
  (head, arguments) = parse_arguments(edit input)
  :thing(head.with_phrase(name, arguments))
}

fn is_at_number(edit input: Scanner) -> Bool {
  input.skip_to_token() is some(byte) and byte.is_digit()
}

fn parse_number(edit input: Scanner) -> Number {
  start = input.offset()
  numbers.parse(input.eat_while(number_bytes))
    else fail input.error_at(start, "expected a number such as 5, 0.50 or 20'000")
}

fn parse_name(edit input: Scanner, expected: Str) -> Text {
  is_number = is_at_number(edit input)
  start = input.offset()
  name = input.eat_chars_while(is_name_char)
  if is_number or name.is_empty() or keywords.has(name) {
    fail input.error_at(start, "expected {expected}")
  }

  name
}

fn eat_keyword(edit input: Scanner, keyword: Str) -> Bool {
  _ = input.skip_to_token()
  var ahead = copy input
  if ahead.eat_chars_while(is_name_char) != keyword { return false }
  input = ahead
  true
}

proof fn linking_keeps_adjectives(linked: Section, written: Section, added: [Condition]) {
  require is_same_section(linked, written, added), section_has_adjectives_inside(written)
  require every exclusion in added { exclusion is :atom(:reference(_)) }
  claim section_has_adjectives_inside(linked)

  prove every one: Condition, other: Condition {
    if says_the_same(one, other) and condition_has_adjectives_inside(other) {
      condition_has_adjectives_inside(one)
    }
  } by {
    kinds_keep_adjectives(one, other)
  }
}

proof fn kinds_keep_adjectives(linked: Condition, written: Condition) {
  claim if says_the_same(linked, written) and condition_has_adjectives_inside(written) {
    condition_has_adjectives_inside(linked)
  }
}

spec fn spells_not(name: Str) -> Bool { name.bytes is ['n' | 'N', 'o' | 'O', 't' | 'T'] }

// These say that each adjective is next to its noun, inside any other phrases.

spec fn section_has_adjectives_inside(section: Section) -> Bool {
  match section {
    :rule(rule) => rule_has_adjectives_inside(rule)
    :definition(definition) => condition_has_adjectives_inside(definition.condition)
  }
}

spec fn rule_has_adjectives_inside(rule: Rule) -> Bool {
  fact_has_adjectives_inside(rule.outcome)
    and (if rule.condition is some(condition) {
      condition_has_adjectives_inside(condition)
    } else {
      true
    })
    and rule.exceptions.all(exception => condition_has_adjectives_inside(exception))
}

spec fn condition_has_adjectives_inside(condition: Condition) -> Bool {
  match condition {
    :atom(:fact(fact)) => fact_has_adjectives_inside(fact)
    :atom(:reference(_)) => true
    :group(_, members) => members.all(member => condition_has_adjectives_inside(member))
  }
}

spec fn fact_has_adjectives_inside(fact: Fact) -> Bool {
  has_adjectives_inside(fact.subject) and all_have_adjectives_inside(fact.predicate.arguments)
}
