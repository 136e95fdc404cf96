fn fact(verb: Str, is_negated: Bool = false) -> Condition {
  :atom(:fact(Fact { subject: :noun("x", false), predicate: Predicate { verb, is_negated } }))
}

fn parse_rules(text: Str) -> List<Rule> {
  parse(text).sections
    .map(section => if section is :rule(rule) { rule } else { panic("it's a definition") })
}

fn condition(text: Str) -> Condition? { parse_rules("rule r pays(x) if {text}")[0].condition }

pub fn mistake(text: Str) -> Text {
  _ = parse(text) catch e { return "{e.line}: {e.message}" }
  "no mistake"
}

test "a rule has an outcome, a condition and exceptions" {
  parsed = parse_rules("""
    # A comment
    rule A1.2-theft
      not pays(x)
      if nötig(x) and b(x) and c(x)  # Another
      unless d(x)
      unless not e(x)
    rule B pays(x)
    """)
  expect parsed.map(rule => rule.name) == ["A1.2-theft", "B"]
  expect parsed[0].outcome.predicate.is_negated
  expect parsed[0].condition == :group(:all_of, [fact("nötig"), fact("b"), fact("c")])
  expect parsed[0].exceptions == [fact("d"), fact("e", true)]
  expect parsed[1].condition is none
}

test "arguments are nouns, phrases and amounts" {
  outcome = parse_rules("rule r pays(of(plural key, car), CHF 1'000.50, 5 day)")[0].outcome
  expect outcome.subject == :phrase("of", :noun("key", true), [:thing(:noun("car", false))])
  money = Number { whole: ['1', '0', '0', '0'], fraction: ['5', '0'] }
  expect outcome.predicate.arguments == [
    :amount(Amount { number: money, unit: "CHF", is_money: true }),
    :amount(Amount { number: Number { whole: ['5'] }, unit: "day", is_money: false }),
  ]
}

test "groups and negations are kept as they were written" {
  expect condition("a(x) or (b(x) and not c(x))")
    == :group(:any_of, [fact("a"), :group(:all_of, [fact("b"), fact("c", true)])])
  expect condition("not (a(x) and b(x))") == :group(:not_all_of, [fact("a"), fact("b")])
  expect condition("not (a(x) or b(x))") == :group(:none_of, [fact("a"), fact("b")])
  expect condition("not a(x) or b(x)") == :group(:any_of, [fact("a", true), fact("b")])
  expect condition("not not a(x)") == :group(:none_of, [fact("a", true)])
  expect condition("noté(x)") == fact("noté")
}

test "a mistake is reported with its line" {
  expect mistake("") == "1: expected `rule` or `define`"
  expect mistake("rule r p(x)\nif a(x) and b(x) or c(x)")
    == "2: `and` and `or` are mixed, so add parentheses"
  expect mistake("rule r p(x) if a(x)\nb(x)") == "2: expected `rule` or `define`"
  expect mistake("rule r p(x)\nrule r p(x)") == "2: there's already a rule named r"
  expect mistake("rule r p(x) unless a(x) if b(x)") == "1: a rule has one `if`, before any `unless`"
  expect mistake("rule r p(x) if and(x)") == "1: expected a verb"
  expect mistake("rule r p(2 witness)") == "1: the first argument can't be an amount"
  expect mistake("rule r p(x, CHF 1,500)") == "1: expected a unit"
  expect mistake("rule r p(x, CHF 1'50)") == "1: expected a number such as 5, 0.50 or 20'000"
  expect mistake("rule r p(x) if " + each("(", "not ", "a(").repeat(200))
    == "1: this is nested more than 100 levels deep"
}

test "a keyword can be part of a rule's name, but not all of it" {
  keyword = each("rule", "if", "unless", "and", "or", "not", "plural")
  expect mistake("rule r p(x)\nrule {keyword} p(x)") == "2: expected the rule's name"
  name = keyword + each("ice", "-covered", ".1", "_")
  expect parse_rules("rule {name} p(x)")[0].name == name
}

test "`not` is refused as a name in any capitals, and other names keep theirs" {
  word = each("n", "N") + each("o", "O") + each("t", "T")
  expect mistake("rule r p(x)\nrule\n{word} p(x)") == "3: expected the rule's name"
  expect mistake("define {word} if p(x)") == "1: expected the definition's name"
  expect mistake("rule r p(x) if @{word}") == "1: expected a section's name"
  expect mistake("define d if p(x) excludes {word}") == "1: expected a section's name"
  for name in ["{word}-late", "{word}E", "K{word}", "OR", "And", "IF", "Unless", "RULE", "Plural"] {
    expect parse_rules("rule {name} p(x) rule r p(x) if @{name}")[0].name == name
  }
}

test "a definition has a name and one `if`" {
  expect parse("define 4.1-a_b if a(x)").sections
    == [:definition(Definition { name: "4.1-a_b", condition: fact("a") })]
  expect mistake("define\nif a(x)") == "2: expected the definition's name"
  expect mistake("define d\n{each("", "a(x)", "unless a(x)")}") == "2: expected `if`"
  expect mistake("define d if a(x)\n{each("if", "unless")} b(x)")
    == "2: a definition has one `if`, and no `unless`"
  expect mistake("define d if " + "(".repeat(200)) == "1: this is nested more than 100 levels deep"
}

test "a rule and a definition can't share a name" {
  second = each("rule a p(x)", "define a if p(x)")
  expect mistake("rule a p(x)\n{second}") == "2: there's already a rule named a"
  expect mistake("define a if p(x)\n{second}") == "2: there's already a definition named a"
}

test "`define` and `excludes` can still name anything" {
  word = each("define", "excludes")
  said = "W(W(W, plural W), 5 W, W 5)"
  written = "rule W {said} if {said} and {said} unless {said} define d if {said}".replace("W", word)
  expect parse(written).sections.map(section => "{section.name()}") == [word, "d"]
}

test "a reference stands for a condition, and has to name a section" {
  expect mistake("rule r p(x) if @later\nunless not (a(x) or\n@Later)\ndefine later if a(x)")
    == "3: there's no rule or definition named Later"
  expect mistake("define d if\n@e") == "2: there's no rule or definition named e"
  expect mistake("rule r p(x) if @{each("", " d", "not", "@d")}") == "1: expected a section's name"
  expect mistake("rule r {each("", "not ")}@d define d if a(x)") == "1: expected a verb"
  expect mistake("rule r p(@d) define d if a(x)") == "1: expected a noun or an amount"
}

test "what a reference cites adds nothing to its nesting" {
  nots = "not ".repeat(99)
  expect mistake("define a if {nots}@b define b if {nots}p(x)") == "no mistake"
}
