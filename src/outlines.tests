import ./rule_file

// Writes an outline in a few words, with a list's items in brackets.
fn sketch(outline: Outline) -> Text {
  match outline {
    :list(grouping, items) => "{grouping.name}[{items.map(item => sketch(item)).join("; ")}]"
    :sentence(sentence) => {
      joiner = " {sentence.connective.keyword} "
      sentence.clauses.map(clause => sketch_clause(clause, joiner)).join(joiner)
    }
  }
}

fn sketch_clause(clause: Clause, joiner: Str) -> Text {
  match clause {
    :facts(facts) => sketch_facts(facts, joiner)
    :reference(reference) => "{if reference.is_negated { "not " } else { "" }}@{reference.name}"
  }
}

fn sketch_facts(facts: Facts, joiner: Str) -> Text {
  subject = match facts.subject {
    :noun(name, _) | :phrase(name, _, _) => name
  }

  verbs = facts.predicates.map(each => "{if each.is_negated { "not " } else { "" }}{each.verb}")
  "{subject} {verbs.join(joiner)}"
}

fn planned(condition: Str) -> Text {
  policy = rule_file.parse("rule r pays(x) unless {condition} define D if d(x)")
  :rule(rule) = policy.sections[0] else panic("it's a rule")
  sketch(plan(rule.exceptions[0]))
}

test "neighbors share their subject" {
  expect planned("a(X) and b(X) and c(Y) and d(Y)") == "X a and b and Y c and d"
  expect planned("a(X) or b(Y) or c(X)") == "X a or Y b or X c"
}

test "subjects that differ in any way aren't shared" {
  expect planned("a(X) and b(plural X)") == "X a and X b"
  expect planned("a(P(X, 1 day)) and b(P(X, 2 day))") == "P a and P b"
}

test "a subject is the same whether its adjective is inside or outside a complement" {
  expect planned("a(A(P(X, Y))) and b(P(A(X), Y))") == "P a and b"
  expect planned("a(A(P(X, Y))) and b(P(X, A(Y)))") == "P a and P b"
}

test "the subject is said again for a negated fact, and after it" {
  expect planned("not a(X) or b(X)") == "X not a or X b"
  expect planned("a(X) and not b(X) and c(X)") == "X a and X not b and X c"
}

test "neighbors share a clause, or a list's item, just when neither has a `not` or an amount" {
  (keyword, heading) = each(("and", "all_of"), ("or", "any_of"))
  nots = List.filled_by(4, _ => each("", "not "))
  amounts = List.filled_by(nots.size, _ => each("", ", 5 day"))
  var written = "{nots[0]}v0(X{amounts[0]})", sentence = "X {nots[0]}v0", items = "X {nots[0]}v0"
  for at in 1..nots.size {
    said = "{nots[at]}v{at}"
    is_shared = [at - 1, at].all(side => nots[side].is_empty() and amounts[side].is_empty())
    written.add(" {keyword} {said}(X{amounts[at]})")
    sentence.add(if is_shared { " {keyword} {said}" } else { " {keyword} X {said}" })
    items.add(if is_shared { " {keyword} {said}" } else { "; X {said}" })
  }

  expect planned(written) == sentence
  expect planned("{written} {keyword} (a(X) or b(X))") == "{heading}[{items}; X a or b]"
}

test "the subject is said again for a fact with an amount anywhere after it, and for the next" {
  argument =
    each("5 day", "CHF 5", "Y, 5 day", "P(Y, 5 day)", "P(P(Y, CHF 5), Z)", "P(Y, P(Z, 5 day))")
  expect planned("a(X) and b(X, {argument}) and c(X)") == "X a and X b and X c"
  expect planned("a(X, 1 day) or b(X, {argument})") == "X a or X b"
  expect planned("a(X, 1 day) or not b(X, {argument})") == "X a or X not b"
  expect planned("a(X) and b(X, {argument}) and c(X) and (d(X) or e(X, {argument}))")
    == "all_of[X a; X b; X c; X d or X e]"
}

test "other arguments, and an amount in the subject, don't stop a fact from joining" {
  expect planned("a(X) and b(X, Y, P(A(Y), Z))") == "X a and b"
  expect planned("a(P(X, 1 day)) and b(P(X, 1 day))") == "P a and b"
}

test "mixed conditions make a list, and nothing is combined across its groups" {
  expect planned("a(X) and b(X) and (c(X) or d(X)) and e(X)") == "all_of[X a and b; X c or d; X e]"
  expect planned("(a(X) and b(X)) or c(X)") == "any_of[X a and b; X c]"
  expect planned("(a(X) or b(X)) or c(X)") == "any_of[X a or b; X c]"
}

test "a negated group is a list with an item for each member" {
  expect planned("not (a(X) or b(X))") == "none_of[X a; X b]"
  expect planned("a(X) or not (b(X) and not c(X))") == "any_of[X a; not_all_of[X b; X not c]]"
}

test "a reference is a clause of its own, and under a heading an item of its own" {
  cited = each("@D", "not @D")
  expect planned("a(X) and {cited} and b(X) and c(X)") == "X a and {cited} and X b and c"
  expect planned("a(X) or {cited} or {cited} or b(X) or c(X) or (@D and d(X))")
    == "any_of[X a; {cited}; {cited}; X b or c; @D and X d]"
  expect planned("not not @D") == "none_of[not @D]"
}
