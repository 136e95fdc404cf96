import ./rule_file { mistake }

test "a section can't cite itself, from any place" {
  heading = each("define a if", "rule a p(x) if", "rule a p(x) if p(x) unless p(x) unless")
  expect mistake("{heading}\n{each("@a", "not @a", "p(x) or not (p(x) and @a)")}")
    == "2: a cites itself: a -> a"
}

test "a circle is named without the sections that lead into it or out of it" {
  expect mistake("""
    rule into p(x) if @b
    define b if @out
      or @c
    rule c p(x) unless not @d
    define d if @b
    define out if p(x)
    """)
    == "3: b cites itself: b -> c -> d -> b"
}

test "two ways to one section aren't a circle" {
  expect mistake("define a if @b or @c or @b define b if @c define c if p(x)") == "no mistake"
}

test "`excludes` names each rule once, and nothing else" {
  rules = "rule a p(x) rule b p(x) define d if p(x) excludes a, b define e if p(x) excludes a,\n"
  expect mistake(rules + "b") == "no mistake"
  expect mistake(rules + "c") == "2: there's no rule named c"
  expect mistake(rules + "b, a") == "2: e already excludes a"
  name = each("d", "e")
  expect mistake(rules + name) == "2: {name} is a definition, so it can't be excluded"
  expect mistake(rules + each("", "@b", "rule c p(x)")) == "2: expected a section's name"
}

test "only a definition has `excludes`, just once, and it may name a rule called `define`" {
  expect mistake("rule define p(x) define d if p(x) excludes define define e if @d") == "no mistake"
  expect mistake("rule a p(x) {each("rule b p(x)", "define d if p(x) excludes a")}\nexcludes a")
    == "2: expected `rule` or `define`"
}

test "a circle may begin at an exclusion" {
  expect mistake("rule a p(x)\ndefine d if @a\nexcludes a") == "3: a cites itself: a -> d -> a"
}

test "a reference has the kind of the section that it cites, wherever it stands" {
  policy = rule_file.parse("""
    define d if @early or not (p(x) and not @late)
    rule early p(x)
    rule r p(x) if @d and @early unless not not @late unless @early
    define late if p(x) excludes r
    """)
  expect policy.sections
      .flat_map(section => section.references())
      .map(reference => "{reference.kind.name} {reference.name}")
      .join(", ")
    == "rule early, definition late, definition d, rule early, definition late, rule early, definition late"
}

fn extracted(named: Str, with_gaps: Str = "") -> Text {
  policy = rule_file.parse("""
    define far if p(x)
    rule a p(x) if @near unless not @b
    rule b p(x) if @far
    define near if @far
    rule c p(x)
    rule d p(x)
    define ban if @near excludes c, d
    """)
  names = Set.of(named.words().map(name => "{name}"))
  has_gap = policy.sections.map(section => with_gaps.words().has(section.name()))
  policy.extract(names, has_gap).map(at => policy.sections[at].name()).join(" ")
}

test "an extract has all that its drafts cite, once each and in the file's order" {
  expect extracted(each("a", "near a far")) == "far a b near"
  expect extracted("b", with_gaps: "a near") == "far b"
}

test "an extract has a rule's exclusion, but not the sections that cite a named one" {
  expect extracted("c") == "far near c ban"
  expect extracted("ban") == "far near ban"
  expect extracted("far") == "far"
}

test "a withheld section only brings the sections that its notice names" {
  expect extracted("a", with_gaps: each("a", "a near")) == "a"
  expect extracted("a", with_gaps: "near") == "a near"
  expect extracted("a b", with_gaps: "near") == "far a b near"
  expect extracted("c", with_gaps: "far") == "far near c ban"
}
