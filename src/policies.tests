import ./rule_file

fn mistake(text: Str) -> Text {
  _ = rule_file.parse(text) catch e { return "{e.line}: {e.message}" }
  "no mistake"
}

test "a section can't cite itself, from any place" {
  heading = each("define a if", "rule a p(x) if", "rule a p(x) if p(x) unless p(x) unless")
  expect mistake("{heading}\n{each("@a", "not @a", "p(x) or not (p(x) and @a)")}")
    == "2: a cites itself: a -> a"
}

test "a circle is named without the sections that lead into it or out of it" {
  expect mistake("""
    rule into p(x) if @b
    define b if @out
      or @c
    rule c p(x) unless not @d
    define d if @b
    define out if p(x)
    """)
    == "3: b cites itself: b -> c -> d -> b"
}

test "two ways to one section aren't a circle" {
  expect mistake("define a if @b or @c or @b define b if @c define c if p(x)") == "no mistake"
}
