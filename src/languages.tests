fn row(tags: [(Str, Str)]) -> Row {
  Row {
    tags: tags.map(((category, values)) => Tag {
      category,
      values: values.split('|').map(each => "{each}"),
    }),
    pieces: [],
  }
}

fn wanted(pairs: [(Text, Text)]) -> Features { Map.of(pairs, pair => pair) }

fn article() -> Entry {
  Entry { rows: [row([("number", "sg"), ("gender", "m|n")]), row([("number", "pl")])] }
}

test "a row is found by its tags" {
  expect article().find_row(wanted([("number", "sg"), ("gender", "n"), ("case", "dat")])) == 0
  expect article().find_row(wanted([("number", "pl")])) == 1
}

test "a near miss isn't used" {
  feminine = wanted([("number", "sg"), ("gender", "f")])
  expect article().find_row(feminine) is none
  expect article().undecided_category(feminine) is none
}

test "an unknown gender isn't guessed" {
  expect article().find_row(wanted([("number", "sg")])) is none
  expect article().undecided_category(wanted([("number", "sg")])) == "gender"
}

test "rows overlap unless a category tells them apart" {
  expect row([("number", "sg")]).overlaps(row([("case", "gen")]))
  expect row([("case", "nom|acc")]).overlaps(row([("case", "acc|dat")]))
  expect not row([("number", "sg"), ("case", "gen")]).overlaps(row([("number", "pl")]))
}

test "each language has its own singular amounts" {
  amounts = ["0", "1", "1.0", "1.5", "2", "11"].filter_map(text => numbers.parse(text))
  expect amounts.map(amount => SingularRule.one.is_plural(amount))
    == [true, false, true, true, true, true]
  expect amounts.map(amount => SingularRule.below_two.is_plural(amount))
    == [false, false, false, false, true, true]
}

test "the longest listed beginning gives a word's sound" {
  listed: List<(Text, Text)> = [("s", "consonant"), ("st", "cluster"), ("é", "vowel")]
  sounds = wanted(each(listed, listed.reversed()))
  expect first_sound(sounds, "stabile") == "cluster"
  expect first_sound(sounds, "sinistro") == "consonant"
  expect first_sound(sounds, "État") == "vowel"
  expect first_sound(sounds, each("hangar", "")) is none
}
