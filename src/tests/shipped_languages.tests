// The files in languages/ have all the forms that their own entries call for.
import /src/languages { Language }
import /src/reviews { review }
import /src/rule_file
import ./reviewers { Reviewer, drafted }
import ./samples { shipped_facts }

test "the four languages have every form of every verb" {
  thing = "insured({each("", "plural ")}{each("building", "damage", "garage", "hotel", "window")})"
  exceptions =
    shipped_facts.map(fact => "unless {fact} or not {fact}").join("\n").replace("X", thing)
  expect drafted(
    rule_file.parse("rule r locked(key) {exceptions}"),
    each(Reviewer.all).file,
  ).missing == []
}

// A rule's words for one and for several of each unit and currency that the language has.
fn all_amounts(language: Language) -> List<Text> {
  var found = List<Text>()
  for (kind, name), _ in language.entries {
    for number in [1, 5] {
      if kind == :unit { found.push("{number} {name}") }
      if kind == :currency { found.push("{name} {number}") }
    }
  }

  found
}

// Before a noun, these come with the article.
test "every unit and currency has the prepositions that an article would bring" {
  reviewer = each(Reviewer.all)
  (fact, before) = each(
    ("stolen(of(premium, X))", reviewer.words.premium_of),
    ("located_in(damage, X)", reviewer.words.is_in),
  )
  language = reviewer.language()
  for amount in all_amounts(language) {
    policy = rule_file.parse("rule r {fact.replace("X", amount)}")
    expect review(policy, [language]).page.contains(" {before} ")
  }
}
