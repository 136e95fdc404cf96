// No negation is lost, in reading a rule or in wording it.
import server/scenarios
import /src/language_file
import /src/languages { Language }
import /src/main { expect_drafts, expect_gap, expect_refused_edit, refusal, replacing, run_on }
import /src/reviews { review }
import /src/rule_file
import ./reviewers { Reviewer, words_of }

test "a section with no name is refused, and no `not` is taken for one" with scenarios {
  rule = "rule\n  {each("not", "NOT")} covers(insurer, damage)\n  if causes_intentionally(driver, damage)\n"
  expect run_on(rule, "de") == refusal("rules:2:3: expected the rule's name")
  expect run_on("rule A\n  covers(insurer, damage)\ndefine Not\n  if stolen(key)\n", "de")
    == refusal("rules:3:8: expected the definition's name")
}

test "a rule's name may begin with a keyword" with scenarios {
  written = """
    rule not-covered
      not covers(insurer, damage)
      if causes_intentionally(driver, damage)
    """
  expect_drafts(
    written,
    "de",
    """
      == not-covered ==

      de  Der Versicherer deckt den Schaden nicht, wenn der Lenker den Schaden absichtlich verursacht.
      """,
  )
}

test "a negative row that prints like its positive is refused" with scenarios {
  rule = "covers(insurer, damage) if not stolen({each("key", "plural key")})"
  change = replacing("de", `nicht gestohlen {wurde}`, `gestohlen {wurde sg}`)
  expect_refused_edit(rule, change, 225, "the positive and the negative have the same wording")
}

test "a negative that only differs in its spaces and capitals is refused, even if it's unused"
    with scenarios {
  change = replacing("de", `{wurde} nicht gestohlen`, `{wurde sg}_Gestohlen`)
  expect_refused_edit(
    "covers(insurer, damage)",
    change,
    223,
    "the positive and the negative have the same wording",
  )
}

test "a negative that only spells out its positive's preposition is withheld" with scenarios {
  rule = "covers(insurer, damage) unless not located_in(vehicle, garage)"
  change = replacing("de", `nicht {place in}`, `in {place dat}`)
  expect_gap(rule, change, "verb `located_in` has a negative that would read like its positive")
}

test "a negated reference that would read like the plain one is withheld" with scenarios {
  edits = [replacing("de", `die Bestimmung {name} nicht greift`, `{name} die Bestimmung greift`)]
  written = "rule r locked(key) if not @die_Bestimmung rule die_Bestimmung locked(key)"
  ran = run_on(written, "de", edits)
  expect (ran.exit_code, ran.stderr)
    == (1, "de: pattern `applies` has a negative that would read like its positive (for r)\n")
  expect run_on(written.replace("die_", ""), "de", edits).exit_code == 0
}

// Whatever the file says, it's refused, or withheld, or all of its negations are in every draft.
fn check_keeps_negations(tokens: [Str], all_languages: [Language]) {
  policy = rule_file.parse(tokens.join(" ")) catch _ { return }
  for at, reviewer in Reviewer.all {
    printed = review(policy, [all_languages[at]])
    if not printed.missing.is_empty() { continue }
    drafts_alone = printed.page.lines().filter(line => not line.starts_with("==")).join("\n")

    // An exception is worded with a negation too: "this doesn't apply if".
    expect words_of(drafts_alone)
        .count(word => word == reviewer.words.not_word.trim() or word == reviewer.words.no_one)
      == tokens.count(token => token is "not" | "NOT" | "unless")
  }
}

test "no slip in writing a rule loses a negation" {
  all_languages = Reviewer.all.map(reviewer => language_file.parse(reviewer.file))
  tokens = """
    rule a not covers ( insurer , plural damage )
    if not stolen ( insured ( key ) ) and not ( locked ( garage ) or not not locked ( hotel ) )
    unless not exceeds ( damage , CHF 5 )
    rule not-covered not reports_within ( driver , theft , 5 day )
    """.words()
    .list()
  expect review(rule_file.parse(tokens.join(" ")), all_languages).missing == []

  // Any run of tokens, even an empty one, is left out or replaced by a keyword.
  slip = each("", "rule", "if", "unless", "and", "or", "not", "NOT", "plural")
  for start in 0..=tokens.size {
    for end in start..=tokens.size {
      check_keeps_negations(tokens[..start] + [slip] + tokens[end..], all_languages)
    }
  }
}
