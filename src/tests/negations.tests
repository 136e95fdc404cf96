// No negation is lost, in reading a rule or in wording it.
import server/scenarios
import /src/main { expect_drafts, expect_gap, expect_refused_edit, refusal, replacing, run_on }

test "a section with no name is refused, and no `not` is taken for one" with scenarios {
  rule = "rule\n  {each("not", "NOT")} covers(insurer, damage)\n  if causes_intentionally(driver, damage)\n"
  expect run_on(rule, "de") == refusal("rules:2:3: expected the rule's name")
  expect run_on("rule A\n  covers(insurer, damage)\ndefine Not\n  if stolen(key)\n", "de")
    == refusal("rules:3:8: expected the definition's name")
}

test "a rule's name may begin with a keyword" with scenarios {
  written = """
    rule not-covered
      not covers(insurer, damage)
      if causes_intentionally(driver, damage)
    """
  expect_drafts(
    written,
    "de",
    """
      == not-covered ==

      de  Der Versicherer deckt den Schaden nicht, wenn der Lenker den Schaden absichtlich verursacht.
      """,
  )
}

test "a negative row that prints like its positive is refused" with scenarios {
  rule = "covers(insurer, damage) if not stolen({each("key", "plural key")})"
  change = replacing("de", `nicht gestohlen {wurde}`, `gestohlen {wurde sg}`)
  expect_refused_edit(rule, change, 225, "the positive and the negative have the same wording")
}

test "a negative that only differs in its spaces and capitals is refused, even if it's unused"
    with scenarios {
  change = replacing("de", `{wurde} nicht gestohlen`, `{wurde sg}_Gestohlen`)
  expect_refused_edit(
    "covers(insurer, damage)",
    change,
    223,
    "the positive and the negative have the same wording",
  )
}

test "a negative that only spells out its positive's preposition is withheld" with scenarios {
  rule = "covers(insurer, damage) unless not located_in(vehicle, garage)"
  change = replacing("de", `nicht {place in}`, `in {place dat}`)
  expect_gap(rule, change, "verb `located_in` has a negative that would read like its positive")
}

test "a negated reference that would read like the plain one is withheld" with scenarios {
  edits = [replacing("de", `die Bestimmung {name} nicht greift`, `{name} die Bestimmung greift`)]
  written = "rule r locked(key) if not @die_Bestimmung rule die_Bestimmung locked(key)"
  ran = run_on(written, "de", edits)
  expect (ran.exit_code, ran.stderr)
    == (1, "de: pattern `applies` has a negative that would read like its positive (for r)\n")
  expect run_on(written.replace("die_", ""), "de", edits).exit_code == 0
}
