// Each row of the shipped languages is damaged in turn, which must never give a wrong draft.
import unicode
import /src/language_file
import /src/policies { Policy }
import /src/reviews { review }
import /src/rule_file
import ./reviewers { Reviewer, drafted }
import ./samples { sample_policy, shipped_facts }

test "without any one row, a rule is drafted just as before, or withheld with a report" {
  set_time_limit(120s)
  language = each(Reviewer.all).file
  policy = rule_file.parse(sample_policy)
  before = drafted(policy, language).page
  lines = language.lines()
  for at, line in lines {
    if not line.has('=') { continue }
    after = drafted(policy, (lines[..at] + lines[at + 1..]).join("\n"))
    expect after.missing.is_empty() == (after.page == before)
    for section in after.page.split_text("\n== ") {
      expect before.split_text("\n== ").has(section) or section.contains("NOT DRAFTED")
    }
  }
}

// Each stretch of digits, along with any marks between them.
fn numbers_in(page: Str) -> List<Text> {
  unicode
    .split_where(page, c => not c.is_digit() and c is not '\'' | '.' | ',' | '\u{a0}')
    .map(run => "{unicode.trim_where(run, c => not c.is_digit())}")
    .filter(number => not number.is_empty())
}

test "no stray digit beside a slot, in any row, changes an amount" {
  set_time_limit(120s)
  reviewer = each(Reviewer.all)
  language = reviewer.source()
  policy = rule_file.parse("""
    rule r covers_up_to(valued(key, CHF 2'000.50), valued(hotel, 3 day), CHF 4)
    if not exceeds(damage, 5.5 percent) and exceeds(damage, CHF 6) and exceeds(key, CHF 60)
    unless not (reports_within(driver, theft, 48 hour) or not exceeds(damage, CHF 9))
    """)
  amounts = numbers_in(drafted(policy, language).page)
  expect amounts.size == 10  // With the two items' numbers.

  for at, byte in language.bytes {
    if byte is not '{' | '}' { continue }
    place = if byte == '{' { at } else { at + 1 }
    edited = language_file.parse("{language[..place]}7{language[place..]}") catch _ { continue }
    printed = review(policy, [edited])
    if printed.missing.is_empty() {
      expect numbers_in(printed.page).filter(number => number != "7") == amounts
    }
  }
}

test "no negative row of the four languages can be a respelling of its positive" {
  lines = each(Reviewer.all).file.lines()
  for at, line in lines {
    if not line.trim_start().starts_with("negative") { continue }
    (before, some(after)) =
      lines[at - 1].replace("positive", "negative").cut('=') else panic("its positive is above it")
    for wording in ["{after}~", after.replace("} ", "}_"), after.replace("} ", "} ~ ")] {
      var edited = copy lines
      edited[at] = "{before}={wording}"
      expect language_file.parse(edited.join("\n")) fails language_file.Invalid {
        message: "the positive and the negative have the same wording",
        ..,
      }
    }
  }
}

// Between them, these use each row of the four languages that asks something of an argument.
fn rules_for_every_place() -> Policy {
  facts = shipped_facts.map(fact => "{fact} or not {fact}").join(" or ")
  written = "rule a locked(X) rule b locked(X) if {facts} unless not ({facts})"
    + " define d if locked(X) and @a"
  rule_file.parse(written.replace("X", "insured(vehicle)"))
}

test "whichever place loses its tag, or asks for one with no rows, each report names just it" {
  set_time_limit(120s)
  lines = each(Reviewer.all).file.lines().map(line => {
    if line.words().list() is ["feature", name, ..] { "{line.cut('#').0} odd_{name}" } else { line }
  })

  is_dropped = each(true, false)
  policy = rules_for_every_place()
  var heading = "", tried = 0
  for at, line in lines {
    if not line.starts_with(" ") { heading = line.cut('(').0 }
    for opened in line.split('{').list()[1..] {
      [parameter, tag] = opened.cut('}').0.words().list() else continue
      if tag.starts_with("@") { continue }  // That's a word, which agrees with an argument.
      declaration = lines.first_where(each => each.starts_with("feature") and each.words().has(tag))
        else panic("every tag is declared")
      category = declaration.words().list()[1]
      (asked, fault) = if is_dropped {
        ("{parameter}", "with no `{category}`")
      } else {
        ("{parameter} odd_{category}", "as `odd_{category}`")
      }

      var edited = copy lines
      edited[at] = line.replace("\{{parameter} {tag}}", "\{{asked}}")
      reports = drafted(policy, edited.join("\n")).missing
      blamed =
        reports.map(report => "{report.cut_text(" (for ").0.cut_text(", and ").1 else "nothing"}")
      expect Set.of(blamed).keys() == ["{heading.replace(" ", " `")}` places `{parameter}` {fault}"]
      tried += 1
    }
  }

  expect tried > 2 * shipped_facts.size
}
