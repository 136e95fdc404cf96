// The examples in README.md and docs/ run as they're shown.
import server/scenarios { run_command }
import /src/characters { no_break_space }
import /src/main { adding, expect_drafts, run_on, with_tool }
import ./samples { french, policy_drafts, sample_policy, theft }

const readme: Str = embed "../../README.md"
const staff_guide: Str = embed "../../docs/RULES.md"
const translators_guide: Str = embed "../../docs/LANGUAGES.md"

// The guide's example from the first line that begins with `opening`, without its margin.
fn example_in(guide: Str, opening: Str, margin: Str = "    ") -> Text {
  lines = guide.lines()
  start = lines.find_where(line => line.starts_with(margin + opening))
    else panic("the guide has no such example")
  rest = lines[start..]
  end = rest.find_where(line => not line.is_empty() and not line.starts_with(margin)) else rest.size
  "{rest[..end].map(line => line.trim_prefix(margin)).join("\n").trim_end()}\n"
}

// What a command line from README.md prints.
fn printed_by(command: Str) -> Text {
  arguments = command.trim()
    .trim_prefix("out/clauses examples/")
    .replace("languages/*.lang", "de fr it rm")
    .replace("languages/", "")
    .replace(".rules", "")
    .replace(".lang", "")
  var printed = ""
  with_tool(() => {
    ran = run_command(arguments)
    expect (ran.exit_code, ran.stderr) == (0, "")
    printed = ran.stdout
  })

  printed
}

test "README.md's first example prints what it says" with scenarios {
  expect theft == example_in(readme, "rule theft")
  command = example_in(readme, "out/clauses examples/theft.rules").lines()[0]
  expect printed_by(command) == example_in(readme, "== theft ==")
}

test "README.md's extracts print what it says" with scenarios {
  command = example_in(readme, "out/clauses examples/policy.rules languages/de.lang")
  expect printed_by(command) == example_in(readme, "== A1-deductible ==")

  cited = run_on(sample_policy, "de fr it rm --only G1").stdout
  expect policy_drafts.contains(cited)
  expect cited.lines().filter(line => line.starts_with("==")) == ["== G1 ==", "== premium_paid =="]
}

test "the first example in the staff's guide is drafted in all four languages" with scenarios {
  ran = run_on(example_in(staff_guide, "rule "), "de fr it rm")
  expect (ran.exit_code, ran.stderr) == (0, "")
}

test "the staff's guide to definitions quotes what its example prints" with scenarios {
  ran = run_on(example_in(staff_guide, "define "), "fr it rm de")
  expect (ran.exit_code, ran.stderr) == (0, "")
  quoted = example_in(staff_guide, "", margin: "> ").lines()
  expect ran.stdout.replace(no_break_space, " ").ends_with("de  {quoted.join("\n    ")}\n")
}

test "the translators' guide has a verb with an amount that works in French" with scenarios {
  written = "rule r costs(vehicle, CHF 5) if not costs(plural key, 2 percent)"
  expected = "== r ==\n\nfr  Le véhicule coûte CHF_5 si les clés ne coûtent pas 2_%."
  expect_drafts(written, "fr", expected, [adding("fr", example_in(translators_guide, "verb "))])
}

test "the translators' guide has the five patterns for definitions in French" with scenarios {
  expect french.contains("\n{example_in(translators_guide, "pattern definition")}pattern full_stop")
  expect run_on("rule B1 locked(key) define paid if not @B1", "fr").stdout.ends_with(
    "La condition paid est remplie si et seulement si la disposition B1 ne produit pas son effet.\n"
  )
}
