// How the files are read, and what's refused before anything is drafted.
import server/scenarios { run_command, write_file }
import /src/main { expect_refused_edit, refusal, replacing, run_on, with_tool }
import ./samples { german }

test "a byte-order mark, CR LF and decomposed accents make no difference" with scenarios {
  with_tool(() => {
    write_file("windows", concat([
      "\u{feff}",
      german.replace("\n", "\r\n").replace("ü", "u\u{308}"),
    ]))
    expect run_command("theft windows") == run_command("theft de")
  })
}

test "input that can't be used is refused before anything is drafted" with scenarios {
  with_tool(() => {
    write_file("mixed", "rule r p(x)\n  if a(x) or b(x) and c(x)")
    write_file("escape", "\n# \u{1b}[8m")
    expect run_command("mixed de")
      == refusal("mixed:2:22: `and` and `or` are mixed, so add parentheses")
    expect run_command("theft theft")
      == refusal("theft:1: expected a setting, an entry or an indented row")
    expect run_command("theft small de de") == refusal("de: there's already a file for `de`")
    expect run_command("theft escape") == refusal("escape:2: this line has a control character")
    expect run_command("theft en") == refusal("en: no such file or folder")
    expect run_command("theft").exit_code == 2
  })
}

test "a comment can't swallow what an editor shows as the next line" with scenarios {
  line_end = each("\r", "\u{c}", "\u{85}", "\u{2028}", "\u{2029}")
  expect run_on("rule r locked(key)  # A comment{line_end}unless stolen(key)", "de")
    == refusal("rules:1: this line has a control character")
}

test "a pattern's heading can't turn a rule around" with scenarios {
  rule = "covers(insurer, damage) if stolen(key)"
  change = replacing("de", "rule(outcome, condition)", "rule(condition, outcome)")
  expect_refused_edit(
    rule,
    change,
    12,
    "the parameters go in this order: `rule(outcome, condition)`",
  )
}

test "a no-break space isn't taken for a word" with scenarios {
  rule = "covers(insurer, damage) if stolen(key) or locked(garage)"
  expect_refused_edit(
    rule,
    replacing("de", "= oder", "=\u{a0}"),
    18,
    "there's no wording after `=`",
  )
}
