// These tests run the real main on a simulated machine.
import server/scenarios { CommandResult, read_file, run_command, write_file }
import ./characters { no_break_space }
import ./tests/samples {
  french, german, italian, policy_drafts, romansh, sample_policy, small_italian, theft,
}

pub fn with_tool(scene: fn()) {
  files: List<(Str, [u8])> = [
    ("theft", theft),
    ("policy", sample_policy),
    ("de", german),
    ("fr", french),
    ("it", italian),
    ("rm", romansh),
    ("small", small_italian),
  ]
  scenarios.run(main, autostart: false, files: files, scene)
}

// A translator's change to the file for one language. With no `before`, it adds to the end,
// or begins a new file.
pub type Edit { code: Text, before: Text?, after: Text }

pub fn replacing(code: Str, before: Str, after: Str) -> Edit { Edit { code, before, after } }
pub fn adding(code: Str, entries: Str) -> Edit { Edit { code, before: none, after: entries } }

fn Edit.apply(self) {
  text = read_file(@code) else ""
  before = @before else return write_file(@code, text + @after)
  expect text.contains(before)
  write_file(@code, text.replace(before, @after))
}

// Saves `written` as the file `rules`, and runs `clauses rules ARGUMENTS` after the edits.
pub fn run_on(written: Str, arguments: Str, edits: [Edit] = []) -> CommandResult {
  var ran = CommandResult {}
  with_tool(() => {
    for change in edits { change.apply() }
    write_file("rules", written)
    ran = run_command("rules {arguments}")
  })

  ran
}

// `expected` has `_` for a no-break space. `reports` are the lines on standard error.
pub fn expect_drafts(
  written: Str,
  arguments: Str,
  expected: Str,
  edits: [Edit] = [],
  reports: [Str] = [],
) {
  expect run_on(written, arguments, edits) == CommandResult {
    exit_code: if reports.is_empty() { 0 } else { 1 },
    stdout: expected.replace("_", no_break_space) + "\n",
    stderr: reports.map(report => "{report}\n").join(""),
  }
}

// The edit leaves `rule r {rule}` with just this gap.
pub fn expect_gap(rule: Str, change: Edit, gap: Str) {
  notice = "== r ==\n\nNOT DRAFTED: wording is missing in {change.code}."
  expect_drafts("rule r {rule}", change.code, notice, [change], ["{change.code}: {gap} (for r)"])
}

// The edited file is refused at this line, so `rule r {rule}` isn't drafted.
pub fn expect_refused_edit(rule: Str, change: Edit, line: Int, message: Str) {
  expect run_on("rule r {rule}", change.code, [change])
    == refusal("{change.code}:{line}: {message}")
}

pub fn refusal(message: Str) -> CommandResult {
  CommandResult { exit_code: 2, stderr: "clauses: {message}\n" }
}

test "a rule is drafted, with a list for its mixed conditions" with scenarios {
  expected = """
    == theft ==

    de  Der Versicherer deckt den Schaden bis zu CHF_40'000, wenn alle folgenden Bedingungen erfüllt sind:
          1. Das versicherte Fahrzeug wurde gestohlen.
          2. Das Fahrzeug ist abgeschlossen oder ist in der Garage.
        Diese Bestimmung gilt nicht, wenn der Versicherungsnehmer den Diebstahl nicht innert 5_Tagen meldet.
    """
  expect_drafts(theft, "de", expected)
}

test "the sample policy is drafted in all four languages" with scenarios {
  expect run_on(sample_policy, "de fr it rm") == CommandResult { stdout: policy_drafts }
}

test "a byte-order mark, CR LF and decomposed accents make no difference" with scenarios {
  with_tool(() => {
    write_file("windows", concat([
      "\u{feff}",
      german.replace("\n", "\r\n").replace("ü", "u\u{308}"),
    ]))
    expect run_command("theft windows") == run_command("theft de")
  })
}

test "input that can't be used is refused before anything is drafted" with scenarios {
  with_tool(() => {
    write_file("mixed", "rule r p(x)\n  if a(x) or b(x) and c(x)")
    write_file("escape", "\n# \u{1b}[8m")
    expect run_command("mixed de")
      == refusal("mixed:2:22: `and` and `or` are mixed, so add parentheses")
    expect run_command("theft theft")
      == refusal("theft:1: expected a setting, an entry or an indented row")
    expect run_command("theft small de de") == refusal("de: there's already a file for `de`")
    expect run_command("theft escape") == refusal("escape:2: this line has a control character")
    expect run_command("theft en") == refusal("en: no such file or folder")
    expect run_command("theft").exit_code == 2
  })
}

test "--columns prints the languages side by side" with scenarios {
  expected = """
    == r ==

    de             | fr
    ---------------+--------------
    Die Garage ist | Le garage est
    abgeschlossen. | fermé à clé.
    """
  expect_drafts("rule r locked(garage)", "de fr --columns 15", expected)
  expect run_on("rule r locked(garage)", "de fr --columns 0").exit_code == 2
}

test "a pattern's heading can't turn a rule around" with scenarios {
  rule = "covers(insurer, damage) if stolen(key)"
  change = replacing("de", "rule(outcome, condition)", "rule(condition, outcome)")
  expect_refused_edit(
    rule,
    change,
    12,
    "the parameters go in this order: `rule(outcome, condition)`",
  )
}

test "a no-break space isn't taken for a word" with scenarios {
  rule = "covers(insurer, damage) if stolen(key) or locked(garage)"
  expect_refused_edit(
    rule,
    replacing("de", "= oder", "=\u{a0}"),
    18,
    "there's no wording after `=`",
  )
}

test "a comment can't swallow what an editor shows as the next line" with scenarios {
  line_end = each("\r", "\u{c}", "\u{85}", "\u{2028}", "\u{2029}")
  expect run_on("rule r locked(key)  # A comment{line_end}unless stolen(key)", "de")
    == refusal("rules:1: this line has a control character")
}

const four_rules = """
  rule A1
    bears_deductible(policyholder, CHF 200)
  rule A10
    covers(insurer, damage)
    if locked(vehicle)
  rule A2
    covers_up_to(insurer, damage, CHF 40'000)
    if (stolen(vehicle) and (locked(vehicle) or located_in(vehicle, garage)))
    unless not notifies(policyholder, police)
  rule A3
    reduces_by(insurer, benefit, 12.5 percent)
    if not notifies(driver, police)
  """

test "--only prints the section with just that name" with scenarios {
  expected = """
    == A1 ==

    de  Der Versicherungsnehmer trägt einen Selbstbehalt von CHF_200.

    fr  Le preneur d’assurance supporte une franchise de CHF_200.

    it  Lo stipulante assume una franchigia di CHF_200.

    rm  Il prendider d’assicuranza porta ina resalva persunala da CHF_200.
    """
  expect_drafts(four_rules, "de fr it rm --only A1", expected)
}

test "an extract has each named section once, in the file's order" with scenarios {
  expected = """
    == A2 ==

    de  Der Versicherer deckt den Schaden bis zu CHF_40'000, wenn alle folgenden Bedingungen erfüllt sind:
          1. Das Fahrzeug wurde gestohlen.
          2. Das Fahrzeug ist abgeschlossen oder ist in der Garage.
        Diese Bestimmung gilt nicht, wenn der Versicherungsnehmer die Polizei nicht benachrichtigt.

    fr  L’assureur couvre le dommage jusqu’à concurrence de CHF_40'000 si toutes les conditions suivantes sont remplies_:
          1. Le véhicule a été volé.
          2. Le véhicule est fermé à clé ou est dans le garage.
        Cette disposition ne s’applique pas si le preneur d’assurance n’avise pas la police.

    == A3 ==

    de  Der Versicherer kürzt die Leistung um 12,5_%, wenn der Lenker die Polizei nicht benachrichtigt.

    fr  L’assureur réduit de 12,5_% la prestation si le conducteur n’avise pas la police.
    """
  expect_drafts(four_rules, "de fr --only 'A3, A2,A3'", expected)
  with_tool(() => {
    write_file("rules", four_rules)
    expect run_command("--only A3 rules de --only=A2,A3 fr")
      == run_command("rules de fr --only 'A3, A2,A3'")
  })
}

test "--only adds up, takes definitions and works with --columns" with scenarios {
  written = """
    define paid
      if pays(policyholder, premium)
    rule B1
      covers(insurer, damage)
      if @paid
    rule B2
      covers(insurer, luggage)
    """
  expected = """
    == paid ==

    de                                | it
    ----------------------------------+------------------------------------
    Die Bedingung paid ist genau dann | La condizione paid è soddisfatta se
    erfüllt, wenn der                 | e solo se lo stipulante paga il
    Versicherungsnehmer die Prämie    | premio.
    bezahlt.                          |

    == B2 ==

    de                        | it
    --------------------------+----------------------------------
    Der Versicherer deckt das | L’assicuratore copre il bagaglio.
    Reisegepäck.              |
    """
  expect_drafts(written, "de it --only B2 --only paid --columns 36", expected)
}

test "an extract's reports and exit code go by the sections that are printed" with scenarios {
  written = """
    rule C1
      covers(insurer, boat)
    rule C2
      covers(insurer, luggage)
    rule C3
      covers(insurer, damage)
      if locked(boat)
    """
  ready = """
    == C2 ==

    de  Der Versicherer deckt das Reisegepäck.

    rm  L’assicurader cuvra la bagascha.
    """
  waiting = """
    == C2 ==

    fr  L’assureur couvre les bagages.

    == C3 ==

    NOT DRAFTED: wording is missing in fr.
    """
  expect_drafts(written, "de rm --only C2", ready)
  expect_drafts(written, "fr --only C2,C3", waiting, reports: [
    "fr: noun `boat` is missing (for C3)",
  ])
}

test "--only refuses an empty name, and one that no section has" with scenarios {
  for names in ["A1,", ",A1", "A1,,A2", "''", "' '", "A1 --only ''"] {
    expect run_on(four_rules, "de --only {names}") == refusal("--only: a name is empty")
  }

  for name in ["a2", "A", "A100", "A2 A3", "@A2"] {
    expect run_on(four_rules, "de --only 'A1,{name}'")
      == refusal("--only: there's no rule or definition named {name}")
  }
}

test "the files are still checked whole for an extract" with scenarios {
  written = """
    rule E1
      covers(insurer, damage)
    rule E2
      covers(insurer, luggage)
      if @G9
    """
  expect run_on(written, "de --only E1")
    == refusal("rules:5:7: there's no rule or definition named G9")
  expect run_on(theft, "de de --only other") == refusal("de: there's already a file for `de`")
}

test "--only finds a name however its accents and the spaces around it were typed" with scenarios {
  written = "rule Gepa\u{308}ck locked(key) rule -x locked(garage)"
  for name in ["Gepäck", "Gepa\u{308}ck", "\tGepäck\u{a0}"] {
    expect run_on(written, "de --only '{name}' --only=-x")
      == CommandResult { stdout: run_on(written, "de").stdout }
  }
}

test "an extract shows what holds a named section back, and reports only that" with scenarios {
  written = """
    rule other locked(canoe) if stolen(boat)
    rule named locked(key) if @fine
    define fine if locked(key)
    define gap if locked(boat) excludes other, named
    """
  expected = """
    == named ==

    NOT DRAFTED: it depends on gap.

    == gap ==

    NOT DRAFTED: wording is missing in de.
    """
  expect_drafts(written, "de --only named", expected, reports: [
    "de: noun `boat` is missing (for gap)",
  ])
}
