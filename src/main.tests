// Runs the real main on a simulated machine. The tests of each topic are in tests/, and use the
// helpers here.
import server/scenarios { CommandResult, read_file, run_command, write_file }
import ./characters { no_break_space }
import ./tests/samples {
  french, german, italian, policy_drafts, romansh, sample_policy, small_italian, theft,
}

pub fn with_tool(scene: fn()) {
  files: List<(Str, [u8])> = [
    ("theft", theft),
    ("policy", sample_policy),
    ("de", german),
    ("fr", french),
    ("it", italian),
    ("rm", romansh),
    ("small", small_italian),
  ]
  scenarios.run(main, autostart: false, files: files, scene)
}

// A translator's change to the file for one language. With no `before`, it adds to the end,
// or begins a new file.
pub type Edit { code: Text, before: Text?, after: Text }

pub fn replacing(code: Str, before: Str, after: Str) -> Edit { Edit { code, before, after } }
pub fn adding(code: Str, entries: Str) -> Edit { Edit { code, before: none, after: entries } }

fn Edit.apply(self) {
  text = read_file(@code) else ""
  before = @before else return write_file(@code, text + @after)
  expect text.contains(before)
  write_file(@code, text.replace(before, @after))
}

// Saves `written` as the file `rules`, and runs `clauses rules ARGUMENTS` after the edits.
pub fn run_on(written: Str, arguments: Str, edits: [Edit] = []) -> CommandResult {
  var ran = CommandResult {}
  with_tool(() => {
    for change in edits { change.apply() }
    write_file("rules", written)
    ran = run_command("rules {arguments}")
  })

  ran
}

// `expected` has `_` for a no-break space. `reports` are the lines on standard error.
pub fn expect_drafts(
  written: Str,
  arguments: Str,
  expected: Str,
  edits: [Edit] = [],
  reports: [Str] = [],
) {
  expect run_on(written, arguments, edits) == CommandResult {
    exit_code: if reports.is_empty() { 0 } else { 1 },
    stdout: expected.replace("_", no_break_space) + "\n",
    stderr: reports.map(report => "{report}\n").join(""),
  }
}

// The edit leaves `rule r {rule}` with just this gap.
pub fn expect_gap(rule: Str, change: Edit, gap: Str) {
  notice = "== r ==\n\nNOT DRAFTED: wording is missing in {change.code}."
  expect_drafts("rule r {rule}", change.code, notice, [change], ["{change.code}: {gap} (for r)"])
}

// The edited file is refused at this line, so `rule r {rule}` isn't drafted.
pub fn expect_refused_edit(rule: Str, change: Edit, line: Int, message: Str) {
  expect run_on("rule r {rule}", change.code, [change])
    == refusal("{change.code}:{line}: {message}")
}

pub fn refusal(message: Str) -> CommandResult {
  CommandResult { exit_code: 2, stderr: "clauses: {message}\n" }
}

test "a rule is drafted, with a list for its mixed conditions" with scenarios {
  expected = """
    == theft ==

    de  Der Versicherer deckt den Schaden bis zu CHF_40'000, wenn alle folgenden Bedingungen erfüllt sind:
          1. Das versicherte Fahrzeug wurde gestohlen.
          2. Das Fahrzeug ist abgeschlossen oder ist in der Garage.
        Diese Bestimmung gilt nicht, wenn der Versicherungsnehmer den Diebstahl nicht innert 5_Tagen meldet.
    """
  expect_drafts(theft, "de", expected)
}

test "the sample policy is drafted in all four languages" with scenarios {
  expect run_on(sample_policy, "de fr it rm") == CommandResult { stdout: policy_drafts }
}

test "--columns prints the languages side by side" with scenarios {
  expected = """
    == r ==

    de             | fr
    ---------------+--------------
    Die Garage ist | Le garage est
    abgeschlossen. | fermé à clé.
    """
  expect_drafts("rule r locked(garage)", "de fr --columns 15", expected)
  expect run_on("rule r locked(garage)", "de fr --columns 0").exit_code == 2
}

test "a word or an amount that's too wide widens its column, even in a nested list" with scenarios {
  written = """
    rule wide
      covers(insurer, damage)
      if not (exceeds(damage, CHF 1'000'000'000) or not (locked(garage) or not locked(hotel)))
    """
  expected = """
    == wide ==

    de                      | it
    ------------------------+------------------------
    Der Versicherer         | L’assicuratore
    deckt den               | copre il danno
    Schaden, wenn           | se nessuna delle
    keine der               | seguenti
    folgenden               | condizioni è
    Bedingungen             | soddisfatta:
    erfüllt ist:            |
      1. Der Schaden        |   1. Il danno
         übersteigt         |      supera
         CHF_1'000'000'000. |      CHF_1'000'000'000.
      2. Keine der          |   2. Nessuna
         folgenden          |      delle
         Bedingungen        |      seguenti
         ist                |      condizioni
         erfüllt:           |      è
                            |      soddisfatta:
        2.1. Die            |     2.1. L’autorimessa
             Garage         |          è
             ist            |          chiusa
             abgeschlossen. |          a
                            |          chiave.
        2.2. Das            |     2.2. L’albergo
             Hotel          |          non è
             ist            |          chiuso
             nicht          |          a
             abgeschlossen. |          chiave.
    """
  expect_drafts(written, "de it --columns 16", expected)
}
