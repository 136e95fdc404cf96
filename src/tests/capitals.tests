// A sentence begins with a capital, which never changes a section's name.
import server/scenarios { CommandResult }
import /src/characters { no_break_space }
import /src/main { expect_drafts, replacing, run_on }

test "a sentence that opens with punctuation still gets its capital" with scenarios {
  exception = `cette disposition ne s’applique pas {condition conditional}`
  edits = [
    replacing("fr", exception, "({exception})"),
    replacing("fr", `item(condition) = `, `item(condition) = – `),
    replacing("fr", `main = la condition {name} est remplie`, `main = «_{name}_» est remplie`),
  ]
  written = """
    rule A
      covers(insurer, damage)
      if not (@paid or locked(garage))
      unless stolen(key)
    define paid
      if pays(policyholder, premium)
    """
  expected = """
    == A ==

    fr  L’assureur couvre le dommage si aucune des conditions suivantes n’est remplie_:
          1. – «_paid_» est remplie.
          2. – Le garage est fermé à clé.
        (Cette disposition ne s’applique pas si la clé a été volée).

    == paid ==

    fr  La condition paid est remplie si et seulement si le preneur d’assurance paie la prime.
    """
  expect_drafts(written, "fr", expected, edits)
}

test "a name keeps its underscores and small letters, even at a sentence's start" with scenarios {
  name = each("safe_parking", "_a__b_", "éß", "4.1-a")
  edits = [replacing("de", `die Bedingung {name} ist genau`, `{name}_ist genau`)]
  rest = "ist genau dann erfüllt, wenn der Schlüssel abgeschlossen ist."
  expect run_on("define {name} if locked(key)", "de", edits)
    == CommandResult { stdout: "== {name} ==\n\nde  {name}{no_break_space}{rest}\n" }
}
