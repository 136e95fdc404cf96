// `--only` prints the named sections, and those that they mention.
import server/scenarios { CommandResult, run_command, write_file }
import /src/main { expect_drafts, refusal, run_on, with_tool }
import ./samples { theft }

const four_rules = """
  rule A1
    bears_deductible(policyholder, CHF 200)
  rule A10
    covers(insurer, damage)
    if locked(vehicle)
  rule A2
    covers_up_to(insurer, damage, CHF 40'000)
    if (stolen(vehicle) and (locked(vehicle) or located_in(vehicle, garage)))
    unless not notifies(policyholder, police)
  rule A3
    reduces_by(insurer, benefit, 12.5 percent)
    if not notifies(driver, police)
  """

test "--only prints the section with just that name" with scenarios {
  expected = """
    == A1 ==

    de  Der Versicherungsnehmer trägt einen Selbstbehalt von CHF_200.

    fr  Le preneur d’assurance supporte une franchise de CHF_200.

    it  Lo stipulante assume una franchigia di CHF_200.

    rm  Il prendider d’assicuranza porta ina resalva persunala da CHF_200.
    """
  expect_drafts(four_rules, "de fr it rm --only A1", expected)
}

test "an extract has each named section once, in the file's order" with scenarios {
  expected = """
    == A2 ==

    de  Der Versicherer deckt den Schaden bis zu CHF_40'000, wenn alle folgenden Bedingungen erfüllt sind:
          1. Das Fahrzeug wurde gestohlen.
          2. Das Fahrzeug ist abgeschlossen oder ist in der Garage.
        Diese Bestimmung gilt nicht, wenn der Versicherungsnehmer die Polizei nicht benachrichtigt.

    fr  L’assureur couvre le dommage jusqu’à concurrence de CHF_40'000 si toutes les conditions suivantes sont remplies_:
          1. Le véhicule a été volé.
          2. Le véhicule est fermé à clé ou est dans le garage.
        Cette disposition ne s’applique pas si le preneur d’assurance n’avise pas la police.

    == A3 ==

    de  Der Versicherer kürzt die Leistung um 12,5_%, wenn der Lenker die Polizei nicht benachrichtigt.

    fr  L’assureur réduit de 12,5_% la prestation si le conducteur n’avise pas la police.
    """
  expect_drafts(four_rules, "de fr --only 'A3, A2,A3'", expected)
  with_tool(() => {
    write_file("rules", four_rules)
    expect run_command("--only A3 rules de --only=A2,A3 fr")
      == run_command("rules de fr --only 'A3, A2,A3'")
  })
}

test "--only adds up, takes definitions and works with --columns" with scenarios {
  written = """
    define paid
      if pays(policyholder, premium)
    rule B1
      covers(insurer, damage)
      if @paid
    rule B2
      covers(insurer, luggage)
    """
  expected = """
    == paid ==

    de                                | it
    ----------------------------------+------------------------------------
    Die Bedingung paid ist genau dann | La condizione paid è soddisfatta se
    erfüllt, wenn der                 | e solo se lo stipulante paga il
    Versicherungsnehmer die Prämie    | premio.
    bezahlt.                          |

    == B2 ==

    de                        | it
    --------------------------+----------------------------------
    Der Versicherer deckt das | L’assicuratore copre il bagaglio.
    Reisegepäck.              |
    """
  expect_drafts(written, "de it --only B2 --only paid --columns 36", expected)
}

test "an extract's reports and exit code go by the sections that are printed" with scenarios {
  written = """
    rule C1
      covers(insurer, boat)
    rule C2
      covers(insurer, luggage)
    rule C3
      covers(insurer, damage)
      if locked(boat)
    """
  ready = """
    == C2 ==

    de  Der Versicherer deckt das Reisegepäck.

    rm  L’assicurader cuvra la bagascha.
    """
  waiting = """
    == C2 ==

    fr  L’assureur couvre les bagages.

    == C3 ==

    NOT DRAFTED: wording is missing in fr.
    """
  expect_drafts(written, "de rm --only C2", ready)
  expect_drafts(written, "fr --only C2,C3", waiting, reports: [
    "fr: noun `boat` is missing (for C3)",
  ])
}

test "an extract shows what holds a named section back, and reports only that" with scenarios {
  written = """
    rule other locked(canoe) if stolen(boat)
    rule named locked(key) if @fine
    define fine if locked(key)
    define gap if locked(boat) excludes other, named
    """
  expected = """
    == named ==

    NOT DRAFTED: it depends on gap.

    == gap ==

    NOT DRAFTED: wording is missing in de.
    """
  expect_drafts(written, "de --only named", expected, reports: [
    "de: noun `boat` is missing (for gap)",
  ])
}

test "a rule brings its exclusion and all that it cites, but no section that cites the rule"
    with scenarios {
  written = """
    define paid
      if pays(policyholder, premium)
    define G1
      if causes_intentionally(driver, damage) or not @paid
      excludes B1, B2
    rule B1
      covers_up_to(insurer, luggage, CHF 2'000)
    rule B2
      covers(insurer, damage)
    rule B3
      bears_deductible(policyholder, CHF 100)
      if @B1
    """
  expected = """
    == paid ==

    de  Die Bedingung paid ist genau dann erfüllt, wenn der Versicherungsnehmer die Prämie bezahlt.

    fr  La condition paid est remplie si et seulement si le preneur d’assurance paie la prime.

    == G1 ==

    de  Die Bedingung G1 ist genau dann erfüllt, wenn der Lenker den Schaden absichtlich verursacht oder die Bedingung paid nicht erfüllt ist.

    fr  La condition G1 est remplie si et seulement si le conducteur cause intentionnellement le dommage ou si la condition paid n’est pas remplie.

    == B1 ==

    de  Der Versicherer deckt das Reisegepäck bis zu CHF_2'000.
        Diese Bestimmung gilt nicht, wenn die Bedingung G1 erfüllt ist.

    fr  L’assureur couvre les bagages jusqu’à concurrence de CHF_2'000.
        Cette disposition ne s’applique pas si la condition G1 est remplie.
    """
  expect_drafts(written, "de fr --only B1", expected)
}

test "a section with a gap of its own brings nothing, so a gap in what it cites waits"
    with scenarios {
  written = """
    rule A
      covers(insurer, damage)
      if @fine and @near
    define fine
      if locked(vehicle)
    define near
      if stolen(boat) and @far
    define far
      if stolen(bike)
    """
  expected = """
    == A ==

    NOT DRAFTED: it depends on near.

    == near ==

    NOT DRAFTED: wording is missing in it.
    """
  expect_drafts(written, "it --only A", expected, reports: [
    "it: noun `boat` is missing (for near)",
  ])
}

test "--only finds a name however its accents and the spaces around it were typed" with scenarios {
  written = "rule Gepa\u{308}ck locked(key) rule -x locked(garage)"
  for name in ["Gepäck", "Gepa\u{308}ck", "\tGepäck\u{a0}"] {
    expect run_on(written, "de --only '{name}' --only=-x")
      == CommandResult { stdout: run_on(written, "de").stdout }
  }
}

test "--only refuses an empty name, and one that no section has" with scenarios {
  for names in ["A1,", ",A1", "A1,,A2", "''", "' '", "A1 --only ''"] {
    expect run_on(four_rules, "de --only {names}") == refusal("--only: a name is empty")
  }

  for name in ["a2", "A", "A100", "A2 A3", "@A2"] {
    expect run_on(four_rules, "de --only 'A1,{name}'")
      == refusal("--only: there's no rule or definition named {name}")
  }
}

test "the files are still checked whole for an extract" with scenarios {
  written = """
    rule E1
      covers(insurer, damage)
    rule E2
      covers(insurer, luggage)
      if @G9
    """
  expect run_on(written, "de --only E1")
    == refusal("rules:5:7: there's no rule or definition named G9")
  expect run_on(theft, "de de --only other") == refusal("de: there's already a file for `de`")
}
