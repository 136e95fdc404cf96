// What a language lacks is reported, and withholds the sections that need it or cite them.
import server/scenarios
import /src/main { adding, expect_drafts, replacing, run_on }
import ./samples { french, german }

test "a form isn't borrowed, even from a language that spells it the same" with scenarios {
  expect_drafts(
    "rule r notifies(driver, police)",
    "it rm",
    "== r ==\n\nNOT DRAFTED: wording is missing in rm.",
    [replacing("rm", "sg = polizia", "")],
    ["rm: noun `police` has no forms (for r)"],
  )
}

test "a gap withholds its rule in every language, and is reported once" with scenarios {
  written =
    "rule a locked(plural boat) rule b locked(boat) rule c locked(key) unless stolen(plural boat)"
  edits = [
    adding("de", "noun boat n\n  sg nom = Boot\n"),
    adding("at", german.replace("language de", "language at")),
    adding("at", "noun boat n\n sg = Boot\n pl = Boote"),
  ]
  expected = """
    == a ==

    NOT DRAFTED: wording is missing in de.

    == b ==

    at  Das Boot ist abgeschlossen.

    de  Das Boot ist abgeschlossen.

    == c ==

    NOT DRAFTED: wording is missing in de.
    """
  expect_drafts(written, "at de", expected, edits, [
    "de: noun `boat` has no form for `nom pl` (for a, c)",
  ])
}

test "a language with no `definition` still words the rules" with scenarios {
  written = """
    rule define
      covers(insurer, damage)
      if stolen(key)
    define excludes
      if locked(vehicle)
    """
  expected = """
    == define ==

    de  Der Versicherer deckt den Schaden, wenn der Schlüssel gestohlen wurde.

    fr  L’assureur couvre le dommage si la clé a été volée.

    == excludes ==

    NOT DRAFTED: wording is missing in fr.
    """
  edits = [replacing("fr", "pattern definition", "# pattern definition")]
  expect_drafts(written, "de fr", expected, edits, [
    "fr: pattern `definition` is missing (for excludes)",
  ])
}

test "a missing pattern for references only stops the sections that need it" with scenarios {
  written = """
    define d if locked(key)
    rule r locked(key)
    rule met locked(key) if @d
    rule not_met locked(key) if not @d
    rule applies locked(key) if @r
    rule not_applies locked(key) if not @r
    """
  title = each("met", "not_met", "applies", "not_applies")
  entry = french.split_text("\npattern ").first_where(entry => entry.starts_with("{title}("))
    else panic("French has it")
  ran = run_on(written, "de fr", [replacing("fr", "\npattern {entry}", "")])
  expect (ran.exit_code, ran.stderr) == (1, "fr: pattern `{title}` is missing (for {title})\n")
  expect ran.stdout.count("NOT DRAFTED") == 1
}

test "a report names each entry that places an amount with no case" with scenarios {
  entries = """
    verb costs(what, amount)
      positive = coûte \{amount}
    phrase worth(head, sum) = \{head} valant \{sum}
    """
  written = """
    rule a costs(vehicle, CHF 5)
    rule b exceeds(damage, CHF 5)
    rule c covers(insurer, worth(vehicle, CHF 5))
    """
  expected = """
    == a ==

    NOT DRAFTED: wording is missing in fr.

    == b ==

    fr  Le dommage dépasse CHF_5.

    == c ==

    NOT DRAFTED: wording is missing in fr.
    """
  no_case = "fr: currency `CHF` depends on `case`, which no noun or pattern has given it"
  reports = [
    "{no_case}, and verb `costs` places `amount` with no `case` (for a)",
    "{no_case}, and phrase `worth` places `sum` with no `case` (for c)",
  ]
  expect_drafts(written, "fr", expected, [adding("fr", entries)], reports)
}

test "a report names the verb that asks for a bare noun" with scenarios {
  report = "fr: word `le` has no form for `bare sg f consonant`, "
    + "and verb `covers_up_to` places `limit` as `bare` (for c)"
  expected = "== c ==\n\nNOT DRAFTED: wording is missing in fr."
  expect_drafts("rule c covers_up_to(insurer, damage, premium)", "de fr", expected, reports: [
    report,
  ])
}

test "no place is blamed for the gender of a language's first, missing noun" with scenarios {
  vocabulary = german.cut_text("# Nouns").1 else panic("German has nouns")
  reports = [
    "de: phrase `insured` is missing (for r)",
    "de: noun `key` is missing (for r)",
    "de: verb `stolen` is missing (for r)",
  ]
  expected = "== r ==\n\nNOT DRAFTED: wording is missing in de."
  expect_drafts(
    "rule r stolen(insured(key))",
    "de",
    expected,
    [replacing("de", vocabulary, "")],
    reports,
  )
}

test "a changed amount, a hidden negation and a joined name each withhold just their rule"
    with scenarios {
  written = """
    rule amount
      exceeds(damage, CHF 5)
    rule negation
      not located_in(vehicle, garage)
    rule name
      covers(insurer, damage)
      if @fine
    rule fine
      locked(vehicle)
    """
  expected = """
    == amount ==

    NOT DRAFTED: wording is missing in de.

    == negation ==

    NOT DRAFTED: wording is missing in de.

    == name ==

    NOT DRAFTED: wording is missing in de.

    == fine ==

    de  Das Fahrzeug ist abgeschlossen.

    fr  Le véhicule est fermé à clé.
    """
  edits = [
    replacing(
      "de",
      `positive main = {übersteigen} {amount acc}`,
      `positive main = {übersteigen} {amount acc}0`,
    ),
    replacing("de", `{sein} nicht {place in}`, `{sein} in {place dat}`),
    replacing(
      "de",
      `applies(name) = die Bestimmung {name}`,
      `applies(name) = die Bestimmung {name}a`,
    ),
  ]
  reports = [
    "de: currency `CHF` would read as another amount in `den übersteigt CHF 50.` (for amount)",
    "de: verb `located_in` has a negative that would read like its positive (for negation)",
    "de: pattern `applies` would have a letter or a digit joined to the name `fine` (for name)",
  ]
  expect_drafts(written, "de fr", expected, edits, reports)
}

test "a section that cites a withheld one is withheld, and isn't in its report" with scenarios {
  written = """
    rule far locked(key) if @fine unless not @near or @gap or @near unless @both
    define near if @gap
    define gap if locked(boat)
    rule both locked(boat) if @gap
    define fine if locked(key)
    """
  expected = """
    == far ==

    NOT DRAFTED: it depends on near, gap, both.

    == near ==

    NOT DRAFTED: it depends on gap.

    == gap ==

    NOT DRAFTED: wording is missing in de.

    == both ==

    NOT DRAFTED: wording is missing in de.

    == fine ==

    de  Die Bedingung fine ist genau dann erfüllt, wenn der Schlüssel abgeschlossen ist.
    """
  expect_drafts(written, "de", expected, reports: ["de: noun `boat` is missing (for gap, both)"])
}

test "an exclusion counts as a reference to a withheld definition" with scenarios {
  written = """
    rule B1
      covers(insurer, damage)
      if (@D2 or @D3 or not @D2)
    define D1
      if notifies(driver, plural police)
      excludes B1
    define D2
      if (@D1 and locked(vehicle))
    define D3
      if stolen(key)
    rule B2
      covers(insurer, plural luggage)
      if @D1
    rule B3
      covers(insurer, damage)
      if @D3
    rule B4
      covers(insurer, damage)
      unless @B1
    """
  expected = """
    == B1 ==

    NOT DRAFTED: it depends on D2, D1.

    == D1 ==

    NOT DRAFTED: wording is missing in fr, rm.

    == D2 ==

    NOT DRAFTED: it depends on D1.

    == D3 ==

    fr  La condition D3 est remplie si et seulement si la clé a été volée.

    rm  La cundiziun D3 è ademplida precis lura, sche la clav è vegnida engulada.

    == B2 ==

    NOT DRAFTED: wording is missing in rm.

    == B3 ==

    fr  L’assureur couvre le dommage si la condition D3 est remplie.

    rm  L’assicurader cuvra il donn, sche la cundiziun D3 è ademplida.

    == B4 ==

    NOT DRAFTED: it depends on B1.
    """
  reports = [
    "fr: noun `police` has no form for `pl` (for D1)",
    "rm: noun `police` has no form for `pl` (for D1)",
    "rm: noun `luggage` has no form for `pl` (for B2)",
  ]
  expect_drafts(written, "fr rm", expected, reports: reports)
}
