// These tests run the real main on a simulated machine.
import server/scenarios { CommandResult, read_file, run_command, write_file }
import ./characters { no_break_space }
import ./tests/samples {
  french, german, italian, policy_drafts, romansh, sample_policy, small_italian, theft,
}

pub fn with_tool(scene: fn()) {
  files: List<(Str, [u8])> = [
    ("theft", theft),
    ("policy", sample_policy),
    ("de", german),
    ("fr", french),
    ("it", italian),
    ("rm", romansh),
    ("small", small_italian),
  ]
  scenarios.run(main, autostart: false, files: files, scene)
}

// A translator's change to the file for one language. With no `before`, it adds to the end,
// or begins a new file.
pub type Edit { code: Text, before: Text?, after: Text }

pub fn replacing(code: Str, before: Str, after: Str) -> Edit { Edit { code, before, after } }
pub fn adding(code: Str, entries: Str) -> Edit { Edit { code, before: none, after: entries } }

fn Edit.apply(self) {
  text = read_file(@code) else ""
  before = @before else return write_file(@code, text + @after)
  expect text.contains(before)
  write_file(@code, text.replace(before, @after))
}

// Saves `written` as the file `rules`, and runs `clauses rules ARGUMENTS` after the edits.
pub fn run_on(written: Str, arguments: Str, edits: [Edit] = []) -> CommandResult {
  var ran = CommandResult {}
  with_tool(() => {
    for change in edits { change.apply() }
    write_file("rules", written)
    ran = run_command("rules {arguments}")
  })

  ran
}

// `expected` has `_` for a no-break space. `reports` are the lines on standard error.
pub fn expect_drafts(
  written: Str,
  arguments: Str,
  expected: Str,
  edits: [Edit] = [],
  reports: [Str] = [],
) {
  expect run_on(written, arguments, edits) == CommandResult {
    exit_code: if reports.is_empty() { 0 } else { 1 },
    stdout: expected.replace("_", no_break_space) + "\n",
    stderr: reports.map(report => "{report}\n").join(""),
  }
}

// The edit leaves `rule r {rule}` with just this gap.
pub fn expect_gap(rule: Str, change: Edit, gap: Str) {
  notice = "== r ==\n\nNOT DRAFTED: wording is missing in {change.code}."
  expect_drafts("rule r {rule}", change.code, notice, [change], ["{change.code}: {gap} (for r)"])
}

// The edited file is refused at this line, so `rule r {rule}` isn't drafted.
pub fn expect_refused_edit(rule: Str, change: Edit, line: Int, message: Str) {
  expect run_on("rule r {rule}", change.code, [change])
    == refusal("{change.code}:{line}: {message}")
}

pub fn refusal(message: Str) -> CommandResult {
  CommandResult { exit_code: 2, stderr: "clauses: {message}\n" }
}

test "a rule is drafted, with a list for its mixed conditions" with scenarios {
  expected = """
    == theft ==

    de  Der Versicherer deckt den Schaden bis zu CHF_40'000, wenn alle folgenden Bedingungen erfüllt sind:
          1. Das versicherte Fahrzeug wurde gestohlen.
          2. Das Fahrzeug ist abgeschlossen oder ist in der Garage.
        Diese Bestimmung gilt nicht, wenn der Versicherungsnehmer den Diebstahl nicht innert 5_Tagen meldet.
    """
  expect_drafts(theft, "de", expected)
}

test "the sample policy is drafted in all four languages" with scenarios {
  expect run_on(sample_policy, "de fr it rm") == CommandResult { stdout: policy_drafts }
}

test "a form isn't borrowed, even from a language that spells it the same" with scenarios {
  expect_drafts(
    "rule r notifies(driver, police)",
    "it rm",
    "== r ==\n\nNOT DRAFTED: wording is missing in rm.",
    [replacing("rm", "sg = polizia", "")],
    ["rm: noun `police` has no forms (for r)"],
  )
}

test "a gap withholds its rule in every language, and is reported once" with scenarios {
  written =
    "rule a locked(plural boat) rule b locked(boat) rule c locked(key) unless stolen(plural boat)"
  edits = [
    adding("de", "noun boat n\n  sg nom = Boot\n"),
    adding("at", german.replace("language de", "language at")),
    adding("at", "noun boat n\n sg = Boot\n pl = Boote"),
  ]
  expected = """
    == a ==

    NOT DRAFTED: wording is missing in de.

    == b ==

    at  Das Boot ist abgeschlossen.

    de  Das Boot ist abgeschlossen.

    == c ==

    NOT DRAFTED: wording is missing in de.
    """
  expect_drafts(written, "at de", expected, edits, [
    "de: noun `boat` has no form for `nom pl` (for a, c)",
  ])
}

test "a byte-order mark, CR LF and decomposed accents make no difference" with scenarios {
  with_tool(() => {
    write_file("windows", concat([
      "\u{feff}",
      german.replace("\n", "\r\n").replace("ü", "u\u{308}"),
    ]))
    expect run_command("theft windows") == run_command("theft de")
  })
}

test "input that can't be used is refused before anything is drafted" with scenarios {
  with_tool(() => {
    write_file("mixed", "rule r p(x)\n  if a(x) or b(x) and c(x)")
    write_file("escape", "\n# \u{1b}[8m")
    expect run_command("mixed de")
      == refusal("mixed:2:22: `and` and `or` are mixed, so add parentheses")
    expect run_command("theft theft")
      == refusal("theft:1: expected a setting, an entry or an indented row")
    expect run_command("theft small de de") == refusal("de: there's already a file for `de`")
    expect run_command("theft escape") == refusal("escape:2: this line has a control character")
    expect run_command("theft en") == refusal("en: no such file or folder")
    expect run_command("theft").exit_code == 2
  })
}

test "--columns prints the languages side by side" with scenarios {
  expected = """
    == r ==

    de             | fr
    ---------------+--------------
    Die Garage ist | Le garage est
    abgeschlossen. | fermé à clé.
    """
  expect_drafts("rule r locked(garage)", "de fr --columns 15", expected)
  expect run_on("rule r locked(garage)", "de fr --columns 0").exit_code == 2
}

test "a pattern's heading can't turn a rule around" with scenarios {
  rule = "covers(insurer, damage) if stolen(key)"
  change = replacing("de", "rule(outcome, condition)", "rule(condition, outcome)")
  expect_refused_edit(
    rule,
    change,
    12,
    "the parameters go in this order: `rule(outcome, condition)`",
  )
}

test "a no-break space isn't taken for a word" with scenarios {
  rule = "covers(insurer, damage) if stolen(key) or locked(garage)"
  expect_refused_edit(
    rule,
    replacing("de", "= oder", "=\u{a0}"),
    18,
    "there's no wording after `=`",
  )
}

test "a comment can't swallow what an editor shows as the next line" with scenarios {
  line_end = each("\r", "\u{c}", "\u{85}", "\u{2028}", "\u{2029}")
  expect run_on("rule r locked(key)  # A comment{line_end}unless stolen(key)", "de")
    == refusal("rules:1: this line has a control character")
}

test "a report names each entry that places an amount with no case" with scenarios {
  entries = """
    verb costs(what, amount)
      positive = coûte \{amount}
    phrase worth(head, sum) = \{head} valant \{sum}
    """
  written = """
    rule a costs(vehicle, CHF 5)
    rule b exceeds(damage, CHF 5)
    rule c covers(insurer, worth(vehicle, CHF 5))
    """
  expected = """
    == a ==

    NOT DRAFTED: wording is missing in fr.

    == b ==

    fr  Le dommage dépasse CHF_5.

    == c ==

    NOT DRAFTED: wording is missing in fr.
    """
  no_case = "fr: currency `CHF` depends on `case`, which no noun or pattern has given it"
  reports = [
    "{no_case}, and verb `costs` places `amount` with no `case` (for a)",
    "{no_case}, and phrase `worth` places `sum` with no `case` (for c)",
  ]
  expect_drafts(written, "fr", expected, [adding("fr", entries)], reports)
}

test "a report names the verb that asks for a bare noun" with scenarios {
  report = "fr: word `le` has no form for `bare sg f consonant`, "
    + "and verb `covers_up_to` places `limit` as `bare` (for c)"
  expected = "== c ==\n\nNOT DRAFTED: wording is missing in fr."
  expect_drafts("rule c covers_up_to(insurer, damage, premium)", "de fr", expected, reports: [
    report,
  ])
}

test "no place is blamed for the gender of a language's first, missing noun" with scenarios {
  vocabulary = german.cut_text("# Nouns").1 else panic("German has nouns")
  reports = [
    "de: phrase `insured` is missing (for r)",
    "de: noun `key` is missing (for r)",
    "de: verb `stolen` is missing (for r)",
  ]
  expected = "== r ==\n\nNOT DRAFTED: wording is missing in de."
  expect_drafts(
    "rule r stolen(insured(key))",
    "de",
    expected,
    [replacing("de", vocabulary, "")],
    reports,
  )
}

test "a definition is drafted where it's written, with a list as for an `if`" with scenarios {
  written = """
    define D1 if locked(vehicle) and (stolen(key) or stolen(vehicle))
    rule B1 locked(key)
    """
  expect_drafts(
    written,
    "de",
    """
      == D1 ==

      de  Die Bedingung D1 ist genau dann erfüllt, wenn alle folgenden Bedingungen erfüllt sind:
            1. Das Fahrzeug ist abgeschlossen.
            2. Der Schlüssel wurde gestohlen oder das Fahrzeug wurde gestohlen.

      == B1 ==

      de  Der Schlüssel ist abgeschlossen.
      """,
  )
}

test "a language with no `definition` still words the rules" with scenarios {
  written = """
    rule define
      covers(insurer, damage)
      if stolen(key)
    define excludes
      if locked(vehicle)
    """
  expected = """
    == define ==

    de  Der Versicherer deckt den Schaden, wenn der Schlüssel gestohlen wurde.

    fr  L’assureur couvre le dommage si la clé a été volée.

    == excludes ==

    NOT DRAFTED: wording is missing in fr.
    """
  edits = [replacing("fr", "pattern definition", "# pattern definition")]
  expect_drafts(written, "de fr", expected, edits, [
    "fr: pattern `definition` is missing (for excludes)",
  ])
}

test "a definition is cited by name, from before it and after it" with scenarios {
  written = """
    rule B1
      covers_up_to(insurer, of(theft, vehicle), CHF 40'000)
      if (@D1 and notifies(policyholder, police))
    define D1
      if (locked(vehicle) and (located_in(vehicle, garage) or not leaves_open(driver, plural window)))
    rule B2
      reduces_by(insurer, benefit, 20 percent)
      if not @D1
    """
  expect_drafts(
    written,
    "de fr it rm",
    """
      == B1 ==

      de  Der Versicherer deckt den Diebstahl des Fahrzeugs bis zu CHF_40'000, wenn die Bedingung D1 erfüllt ist und der Versicherungsnehmer die Polizei benachrichtigt.

      fr  L’assureur couvre le vol du véhicule jusqu’à concurrence de CHF_40'000 si la condition D1 est remplie et si le preneur d’assurance avise la police.

      it  L’assicuratore copre il furto del veicolo fino a CHF_40'000 se la condizione D1 è soddisfatta e se lo stipulante avvisa la polizia.

      rm  L’assicurader cuvra l’enguladitsch dal vehichel fin a CHF_40'000, sche la cundiziun D1 è ademplida e sch’il prendider d’assicuranza infurmescha la polizia.

      == D1 ==

      de  Die Bedingung D1 ist genau dann erfüllt, wenn alle folgenden Bedingungen erfüllt sind:
            1. Das Fahrzeug ist abgeschlossen.
            2. Das Fahrzeug ist in der Garage oder der Lenker lässt die Fenster nicht offen.

      fr  La condition D1 est remplie si et seulement si toutes les conditions suivantes sont remplies_:
            1. Le véhicule est fermé à clé.
            2. Le véhicule est dans le garage ou le conducteur ne laisse pas les fenêtres ouvertes.

      it  La condizione D1 è soddisfatta se e solo se tutte le seguenti condizioni sono soddisfatte:
            1. Il veicolo è chiuso a chiave.
            2. Il veicolo è nell’autorimessa o il conducente non lascia aperte le finestre.

      rm  La cundiziun D1 è ademplida precis lura, sche tut las suandantas cundiziuns èn ademplidas:
            1. Il vehichel è serrà cun la clav.
            2. Il vehichel è en la garascha u il manischunz na lascha betg avertas las fanestras.

      == B2 ==

      de  Der Versicherer kürzt die Leistung um 20_%, wenn die Bedingung D1 nicht erfüllt ist.

      fr  L’assureur réduit de 20_% la prestation si la condition D1 n’est pas remplie.

      it  L’assicuratore riduce la prestazione in misura pari a 20% se la condizione D1 non è soddisfatta.

      rm  L’assicurader reducescha la prestaziun per 20_%, sche la cundiziun D1 n’è betg ademplida.
      """,
  )
}

test "one rule can give way to another" with scenarios {
  written = """
    rule 4.1
      covers_up_to(insurer, luggage, CHF 2'000)
      if located_in(luggage, hotel)
    rule 4.2
      covers_up_to(insurer, luggage, CHF 500)
      if not @4.1
    rule 4.3
      bears_deductible(policyholder, CHF 100)
      if (@4.1 or @4.2)
    """
  expect_drafts(
    written,
    "de fr it rm",
    """
      == 4.1 ==

      de  Der Versicherer deckt das Reisegepäck bis zu CHF_2'000, wenn das Reisegepäck im Hotel ist.

      fr  L’assureur couvre les bagages jusqu’à concurrence de CHF_2'000 si les bagages sont dans l’hôtel.

      it  L’assicuratore copre il bagaglio fino a CHF_2'000 se il bagaglio è nell’albergo.

      rm  L’assicurader cuvra la bagascha fin a CHF_2'000, sche la bagascha è en l’hotel.

      == 4.2 ==

      de  Der Versicherer deckt das Reisegepäck bis zu CHF_500, wenn die Bestimmung 4.1 nicht greift.

      fr  L’assureur couvre les bagages jusqu’à concurrence de CHF_500 si la disposition 4.1 ne produit pas son effet.

      it  L’assicuratore copre il bagaglio fino a CHF_500 se la disposizione 4.1 non produce effetto.

      rm  L’assicurader cuvra la bagascha fin a CHF_500, sche la disposiziun 4.1 n’ha betg effect.

      == 4.3 ==

      de  Der Versicherungsnehmer trägt einen Selbstbehalt von CHF_100, wenn die Bestimmung 4.1 greift oder die Bestimmung 4.2 greift.

      fr  Le preneur d’assurance supporte une franchise de CHF_100 si la disposition 4.1 produit son effet ou si la disposition 4.2 produit son effet.

      it  Lo stipulante assume una franchigia di CHF_100 se la disposizione 4.1 produce effetto o se la disposizione 4.2 produce effetto.

      rm  Il prendider d’assicuranza porta ina resalva persunala da CHF_100, sche la disposiziun 4.1 ha effect u sche la disposiziun 4.2 ha effect.
      """,
  )
}

test "a section that cites a withheld one is withheld, and isn't in its report" with scenarios {
  written = """
    rule far locked(key) if @fine unless not @near or @gap or @near unless @both
    define near if @gap
    define gap if locked(boat)
    rule both locked(boat) if @gap
    define fine if locked(key)
    """
  expected = """
    == far ==

    NOT DRAFTED: it depends on near, gap, both.

    == near ==

    NOT DRAFTED: it depends on gap.

    == gap ==

    NOT DRAFTED: wording is missing in de.

    == both ==

    NOT DRAFTED: wording is missing in de.

    == fine ==

    de  Die Bedingung fine ist genau dann erfüllt, wenn der Schlüssel abgeschlossen ist.
    """
  expect_drafts(written, "de", expected, reports: ["de: noun `boat` is missing (for gap, both)"])
}

test "a missing pattern for references only stops the sections that need it" with scenarios {
  written = """
    define d if locked(key)
    rule r locked(key)
    rule met locked(key) if @d
    rule not_met locked(key) if not @d
    rule applies locked(key) if @r
    rule not_applies locked(key) if not @r
    """
  title = each("met", "not_met", "applies", "not_applies")
  entry = french.split_text("\npattern ").first_where(entry => entry.starts_with("{title}("))
    else panic("French has it")
  ran = run_on(written, "de fr", [replacing("fr", "\npattern {entry}", "")])
  expect (ran.exit_code, ran.stderr) == (1, "fr: pattern `{title}` is missing (for {title})\n")
  expect ran.stdout.count("NOT DRAFTED") == 1
}

test "exclusions follow a rule's own exceptions, in the definitions' order" with scenarios {
  written = """
    define G2
      if (causes_intentionally(driver, damage) or not @paid)
      excludes B2, B1
    rule B1
      covers(insurer, damage)
      if stolen(vehicle)
      unless not locked(vehicle)
    rule B2
      covers(insurer, luggage)
    rule B3
      bears_deductible(policyholder, CHF 200)
    define G1
      if not reports_within(policyholder, damage, 5 day)
      excludes B1
    define paid
      if pays(policyholder, premium)
    """
  expect_drafts(
    written,
    "de fr",
    """
      == G2 ==

      de  Die Bedingung G2 ist genau dann erfüllt, wenn der Lenker den Schaden absichtlich verursacht oder die Bedingung paid nicht erfüllt ist.

      fr  La condition G2 est remplie si et seulement si le conducteur cause intentionnellement le dommage ou si la condition paid n’est pas remplie.

      == B1 ==

      de  Der Versicherer deckt den Schaden, wenn das Fahrzeug gestohlen wurde.
          Diese Bestimmung gilt nicht, wenn das Fahrzeug nicht abgeschlossen ist.
          Diese Bestimmung gilt nicht, wenn die Bedingung G2 erfüllt ist.
          Diese Bestimmung gilt nicht, wenn die Bedingung G1 erfüllt ist.

      fr  L’assureur couvre le dommage si le véhicule a été volé.
          Cette disposition ne s’applique pas si le véhicule n’est pas fermé à clé.
          Cette disposition ne s’applique pas si la condition G2 est remplie.
          Cette disposition ne s’applique pas si la condition G1 est remplie.

      == B2 ==

      de  Der Versicherer deckt das Reisegepäck.
          Diese Bestimmung gilt nicht, wenn die Bedingung G2 erfüllt ist.

      fr  L’assureur couvre les bagages.
          Cette disposition ne s’applique pas si la condition G2 est remplie.

      == B3 ==

      de  Der Versicherungsnehmer trägt einen Selbstbehalt von CHF_200.

      fr  Le preneur d’assurance supporte une franchise de CHF_200.

      == G1 ==

      de  Die Bedingung G1 ist genau dann erfüllt, wenn der Versicherungsnehmer den Schaden nicht innert 5_Tagen meldet.

      fr  La condition G1 est remplie si et seulement si le preneur d’assurance n’annonce pas le dommage dans un délai de 5_jours.

      == paid ==

      de  Die Bedingung paid ist genau dann erfüllt, wenn der Versicherungsnehmer die Prämie bezahlt.

      fr  La condition paid est remplie si et seulement si le preneur d’assurance paie la prime.
      """,
  )
}

test "an exclusion counts as a reference to a withheld definition" with scenarios {
  written = """
    rule B1
      covers(insurer, damage)
      if (@D2 or @D3 or not @D2)
    define D1
      if notifies(driver, plural police)
      excludes B1
    define D2
      if (@D1 and locked(vehicle))
    define D3
      if stolen(key)
    rule B2
      covers(insurer, plural luggage)
      if @D1
    rule B3
      covers(insurer, damage)
      if @D3
    rule B4
      covers(insurer, damage)
      unless @B1
    """
  expected = """
    == B1 ==

    NOT DRAFTED: it depends on D2, D1.

    == D1 ==

    NOT DRAFTED: wording is missing in fr, rm.

    == D2 ==

    NOT DRAFTED: it depends on D1.

    == D3 ==

    fr  La condition D3 est remplie si et seulement si la clé a été volée.

    rm  La cundiziun D3 è ademplida precis lura, sche la clav è vegnida engulada.

    == B2 ==

    NOT DRAFTED: wording is missing in rm.

    == B3 ==

    fr  L’assureur couvre le dommage si la condition D3 est remplie.

    rm  L’assicurader cuvra il donn, sche la cundiziun D3 è ademplida.

    == B4 ==

    NOT DRAFTED: it depends on B1.
    """
  reports = [
    "fr: noun `police` has no form for `pl` (for D1)",
    "rm: noun `police` has no form for `pl` (for D1)",
    "rm: noun `luggage` has no form for `pl` (for B2)",
  ]
  expect_drafts(written, "fr rm", expected, reports: reports)
}

test "an exclusion that closes a circle, or names no rule, is refused" with scenarios {
  circle = """
    rule main-cover
      covers(insurer, damage)
      if stolen(vehicle)
    rule extra-cover
      covers(insurer, luggage)
      if @main-cover
    define no-double
      if @extra-cover
      excludes main-cover
    """
  unknown = """
    define G1
      if causes_intentionally(driver, damage)
      excludes B1, B7
    rule B1
      covers(insurer, damage)
    """
  expect run_on(circle, "de") == refusal(
    "rules:9:12: main-cover cites itself: main-cover -> no-double -> extra-cover -> main-cover"
  )
  expect run_on(unknown, "de") == refusal("rules:3:16: there's no rule named B7")
}

test "a section is withheld if a row would turn a name into another" with scenarios {
  written = "rule r locked(key) if @D1 rule D1 locked(key)"
  for joined in [`{name}0`, `A{name}`, `{name}~ a`, "\{name}\u{200b}²", "é\u{ad}\{name}"] {
    ran = run_on(written, "de", [replacing("de", `{name} greift`, "{joined} greift")])
    expect ran.exit_code == 1
    expect ran.stderr
      == "de: pattern `applies` would have a letter or a digit joined to the name `D1` (for r)\n"
  }

  for apart in [`«{name}»`, `Nr._{name}`, `lʼ~ {name}`, `{name}-Klausel`] {
    expect run_on(written, "de", [replacing("de", `{name} greift`, "{apart} greift")]).exit_code
      == 0
  }
}

const four_rules = """
  rule A1
    bears_deductible(policyholder, CHF 200)
  rule A10
    covers(insurer, damage)
    if locked(vehicle)
  rule A2
    covers_up_to(insurer, damage, CHF 40'000)
    if (stolen(vehicle) and (locked(vehicle) or located_in(vehicle, garage)))
    unless not notifies(policyholder, police)
  rule A3
    reduces_by(insurer, benefit, 12.5 percent)
    if not notifies(driver, police)
  """

test "--only prints the section with just that name" with scenarios {
  expected = """
    == A1 ==

    de  Der Versicherungsnehmer trägt einen Selbstbehalt von CHF_200.

    fr  Le preneur d’assurance supporte une franchise de CHF_200.

    it  Lo stipulante assume una franchigia di CHF_200.

    rm  Il prendider d’assicuranza porta ina resalva persunala da CHF_200.
    """
  expect_drafts(four_rules, "de fr it rm --only A1", expected)
}

test "an extract has each named section once, in the file's order" with scenarios {
  expected = """
    == A2 ==

    de  Der Versicherer deckt den Schaden bis zu CHF_40'000, wenn alle folgenden Bedingungen erfüllt sind:
          1. Das Fahrzeug wurde gestohlen.
          2. Das Fahrzeug ist abgeschlossen oder ist in der Garage.
        Diese Bestimmung gilt nicht, wenn der Versicherungsnehmer die Polizei nicht benachrichtigt.

    fr  L’assureur couvre le dommage jusqu’à concurrence de CHF_40'000 si toutes les conditions suivantes sont remplies_:
          1. Le véhicule a été volé.
          2. Le véhicule est fermé à clé ou est dans le garage.
        Cette disposition ne s’applique pas si le preneur d’assurance n’avise pas la police.

    == A3 ==

    de  Der Versicherer kürzt die Leistung um 12,5_%, wenn der Lenker die Polizei nicht benachrichtigt.

    fr  L’assureur réduit de 12,5_% la prestation si le conducteur n’avise pas la police.
    """
  expect_drafts(four_rules, "de fr --only 'A3, A2,A3'", expected)
  with_tool(() => {
    write_file("rules", four_rules)
    expect run_command("--only A3 rules de --only=A2,A3 fr")
      == run_command("rules de fr --only 'A3, A2,A3'")
  })
}

test "--only adds up, takes definitions and works with --columns" with scenarios {
  written = """
    define paid
      if pays(policyholder, premium)
    rule B1
      covers(insurer, damage)
      if @paid
    rule B2
      covers(insurer, luggage)
    """
  expected = """
    == paid ==

    de                                | it
    ----------------------------------+------------------------------------
    Die Bedingung paid ist genau dann | La condizione paid è soddisfatta se
    erfüllt, wenn der                 | e solo se lo stipulante paga il
    Versicherungsnehmer die Prämie    | premio.
    bezahlt.                          |

    == B2 ==

    de                        | it
    --------------------------+----------------------------------
    Der Versicherer deckt das | L’assicuratore copre il bagaglio.
    Reisegepäck.              |
    """
  expect_drafts(written, "de it --only B2 --only paid --columns 36", expected)
}

test "an extract's reports and exit code go by the sections that are printed" with scenarios {
  written = """
    rule C1
      covers(insurer, boat)
    rule C2
      covers(insurer, luggage)
    rule C3
      covers(insurer, damage)
      if locked(boat)
    """
  ready = """
    == C2 ==

    de  Der Versicherer deckt das Reisegepäck.

    rm  L’assicurader cuvra la bagascha.
    """
  waiting = """
    == C2 ==

    fr  L’assureur couvre les bagages.

    == C3 ==

    NOT DRAFTED: wording is missing in fr.
    """
  expect_drafts(written, "de rm --only C2", ready)
  expect_drafts(written, "fr --only C2,C3", waiting, reports: [
    "fr: noun `boat` is missing (for C3)",
  ])
}

test "--only refuses an empty name, and one that no section has" with scenarios {
  for names in ["A1,", ",A1", "A1,,A2", "''", "' '", "A1 --only ''"] {
    expect run_on(four_rules, "de --only {names}") == refusal("--only: a name is empty")
  }

  for name in ["a2", "A", "A100", "A2 A3", "@A2"] {
    expect run_on(four_rules, "de --only 'A1,{name}'")
      == refusal("--only: there's no rule or definition named {name}")
  }
}

test "the files are still checked whole for an extract" with scenarios {
  written = """
    rule E1
      covers(insurer, damage)
    rule E2
      covers(insurer, luggage)
      if @G9
    """
  expect run_on(written, "de --only E1")
    == refusal("rules:5:7: there's no rule or definition named G9")
  expect run_on(theft, "de de --only other") == refusal("de: there's already a file for `de`")
}

test "--only finds a name however its accents and the spaces around it were typed" with scenarios {
  written = "rule Gepa\u{308}ck locked(key) rule -x locked(garage)"
  for name in ["Gepäck", "Gepa\u{308}ck", "\tGepäck\u{a0}"] {
    expect run_on(written, "de --only '{name}' --only=-x")
      == CommandResult { stdout: run_on(written, "de").stdout }
  }
}

test "an extract shows what holds a named section back, and reports only that" with scenarios {
  written = """
    rule other locked(canoe) if stolen(boat)
    rule named locked(key) if @fine
    define fine if locked(key)
    define gap if locked(boat) excludes other, named
    """
  expected = """
    == named ==

    NOT DRAFTED: it depends on gap.

    == gap ==

    NOT DRAFTED: wording is missing in de.
    """
  expect_drafts(written, "de --only named", expected, reports: [
    "de: noun `boat` is missing (for gap)",
  ])
}
