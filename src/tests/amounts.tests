// An amount is printed digit for digit, and nothing beside it changes it.
import server/scenarios
import /src/main { expect_drafts, expect_gap, expect_refused_edit, replacing, run_on }
import /src/rule_file
import ./reviewers { drafted }
import ./samples { german }

test "an amount keeps every digit, in each language's style and with its own singular"
    with scenarios {
  written = """
    rule big
      exceeds(damage, CHF 12345678901234567890.050)
    rule half
      unoccupied_over(building, 1.5 day)
    rule one
      reports_within(driver, theft, 1 hour)
      unless unoccupied_over(building, 1'000.0 day) or exceeds(damage, 0.50 percent)
    """
  expected = """
    == big ==

    de  Der Schaden übersteigt CHF_12'345'678'901'234'567'890.050.

    fr  Le dommage dépasse CHF_12'345'678'901'234'567'890.050.

    it  Il danno supera CHF_12'345'678'901'234'567'890.050.

    rm  Il donn surpassa CHF_12'345'678'901'234'567'890.050.

    == half ==

    de  Das Gebäude ist länger als 1,5_Tage unbewohnt.

    fr  Le bâtiment est inhabité pendant plus de 1,5_jour.

    it  Lo stabile è disabitato per più di 1,5_giorni.

    rm  L’edifizi è nunabità durant dapli che 1,5_dis.

    == one ==

    de  Der Lenker meldet den Diebstahl innert 1_Stunde.
        Diese Bestimmung gilt nicht, wenn das Gebäude länger als 1_000,0_Tage unbewohnt ist oder der Schaden 0,50_% übersteigt.

    fr  Le conducteur annonce le vol dans un délai de 1_heure.
        Cette disposition ne s’applique pas si le bâtiment est inhabité pendant plus de 1_000,0_jours ou si le dommage dépasse 0,50_%.

    it  Il conducente notifica il furto entro 1_ora.
        Questa disposizione non si applica se lo stabile è disabitato per più di 1_000,0_giorni o se il danno supera 0,50%.

    rm  Il manischunz annunzia l’enguladitsch entaifer 1_ura.
        Questa disposiziun na vala betg, sche l’edifizi è nunabità durant dapli che 1_000,0_dis u sch’il donn surpassa 0,50_%.
    """
  expect_drafts(written, "de fr it rm", expected)
}

test "an amount keeps the `of` before it" with scenarios {
  expect_drafts(
    "rule r pays(driver, of(premium, CHF 500))",
    "de fr it rm",
    """
      == r ==

      de  Der Lenker bezahlt die Prämie von CHF_500.

      fr  Le conducteur paie la prime de CHF_500.

      it  Il conducente paga il premio di CHF_500.

      rm  Il manischunz paja la premia da CHF_500.
      """,
  )
}

test "a currency's row that adds a digit is refused" with scenarios {
  change = replacing("de", `CHF_{sum}`, `CHF_{sum}0`)
  expect_refused_edit(
    "exceeds(damage, CHF 5)",
    change,
    137,
    "the text beside `\{sum}` would change the amount",
  )
}

test "a typographer's apostrophe or hyphen doesn't get a changed amount through" with scenarios {
  wording = each(`CHF_{sum}‘000`, "CHF_\u{2011}\{sum}", `CHF_(-{sum})`, `CHF_1-{sum}`)
  change = replacing("de", `CHF_{sum}`, wording)
  expect_refused_edit(
    "exceeds(damage, CHF 5)",
    change,
    137,
    "the text beside `\{sum}` would change the amount",
  )
}

test "a rule is withheld if any other row would change its amount" with scenarios {
  exceeds = "exceeds(key, CHF 5)"
  (before, after, rule, unit, excerpt) = each(
    (`{amount acc}`, `{amount acc}0`, exceeds, "currency `CHF`", "sel übersteigt CHF 50."),
    (`{amount acc}`, `{amount acc}~ 0`, exceeds, "currency `CHF`", "sel übersteigt CHF 50."),
    (
      "currency CHF(sum)\n  nom|acc|dat = CHF_\{sum}",
      "word o = 0\ncurrency CHF(sum)\n  nom|acc|dat = CHF_\{sum}\{o}",
      exceeds,
      "currency `CHF`",
      "sel übersteigt CHF 50.",
    ),
    ("full_stop = .", "full_stop = .5", exceeds, "currency `CHF`", "sel übersteigt CHF 5.5"),
    (
      `{amount acc}`,
      `1{amount acc}`,
      "exceeds(key, 5 day)",
      "unit `day`",
      "üssel übersteigt 15 Tage.",
    ),
    (
      `} bis zu {`,
      `} {`,
      "covers_up_to(key, CHF 5, 100 day)",
      "unit `day`",
      "lüssel deckt CHF 5 100 Tagen.",
    ),
  )
  expect_gap(
    rule,
    replacing("de", before, after),
    "{unit} would read as another amount in `{excerpt}`",
  )
}

test "a name's digits can't run into an amount" with scenarios {
  before = `die Bedingung {name} ist genau dann erfüllt, wenn {condition subordinate}`
  edits = [replacing("de", before, `{condition main} {name}`)]
  expect run_on("rule r locked(key) define 100 if exceeds(key, CHF 5)", "de", edits).stderr
    == "de: currency `CHF` would read as another amount in `sel übersteigt CHF 5 100.` (for 100)\n"
}

test "a subject's amount and a predicate's may be neighbors, unless they'd read as one" {
  language = german + `phrase valued(head, sum) = {head} valued {sum dat}`
  rule = "rule r locked(key) unless exceeds(valued(damage, CHF 0), N percent)"
  expect drafted(rule_file.parse(rule.replace("N", "100")), language).missing == [
    "de: unit `percent` would read as another amount in `chaden valued CHF 0 100 % übersteigt.` (for r)",
  ]
  expect drafted(rule_file.parse(rule.replace("N", "10")), language).page
    .contains("valued CHF\u{a0}0 10\u{a0}% übersteigt.")
}
