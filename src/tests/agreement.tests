// Words agree in gender, number, case and sound, and a heading overrides none of them.
import server/scenarios
import /src/main { adding, expect_drafts, expect_gap, expect_refused_edit, replacing }
import /src/rule_file
import ./reviewers { Reviewer, drafted }
import ./samples { shipped_facts }

test "a noun's heading can't override its case, or take the `si` from its clause" with scenarios {
  cased = replacing("de", "noun damage m", "noun damage m nom")
  expect_refused_edit(
    "covers(insurer, damage)",
    cased,
    69,
    "a heading can't set `case`, since line 15 asks for it",
  )
  with_role = replacing("fr", "noun key f", "noun key f main")
  expect_refused_edit(
    "locked(garage) if stolen(key)",
    with_role,
    89,
    "a heading can't set `role`, since line 15 asks for it",
  )
}

test "a heading's `sg` doesn't stand in for a plural" with scenarios {
  edits = [replacing("de", "noun key m", "noun key m sg")]
  expect_drafts(
    "rule r stolen(plural key)",
    "de",
    "== r ==\n\nde  Die Schlüssel wurden gestohlen.",
    edits,
  )
  change = replacing("de", "noun police f", "noun police f sg")
  expect_gap("stolen(plural police)", change, "noun `police` has no form for `pl`")
}

test "a plural has its own gender, whether the rule or the heading makes it plural" with scenarios {
  nouns = """
    noun wall m pl, plural f
      pl = mura
    noun finger m, plural f
      sg = dito
      pl = dita
    """
  written = """
    rule A
      covers(insurer, insured(wall))
    rule B
      covers(insurer, of(theft, plural wall))
      if stolen(wall)
    rule C
      covers(insurer, insured(finger))
      unless covers(policyholder, insured(plural finger))
    """
  expected = """
    == A ==

    it  L’assicuratore copre le mura assicurate.

    == B ==

    it  L’assicuratore copre il furto delle mura se le mura sono state rubate.

    == C ==

    it  L’assicuratore copre il dito assicurato.
        Questa disposizione non si applica se lo stipulante copre le dita assicurate.
    """
  expect_drafts(written, "it", expected, [adding("it", nouns)])
}

test "a word in a unit's row agrees with the amount" with scenarios {
  entries = """
    unit year(count) m = \{count}_\{an @count}
    word an
      sg = an
      pl = ans
    unit week(count) f = \{count}_\{semaine @count} \{entier @count}
    word semaine
      sg = semaine
      pl = semaines
    word entier
      sg m = entier
      sg f = entière
      pl m = entiers
      pl f = entières
    """
  written = """
    rule A
      unoccupied_over(building, 2 year)
    rule B
      unoccupied_over(plural building, 1.5 year)
    rule C
      unoccupied_over(building, 3 week)
    """
  expected = """
    == A ==

    fr  Le bâtiment est inhabité pendant plus de 2_ans.

    == B ==

    fr  Les bâtiments sont inhabités pendant plus de 1,5_an.

    == C ==

    fr  Le bâtiment est inhabité pendant plus de 3_semaines entières.
    """
  expect_drafts(written, "fr", expected, [adding("fr", entries)])
}

test "a place that lets its case bring the preposition takes a noun or an amount" with scenarios {
  (limit, words) = each(("damage", "du dommage"), ("CHF 5", "de CHF_5"))
  expected = "== r ==\n\nfr  L’assureur couvre la clé jusqu’à concurrence {words}."
  edits = [replacing("fr", `de {limit bare}`, `{limit de}`)]
  expect_drafts("rule r covers_up_to(insurer, key, {limit})", "fr", expected, edits)
}

test "an article goes by the next word's listed sound, and one that isn't listed is a gap"
    with scenarios {
  written = """
    rule A
      located_in(driver, hospital)
    rule B
      located_in(vehicle, hangar)
    rule C
      located_in(luggage, hotel)
    """
  expected = """
    == A ==

    NOT DRAFTED: wording is missing in fr.

    == B ==

    fr  Le véhicule est dans le hangar.

    == C ==

    fr  Les bagages sont dans l’hôtel.
    """
  nouns = "noun hospital m\n  sg = hôpital\nnoun hangar m\n  sg = hangar\n"
  report = "fr: word `le` depends on how `hôpital.` begins, which no `before` line says (for A)"
  expect_drafts(written, "fr", expected, [adding("fr", nouns)], [report])
}

test "a noun that's always plural reads the same in every place, with or without `plural`" {
  noun = "noun wall {each("m pl, plural f", "f pl, plural m", "pl, plural f", "m pl", "pl")}"
  language = "{each(Reviewer.all).file}{noun}\n  {each("pl", "sg")} = mura"
  written = "rule r locked(X) {shipped_facts.map(fact => "unless {fact} or not {fact}").join(" ")}"
  printed = ["insured(wall)", "insured(plural wall)"].map(
    thing => drafted(rule_file.parse(written.replace("X", thing)), language)
  )
  expect (printed[0].page, printed[0].missing) == (printed[1].page, printed[1].missing)
}
