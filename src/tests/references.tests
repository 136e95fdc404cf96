// Definitions, references to sections, and exclusions.
import server/scenarios
import /src/main { expect_drafts, refusal, replacing, run_on }

test "a definition is drafted where it's written, with a list as for an `if`" with scenarios {
  written = """
    define D1 if locked(vehicle) and (stolen(key) or stolen(vehicle))
    rule B1 locked(key)
    """
  expect_drafts(
    written,
    "de",
    """
      == D1 ==

      de  Die Bedingung D1 ist genau dann erfüllt, wenn alle folgenden Bedingungen erfüllt sind:
            1. Das Fahrzeug ist abgeschlossen.
            2. Der Schlüssel wurde gestohlen oder das Fahrzeug wurde gestohlen.

      == B1 ==

      de  Der Schlüssel ist abgeschlossen.
      """,
  )
}

test "a definition is cited by name, from before it and after it" with scenarios {
  written = """
    rule B1
      covers_up_to(insurer, of(theft, vehicle), CHF 40'000)
      if (@D1 and notifies(policyholder, police))
    define D1
      if (locked(vehicle) and (located_in(vehicle, garage) or not leaves_open(driver, plural window)))
    rule B2
      reduces_by(insurer, benefit, 20 percent)
      if not @D1
    """
  expect_drafts(
    written,
    "de fr it rm",
    """
      == B1 ==

      de  Der Versicherer deckt den Diebstahl des Fahrzeugs bis zu CHF_40'000, wenn die Bedingung D1 erfüllt ist und der Versicherungsnehmer die Polizei benachrichtigt.

      fr  L’assureur couvre le vol du véhicule jusqu’à concurrence de CHF_40'000 si la condition D1 est remplie et si le preneur d’assurance avise la police.

      it  L’assicuratore copre il furto del veicolo fino a CHF_40'000 se la condizione D1 è soddisfatta e se lo stipulante avvisa la polizia.

      rm  L’assicurader cuvra l’enguladitsch dal vehichel fin a CHF_40'000, sche la cundiziun D1 è ademplida e sch’il prendider d’assicuranza infurmescha la polizia.

      == D1 ==

      de  Die Bedingung D1 ist genau dann erfüllt, wenn alle folgenden Bedingungen erfüllt sind:
            1. Das Fahrzeug ist abgeschlossen.
            2. Das Fahrzeug ist in der Garage oder der Lenker lässt die Fenster nicht offen.

      fr  La condition D1 est remplie si et seulement si toutes les conditions suivantes sont remplies_:
            1. Le véhicule est fermé à clé.
            2. Le véhicule est dans le garage ou le conducteur ne laisse pas les fenêtres ouvertes.

      it  La condizione D1 è soddisfatta se e solo se tutte le seguenti condizioni sono soddisfatte:
            1. Il veicolo è chiuso a chiave.
            2. Il veicolo è nell’autorimessa o il conducente non lascia aperte le finestre.

      rm  La cundiziun D1 è ademplida precis lura, sche tut las suandantas cundiziuns èn ademplidas:
            1. Il vehichel è serrà cun la clav.
            2. Il vehichel è en la garascha u il manischunz na lascha betg avertas las fanestras.

      == B2 ==

      de  Der Versicherer kürzt die Leistung um 20_%, wenn die Bedingung D1 nicht erfüllt ist.

      fr  L’assureur réduit de 20_% la prestation si la condition D1 n’est pas remplie.

      it  L’assicuratore riduce la prestazione in misura pari a 20% se la condizione D1 non è soddisfatta.

      rm  L’assicurader reducescha la prestaziun per 20_%, sche la cundiziun D1 n’è betg ademplida.
      """,
  )
}

test "one rule can give way to another" with scenarios {
  written = """
    rule 4.1
      covers_up_to(insurer, luggage, CHF 2'000)
      if located_in(luggage, hotel)
    rule 4.2
      covers_up_to(insurer, luggage, CHF 500)
      if not @4.1
    rule 4.3
      bears_deductible(policyholder, CHF 100)
      if (@4.1 or @4.2)
    """
  expect_drafts(
    written,
    "de fr it rm",
    """
      == 4.1 ==

      de  Der Versicherer deckt das Reisegepäck bis zu CHF_2'000, wenn das Reisegepäck im Hotel ist.

      fr  L’assureur couvre les bagages jusqu’à concurrence de CHF_2'000 si les bagages sont dans l’hôtel.

      it  L’assicuratore copre il bagaglio fino a CHF_2'000 se il bagaglio è nell’albergo.

      rm  L’assicurader cuvra la bagascha fin a CHF_2'000, sche la bagascha è en l’hotel.

      == 4.2 ==

      de  Der Versicherer deckt das Reisegepäck bis zu CHF_500, wenn die Bestimmung 4.1 nicht greift.

      fr  L’assureur couvre les bagages jusqu’à concurrence de CHF_500 si la disposition 4.1 ne produit pas son effet.

      it  L’assicuratore copre il bagaglio fino a CHF_500 se la disposizione 4.1 non produce effetto.

      rm  L’assicurader cuvra la bagascha fin a CHF_500, sche la disposiziun 4.1 n’ha betg effect.

      == 4.3 ==

      de  Der Versicherungsnehmer trägt einen Selbstbehalt von CHF_100, wenn die Bestimmung 4.1 greift oder die Bestimmung 4.2 greift.

      fr  Le preneur d’assurance supporte une franchise de CHF_100 si la disposition 4.1 produit son effet ou si la disposition 4.2 produit son effet.

      it  Lo stipulante assume una franchigia di CHF_100 se la disposizione 4.1 produce effetto o se la disposizione 4.2 produce effetto.

      rm  Il prendider d’assicuranza porta ina resalva persunala da CHF_100, sche la disposiziun 4.1 ha effect u sche la disposiziun 4.2 ha effect.
      """,
  )
}

test "exclusions follow a rule's own exceptions, in the definitions' order" with scenarios {
  written = """
    define G2
      if (causes_intentionally(driver, damage) or not @paid)
      excludes B2, B1
    rule B1
      covers(insurer, damage)
      if stolen(vehicle)
      unless not locked(vehicle)
    rule B2
      covers(insurer, luggage)
    rule B3
      bears_deductible(policyholder, CHF 200)
    define G1
      if not reports_within(policyholder, damage, 5 day)
      excludes B1
    define paid
      if pays(policyholder, premium)
    """
  expect_drafts(
    written,
    "de fr",
    """
      == G2 ==

      de  Die Bedingung G2 ist genau dann erfüllt, wenn der Lenker den Schaden absichtlich verursacht oder die Bedingung paid nicht erfüllt ist.

      fr  La condition G2 est remplie si et seulement si le conducteur cause intentionnellement le dommage ou si la condition paid n’est pas remplie.

      == B1 ==

      de  Der Versicherer deckt den Schaden, wenn das Fahrzeug gestohlen wurde.
          Diese Bestimmung gilt nicht, wenn das Fahrzeug nicht abgeschlossen ist.
          Diese Bestimmung gilt nicht, wenn die Bedingung G2 erfüllt ist.
          Diese Bestimmung gilt nicht, wenn die Bedingung G1 erfüllt ist.

      fr  L’assureur couvre le dommage si le véhicule a été volé.
          Cette disposition ne s’applique pas si le véhicule n’est pas fermé à clé.
          Cette disposition ne s’applique pas si la condition G2 est remplie.
          Cette disposition ne s’applique pas si la condition G1 est remplie.

      == B2 ==

      de  Der Versicherer deckt das Reisegepäck.
          Diese Bestimmung gilt nicht, wenn die Bedingung G2 erfüllt ist.

      fr  L’assureur couvre les bagages.
          Cette disposition ne s’applique pas si la condition G2 est remplie.

      == B3 ==

      de  Der Versicherungsnehmer trägt einen Selbstbehalt von CHF_200.

      fr  Le preneur d’assurance supporte une franchise de CHF_200.

      == G1 ==

      de  Die Bedingung G1 ist genau dann erfüllt, wenn der Versicherungsnehmer den Schaden nicht innert 5_Tagen meldet.

      fr  La condition G1 est remplie si et seulement si le preneur d’assurance n’annonce pas le dommage dans un délai de 5_jours.

      == paid ==

      de  Die Bedingung paid ist genau dann erfüllt, wenn der Versicherungsnehmer die Prämie bezahlt.

      fr  La condition paid est remplie si et seulement si le preneur d’assurance paie la prime.
      """,
  )
}

test "an exclusion that closes a circle, or names no rule, is refused" with scenarios {
  circle = """
    rule main-cover
      covers(insurer, damage)
      if stolen(vehicle)
    rule extra-cover
      covers(insurer, luggage)
      if @main-cover
    define no-double
      if @extra-cover
      excludes main-cover
    """
  unknown = """
    define G1
      if causes_intentionally(driver, damage)
      excludes B1, B7
    rule B1
      covers(insurer, damage)
    """
  expect run_on(circle, "de") == refusal(
    "rules:9:12: main-cover cites itself: main-cover -> no-double -> extra-cover -> main-cover"
  )
  expect run_on(unknown, "de") == refusal("rules:3:16: there's no rule named B7")
}

test "a section is withheld if a row would turn a name into another" with scenarios {
  written = "rule r locked(key) if @D1 rule D1 locked(key)"
  for joined in [`{name}0`, `A{name}`, `{name}~ a`, "\{name}\u{200b}²", "é\u{ad}\{name}"] {
    ran = run_on(written, "de", [replacing("de", `{name} greift`, "{joined} greift")])
    expect ran.exit_code == 1
    expect ran.stderr
      == "de: pattern `applies` would have a letter or a digit joined to the name `D1` (for r)\n"
  }

  for apart in [`«{name}»`, `Nr._{name}`, `lʼ~ {name}`, `{name}-Klausel`] {
    expect run_on(written, "de", [replacing("de", `{name} greift`, "{apart} greift")]).exit_code
      == 0
  }
}
