// Which facts share a clause or a list's item, as the drafts show it. outlines.tests tries every
// order of them.
import server/scenarios { CommandResult }
import /src/main { adding, expect_drafts, replacing, run_on }

test "a connective takes its form from the verb that's joined after it" with scenarios {
  expect_drafts(
    "rule r locked(key) if pays(driver, premium) and notifies(driver, police)",
    "rm",
    """
      == r ==

      rm  La clav è serrada cun la clav, sch’il manischunz paja la premia ed infurmescha la polizia.
      """,
  )
}

test "an amount doesn't spread to the condition before it, or the one after it" with scenarios {
  written = """
    rule notice
      covers(insurer, damage)
      if (notifies(policyholder, police) and reports_within(policyholder, theft, 5 day) and pays(policyholder, premium))
    rule parked
      covers(insurer, damage)
      unless locked(vehicle) or unoccupied_over(vehicle, 30 day) or located_in(vehicle, garage)
    """
  expected = """
    == notice ==

    de  Der Versicherer deckt den Schaden, wenn der Versicherungsnehmer die Polizei benachrichtigt und der Versicherungsnehmer den Diebstahl innert 5_Tagen meldet und der Versicherungsnehmer die Prämie bezahlt.

    fr  L’assureur couvre le dommage si le preneur d’assurance avise la police et si le preneur d’assurance annonce le vol dans un délai de 5_jours et si le preneur d’assurance paie la prime.

    it  L’assicuratore copre il danno se lo stipulante avvisa la polizia e se lo stipulante notifica il furto entro 5_giorni e se lo stipulante paga il premio.

    rm  L’assicurader cuvra il donn, sch’il prendider d’assicuranza infurmescha la polizia e sch’il prendider d’assicuranza annunzia l’enguladitsch entaifer 5_dis e sch’il prendider d’assicuranza paja la premia.

    == parked ==

    de  Der Versicherer deckt den Schaden.
        Diese Bestimmung gilt nicht, wenn das Fahrzeug abgeschlossen ist oder das Fahrzeug länger als 30_Tage unbewohnt ist oder das Fahrzeug in der Garage ist.

    fr  L’assureur couvre le dommage.
        Cette disposition ne s’applique pas si le véhicule est fermé à clé ou si le véhicule est inhabité pendant plus de 30_jours ou si le véhicule est dans le garage.

    it  L’assicuratore copre il danno.
        Questa disposizione non si applica se il veicolo è chiuso a chiave o se il veicolo è disabitato per più di 30_giorni o se il veicolo è nell’autorimessa.

    rm  L’assicurader cuvra il donn.
        Questa disposiziun na vala betg, sch’il vehichel è serrà cun la clav u sch’il vehichel è nunabità durant dapli che 30_dis u sch’il vehichel è en la garascha.
    """
  expect_drafts(written, "de fr it rm", expected)
}

test "a fact with an amount is an item of its own, and later facts still join" with scenarios {
  written = """
    rule NOT-late
      covers(insurer, damage)
      if notifies(driver, insurer) and reports_within(driver, theft, 5 day)
        and notifies(driver, police) and pays(driver, premium)
        and (unoccupied_over(vehicle, 30 day) or locked(vehicle) or located_in(vehicle, garage))
    """
  expected = """
    == NOT-late ==

    de  Der Versicherer deckt den Schaden, wenn alle folgenden Bedingungen erfüllt sind:
          1. Der Lenker benachrichtigt den Versicherer.
          2. Der Lenker meldet den Diebstahl innert 5_Tagen.
          3. Der Lenker benachrichtigt die Polizei und bezahlt die Prämie.
          4. Das Fahrzeug ist länger als 30_Tage unbewohnt oder das Fahrzeug ist abgeschlossen oder ist in der Garage.

    fr  L’assureur couvre le dommage si toutes les conditions suivantes sont remplies_:
          1. Le conducteur avise l’assureur.
          2. Le conducteur annonce le vol dans un délai de 5_jours.
          3. Le conducteur avise la police et paie la prime.
          4. Le véhicule est inhabité pendant plus de 30_jours ou le véhicule est fermé à clé ou est dans le garage.

    it  L’assicuratore copre il danno se tutte le seguenti condizioni sono soddisfatte:
          1. Il conducente avvisa l’assicuratore.
          2. Il conducente notifica il furto entro 5_giorni.
          3. Il conducente avvisa la polizia e paga il premio.
          4. Il veicolo è disabitato per più di 30_giorni o il veicolo è chiuso a chiave o è nell’autorimessa.
    """
  expect_drafts(written, "de fr it", expected)
}

test "an amount inside an object stops combining, and one inside the subject doesn't"
    with scenarios {
  written = """
    rule OR
      covers(insurer, damage)
      if pays(driver, of(premium, CHF 500)) and notifies(driver, police)
      unless locked(of(vehicle, CHF 40'000)) and located_in(of(vehicle, CHF 40'000), garage)
    """
  expected = """
    == OR ==

    de  Der Versicherer deckt den Schaden, wenn der Lenker die Prämie von CHF_500 bezahlt und der Lenker die Polizei benachrichtigt.
        Diese Bestimmung gilt nicht, wenn das Fahrzeug von CHF_40'000 abgeschlossen ist und in der Garage ist.

    fr  L’assureur couvre le dommage si le conducteur paie la prime de CHF_500 et si le conducteur avise la police.
        Cette disposition ne s’applique pas si le véhicule de CHF_40'000 est fermé à clé et est dans le garage.
    """
  expect_drafts(written, "de fr", expected)
}

test "`luggage` and `plural luggage` don't share a subject, even where they read the same"
    with scenarios {
  written = """
    rule A
      covers(insurer, damage)
      if stolen(luggage) and locked(plural luggage)
      unless stolen(luggage) and locked(luggage)
    """
  expected = """
    == A ==

    fr  L’assureur couvre le dommage si les bagages ont été volés et si les bagages sont fermés à clé.
        (2) cette disposition ne s’applique pas si les bagages ont été volés et sont fermés à clé.
    """

  // The digit also keeps this exception from getting a capital.
  edits = [replacing("fr", "exception(condition) = ", "exception(condition) = (2) ")]
  expect_drafts(written, "fr", expected, edits)
}

test "a negation doesn't spread to the condition before it" with scenarios {
  german_verbs = """
    verb smokes(who)
      sg positive = raucht
    verb drinks(who)
      sg positive = trinkt
      sg negative main = trinkt nicht
    """
  french_verbs = """
    verb smokes(who)
      sg positive = fume
    verb drinks(who)
      sg positive = boit
      sg negative = ne boit pas
    """
  written = """
    rule habits
      reduces_by(insurer, benefit, 10 percent)
      if (exceeds(damage, CHF 500) or (smokes(driver) and not drinks(driver)))
    """
  expected = """
    == habits ==

    de  Der Versicherer kürzt die Leistung um 10_%, wenn mindestens eine der folgenden Bedingungen erfüllt ist:
          1. Der Schaden übersteigt CHF_500.
          2. Der Lenker raucht und der Lenker trinkt nicht.

    fr  L’assureur réduit de 10_% la prestation si au moins une des conditions suivantes est remplie_:
          1. Le dommage dépasse CHF_500.
          2. Le conducteur fume et le conducteur ne boit pas.
    """
  expect_drafts(written, "de fr", expected, [
    adding("de", german_verbs),
    adding("fr", french_verbs),
  ])
}

test "a negated fact has its own subject in an item and in an exception" with scenarios {
  written = """
    rule duties
      covers(insurer, damage)
      if (stolen(vehicle) and (pays(policyholder, premium) or not notifies(policyholder, police)))
      unless (unoccupied_over(building, 30 day) and not locked(building))
    """
  expect_drafts(
    written,
    "de fr it rm",
    """
      == duties ==

      de  Der Versicherer deckt den Schaden, wenn alle folgenden Bedingungen erfüllt sind:
            1. Das Fahrzeug wurde gestohlen.
            2. Der Versicherungsnehmer bezahlt die Prämie oder der Versicherungsnehmer benachrichtigt die Polizei nicht.
          Diese Bestimmung gilt nicht, wenn das Gebäude länger als 30_Tage unbewohnt ist und das Gebäude nicht abgeschlossen ist.

      fr  L’assureur couvre le dommage si toutes les conditions suivantes sont remplies_:
            1. Le véhicule a été volé.
            2. Le preneur d’assurance paie la prime ou le preneur d’assurance n’avise pas la police.
          Cette disposition ne s’applique pas si le bâtiment est inhabité pendant plus de 30_jours et si le bâtiment n’est pas fermé à clé.

      it  L’assicuratore copre il danno se tutte le seguenti condizioni sono soddisfatte:
            1. Il veicolo è stato rubato.
            2. Lo stipulante paga il premio o lo stipulante non avvisa la polizia.
          Questa disposizione non si applica se lo stabile è disabitato per più di 30_giorni e se lo stabile non è chiuso a chiave.

      rm  L’assicurader cuvra il donn, sche tut las suandantas cundiziuns èn ademplidas:
            1. Il vehichel è vegnì engulà.
            2. Il prendider d’assicuranza paja la premia u il prendider d’assicuranza n’infurmescha betg la polizia.
          Questa disposiziun na vala betg, sche l’edifizi è nunabità durant dapli che 30_dis e sche l’edifizi n’è betg serrà cun la clav.
      """,
  )
}

test "under a list's heading, a negated fact begins a new item" with scenarios {
  written = """
    rule item
      covers(insurer, damage)
      if (stolen(vehicle) or not locked(vehicle) or (stolen(key) and locked(garage)))
    """
  expect_drafts(
    written,
    "de it",
    """
      == item ==

      de  Der Versicherer deckt den Schaden, wenn mindestens eine der folgenden Bedingungen erfüllt ist:
            1. Das Fahrzeug wurde gestohlen.
            2. Das Fahrzeug ist nicht abgeschlossen.
            3. Der Schlüssel wurde gestohlen und die Garage ist abgeschlossen.

      it  L’assicuratore copre il danno se almeno una delle seguenti condizioni è soddisfatta:
            1. Il veicolo è stato rubato.
            2. Il veicolo non è chiuso a chiave.
            3. La chiave è stata rubata e l’autorimessa è chiusa a chiave.
      """,
  )
}

test "the facts on each side of a negated one are still combined" with scenarios {
  written = """
    rule middle
      covers(insurer, damage)
      if (pays(driver, premium) and notifies(driver, police) and not causes_intentionally(driver, damage) and notifies(driver, insurer) and pays(driver, damage))
    """
  expect_drafts(
    written,
    "de fr",
    """
      == middle ==

      de  Der Versicherer deckt den Schaden, wenn der Lenker die Prämie bezahlt und die Polizei benachrichtigt und der Lenker den Schaden nicht absichtlich verursacht und der Lenker den Versicherer benachrichtigt und den Schaden bezahlt.

      fr  L’assureur couvre le dommage si le conducteur paie la prime et avise la police et si le conducteur ne cause pas intentionnellement le dommage et si le conducteur avise l’assureur et paie le dommage.
      """,
  )
}

test "a reference is a clause or an item of its own, and keeps each `not`" with scenarios {
  written = """
    define safe_parking
      if (locked(vehicle) and located_in(vehicle, garage))
    rule between
      covers(insurer, damage)
      if (pays(driver, premium) and @safe_parking and notifies(driver, police) and notifies(driver, insurer))
    rule items
      covers(insurer, damage)
      if (stolen(key) or @safe_parking or locked(key) or not (@safe_parking and not @between))
      unless not not @safe_parking
    """
  stdout = """
    == safe_parking ==

    de  Die Bedingung safe_parking ist genau dann erfüllt, wenn das Fahrzeug abgeschlossen ist und in der Garage ist.

    it  La condizione safe_parking è soddisfatta se e solo se il veicolo è chiuso a chiave ed è nell’autorimessa.

    == between ==

    de  Der Versicherer deckt den Schaden, wenn der Lenker die Prämie bezahlt und die Bedingung safe_parking erfüllt ist und der Lenker die Polizei benachrichtigt und den Versicherer benachrichtigt.

    it  L’assicuratore copre il danno se il conducente paga il premio e se la condizione safe_parking è soddisfatta e se il conducente avvisa la polizia e avvisa l’assicuratore.

    == items ==

    de  Der Versicherer deckt den Schaden, wenn mindestens eine der folgenden Bedingungen erfüllt ist:
          1. Der Schlüssel wurde gestohlen.
          2. Die Bedingung safe_parking ist erfüllt.
          3. Der Schlüssel ist abgeschlossen.
          4. Mindestens eine der folgenden Bedingungen ist nicht erfüllt:
            4.1. Die Bedingung safe_parking ist erfüllt.
            4.2. Die Bestimmung between greift nicht.
        Diese Bestimmung gilt nicht, wenn keine der folgenden Bedingungen erfüllt ist:
          1. Die Bedingung safe_parking ist nicht erfüllt.

    it  L’assicuratore copre il danno se almeno una delle seguenti condizioni è soddisfatta:
          1. La chiave è stata rubata.
          2. La condizione safe_parking è soddisfatta.
          3. La chiave è chiusa a chiave.
          4. Almeno una delle seguenti condizioni non è soddisfatta:
            4.1. La condizione safe_parking è soddisfatta.
            4.2. La disposizione between non produce effetto.
        Questa disposizione non si applica se nessuna delle seguenti condizioni è soddisfatta:
          1. La condizione safe_parking non è soddisfatta.

    """
  expect run_on(written, "de it") == CommandResult { stdout }
}
