// An adjective is worded with the noun that it was put on.
import server/scenarios
import /src/main { expect_drafts }

test "an adjective around a complement describes the head noun" with scenarios {
  written = """
    rule own
      covers(insurer, insured(of(vehicle, policyholder)))
    """
  expect_drafts(
    written,
    "de fr it rm",
    """
      == own ==

      de  Der Versicherer deckt das versicherte Fahrzeug des Versicherungsnehmers.

      fr  L’assureur couvre le véhicule assuré du preneur d’assurance.

      it  L’assicuratore copre il veicolo assicurato dello stipulante.

      rm  L’assicurader cuvra il vehichel assicurà dal prendider d’assicuranza.
      """,
  )
}

test "an adjective on the head and one on the owner read differently" with scenarios {
  written = """
    rule a
      covers(insurer, of(insured(vehicle), policyholder))
    rule b
      covers(insurer, of(vehicle, insured(policyholder)))
    """
  expect_drafts(
    written,
    "de fr",
    """
      == a ==

      de  Der Versicherer deckt das versicherte Fahrzeug des Versicherungsnehmers.

      fr  L’assureur couvre le véhicule assuré du preneur d’assurance.

      == b ==

      de  Der Versicherer deckt das Fahrzeug des versicherten Versicherungsnehmers.

      fr  L’assureur couvre le véhicule du preneur d’assurance assuré.
      """,
  )
}

test "an adjective stays with its noun in subjects, owners and exceptions" with scenarios {
  written = """
    rule keys
      covers(insurer, damage)
      if stolen(of(plural key, insured(of(vehicle, hotel))))
      unless not locked(insured(of(plural window, building)))
    """
  expect_drafts(
    written,
    "de fr it rm",
    """
      == keys ==

      de  Der Versicherer deckt den Schaden, wenn die Schlüssel des versicherten Fahrzeugs des Hotels gestohlen wurden.
          Diese Bestimmung gilt nicht, wenn die versicherten Fenster des Gebäudes nicht abgeschlossen sind.

      fr  L’assureur couvre le dommage si les clés du véhicule assuré de l’hôtel ont été volées.
          Cette disposition ne s’applique pas si les fenêtres assurées du bâtiment ne sont pas fermées à clé.

      it  L’assicuratore copre il danno se le chiavi del veicolo assicurato dell’albergo sono state rubate.
          Questa disposizione non si applica se le finestre assicurate dello stabile non sono chiuse a chiave.

      rm  L’assicurader cuvra il donn, sche las clavs dal vehichel assicurà da l’hotel èn vegnidas enguladas.
          Questa disposiziun na vala betg, sche las fanestras assicuradas da l’edifizi n’èn betg serradas cun la clav.
      """,
  )
}
