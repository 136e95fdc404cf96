// An adjective is worded with the noun that it was put on.
import server/scenarios
import /src/main { expect_drafts }
import /src/rule_file
import ./reviewers { Reviewer, drafted, words_of }

test "an adjective around a complement describes the head noun" with scenarios {
  written = """
    rule own
      covers(insurer, insured(of(vehicle, policyholder)))
    """
  expect_drafts(
    written,
    "de fr it rm",
    """
      == own ==

      de  Der Versicherer deckt das versicherte Fahrzeug des Versicherungsnehmers.

      fr  L’assureur couvre le véhicule assuré du preneur d’assurance.

      it  L’assicuratore copre il veicolo assicurato dello stipulante.

      rm  L’assicurader cuvra il vehichel assicurà dal prendider d’assicuranza.
      """,
  )
}

test "an adjective on the head and one on the owner read differently" with scenarios {
  written = """
    rule a
      covers(insurer, of(insured(vehicle), policyholder))
    rule b
      covers(insurer, of(vehicle, insured(policyholder)))
    """
  expect_drafts(
    written,
    "de fr",
    """
      == a ==

      de  Der Versicherer deckt das versicherte Fahrzeug des Versicherungsnehmers.

      fr  L’assureur couvre le véhicule assuré du preneur d’assurance.

      == b ==

      de  Der Versicherer deckt das Fahrzeug des versicherten Versicherungsnehmers.

      fr  L’assureur couvre le véhicule du preneur d’assurance assuré.
      """,
  )
}

test "an adjective stays with its noun in subjects, owners and exceptions" with scenarios {
  written = """
    rule keys
      covers(insurer, damage)
      if stolen(of(plural key, insured(of(vehicle, hotel))))
      unless not locked(insured(of(plural window, building)))
    """
  expect_drafts(
    written,
    "de fr it rm",
    """
      == keys ==

      de  Der Versicherer deckt den Schaden, wenn die Schlüssel des versicherten Fahrzeugs des Hotels gestohlen wurden.
          Diese Bestimmung gilt nicht, wenn die versicherten Fenster des Gebäudes nicht abgeschlossen sind.

      fr  L’assureur couvre le dommage si les clés du véhicule assuré de l’hôtel ont été volées.
          Cette disposition ne s’applique pas si les fenêtres assurées du bâtiment ne sont pas fermées à clé.

      it  L’assicuratore copre il danno se le chiavi del veicolo assicurato dell’albergo sono state rubate.
          Questa disposizione non si applica se le finestre assicurate dello stabile non sono chiuse a chiave.

      rm  L’assicurader cuvra il donn, sche las clavs dal vehichel assicurà da l’hotel èn vegnidas enguladas.
          Questa disposiziun na vala betg, sche las fanestras assicuradas da l’edifizi n’èn betg serradas cun la clav.
      """,
  )
}

// A noun and the phrases that are written around it, from the inside out. These words are a
// translator's own, and the same in every language, so that they can be picked out of any draft.
data Described { noun: Noun, phrases: Phrases }
type Noun = boat | tent | piano
type Phrases = List<Phrase> where it.size <= 4
type Phrase = big | pink | dusty | beside(Described) | behind(Described) | valued

// `valued` is in every reviewer's language.
fn own_vocabulary(reviewer: Reviewer) -> Text {
  nouns = Noun.all.map(noun => "noun {noun.name} m\n  sg = {noun.name}\n").join("")
  nouns + """
    phrase big(head) = big \{head}
    phrase pink(head) = \{head} pink
    phrase dusty(head) = \{head} dusty
    phrase beside(head, other) = \{head} beside \{other {reviewer.object_case}}
    phrase behind(head, other) = behind \{other {reviewer.object_case}} \{head}
    """
}

const own_words: List<Text> = [
  "boat", "tent", "piano", "big", "pink", "dusty", "beside", "behind", "valued",
]

fn Described.source(self) -> Text {
  var text: Text = @noun.name
  for phrase in @phrases {
    text = match phrase {
      :big => "big({text})"
      :pink => "pink({text})"
      :dusty => "dusty({text})"
      :beside(other) => "beside({text}, {other.source()})"
      :behind(other) => "behind({text}, {other.source()})"
      :valued => "valued({text}, CHF 5)"
    }
  }

  text
}

// Nothing but other adjectives comes between a noun and its adjective.
fn Described.words(self) -> Text {
  var before = "", described: Text = @noun.name, after = ""
  for phrase in @phrases {
    match phrase {
      :big => described = "big {described}"
      :pink => described.add(" pink")
      :dusty => described.add(" dusty")
      :beside(other) => after.add(" beside {other.words()}")
      :behind(other) => before = "behind {other.words()} {before}"
      :valued => after.add(" valued")
    }
  }

  "{before}{described}{after}"
}

test "an adjective is worded with its own noun, wherever that stands" (
  thing: Described,
  reviewer: Reviewer,
) {
  written = "rule r covers(X, X) if stolen(X) and (locked(key) or covers(key, X)) unless locked(X)"
  page = drafted(
    rule_file.parse(written.replace("X", thing.source())),
    reviewer.source() + own_vocabulary(reviewer),
  ).page
  expect words_of(page).filter(word => own_words.has(word)).join(" ")
    == List.filled(5, thing.words()).join(" ")
}
