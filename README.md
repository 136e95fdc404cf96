# Coverage rules in four languages
`clauses` words an insurance rule in German, French, Italian and Romansh. Staff
[write each rule once](docs/RULES.md), and translators [supply forms and patterns](docs/LANGUAGES.md).
It makes the words agree, combines clauses that share a subject, and uses a numbered list where a
sentence would be ambiguous.

    stet release -o out/clauses
    out/clauses examples/theft.rules languages/*.lang
    out/clauses examples/policy.rules languages/*.lang --columns 36

The last prints the languages side by side. The one before it turns this rule:

    rule theft
      covers_up_to(insurer, damage, CHF 40'000)
      if stolen(insured(vehicle)) and (locked(vehicle) or located_in(vehicle, garage))
      unless not reports_within(policyholder, theft, 5 day)

into these drafts:

    == theft ==

    de  Der Versicherer deckt den Schaden bis zu CHF 40'000, wenn alle folgenden Bedingungen erfüllt sind:
          1. Das versicherte Fahrzeug wurde gestohlen.
          2. Das Fahrzeug ist abgeschlossen oder ist in der Garage.
        Diese Bestimmung gilt nicht, wenn der Versicherungsnehmer den Diebstahl nicht innert 5 Tagen meldet.

    fr  L’assureur couvre le dommage jusqu’à concurrence de CHF 40'000 si toutes les conditions suivantes sont remplies :
          1. Le véhicule assuré a été volé.
          2. Le véhicule est fermé à clé ou est dans le garage.
        Cette disposition ne s’applique pas si le preneur d’assurance n’annonce pas le vol dans un délai de 5 jours.

    it  L’assicuratore copre il danno fino a CHF 40'000 se tutte le seguenti condizioni sono soddisfatte:
          1. Il veicolo assicurato è stato rubato.
          2. Il veicolo è chiuso a chiave o è nell’autorimessa.
        Questa disposizione non si applica se lo stipulante non notifica il furto entro 5 giorni.

    rm  L’assicurader cuvra il donn fin a CHF 40'000, sche tut las suandantas cundiziuns èn ademplidas:
          1. Il vehichel assicurà è vegnì engulà.
          2. Il vehichel è serrà cun la clav u è en la garascha.
        Questa disposiziun na vala betg, sch’il prendider d’assicuranza n’annunzia betg l’enguladitsch entaifer 5 dis.

A shared condition can be [defined once](docs/RULES.md#definitions-and-references), cited by its name
and made an exception to many rules. A rule can be cited too. Rules and definitions are *sections*.

If a language lacks a form, the sections that need it are withheld in every language, and so are
those that cite them. The others are still drafted. Standard error lists each gap, as in ``rm: noun
`key` has no form for `pl` (for A5-exclusion)``. It also names the verb, phrase or pattern that
places an argument with no tag where one is needed, or with a tag that has no rows. Wording that
would hide a negation, or make an amount or a name read as another one, is a gap too. The exit code
is 0 if all was drafted, 1 for gaps, 2 for input that can't be used, and 3 if output was lost.

The files in languages/ hold a small starting vocabulary. **No translator has reviewed them.**

An adjective is worded with its own noun, but a chain of phrases that have further arguments doesn't
show its grouping: `of(of(a, b), c)` may read like `of(a, of(b, c))`.

A word such as "absichtlich" may be read as covering a neighbor in a combined clause, as in "lässt das
Fenster offen oder verursacht den Schaden absichtlich".

A unit's row that names no number is used for every amount, even if that prints "2 an".

## Printing an extract
`--only NAMES` cuts the page down to the sections that you name, in the file's order and in either
layout:

    out/clauses examples/policy.rules languages/de.lang languages/fr.lang --only premium_paid,A1-deductible

prints:

    == A1-deductible ==

    de  Der Versicherungsnehmer trägt einen Selbstbehalt von CHF 200.50.

    fr  Le preneur d’assurance supporte une franchise de CHF 200.50.

    == premium_paid ==

    de  Die Bedingung premium_paid ist genau dann erfüllt, wenn der Versicherungsnehmer die Prämie bezahlt.

    fr  La condition premium_paid est remplie si et seulement si le preneur d’assurance paie la prime.

Separate the names with commas, or repeat the option. Spaces around a name are ignored, and a name
that's given twice counts once. Each has to match a whole name, capitals included. An empty or unknown
name is refused with exit code 2, and so is a mistake anywhere in the files. Write `--only=-x` for a
name that begins with a dash.

**An extract also has each section that it mentions,** so that a reviewer can read it by itself:
- A draft brings all that it cites, directly or through others, and its exclusions count. So
  `--only G1` prints `premium_paid` too. It doesn't print the rules that cite G1, or that G1 excludes.
- A notice such as `NOT DRAFTED: it depends on G1.` brings the sections that it names, so that the
  missing wording is reported. A section with a gap of its own brings nothing, so gaps in what it
  cites may only show once its own is filled.

Reports, their "(for …)" lists and the exit code go by the sections that are printed. A gap elsewhere
isn't reported.

## How it's checked
Proved, for every input, in the order that a rule passes through the program:
- Reading a number, and writing it, each keep all its digits and the place of its decimal mark. Which
  numbers are accepted, and where their thousands are marked, is only tested.
- In a file that's accepted, no section is named `not`, in any capitals. That other names are allowed
  is only tested.
- Negating a condition keeps its facts and references, adds exactly one negation and gives its
  opposite. That each `not` in the file is read is only tested.
- Adding a phrase keeps the noun and its other phrases. A noun gets its adjectives first, and then
  phrases such as "of the driver". That the adjectives are printed beside it is only tested.
- Each rule gains an exception for each `excludes` that names it, after its own and in the
  definitions' order, and no section changes otherwise. Reading `excludes` is only tested.
- In a file that's accepted, each reference leads to a section of its name, and following references
  never leads back to the start. Exclusions count. That no two sections share a name, and that only
  faulty files are refused, is only tested.
- Arranging a condition into clauses, sentences and lists keeps each fact and reference, in order and
  with its amounts and negation, keeps as many negated groups, and never changes when the condition
  holds.
- A fact with an amount anywhere after its subject never shares a clause with another fact, before it
  or after it.
- A negated fact never shares a clause with another fact, before it or after it. By their types, a
  sentence has one connective, and a reference is a clause of its own.
- The lines that are planned for a rule have its outcome, its `if` and every exception, with all
  their facts, references and negations. A definition's have its name and all of its condition. Each
  exception begins a sentence, and each item is numbered under its own heading.
- A plural stays plural, even if the translator's heading for the noun says `sg`, and it has the
  plural's gender. A noun whose heading says `pl` has the same gender and number with or without
  `plural` in the rule. Reading the heading, and that the words around the noun agree, are only tested.
- Looking up a form in an entry gives only one whose tags fit, and finds one if there is one.
- A draft has every planned line, with a text for each language, made from that language alone.
  Otherwise the section has a gap, which happens only if some language can't word one of its lines.
- There's at least one report if a printed section has a gap, and none otherwise. That every gap is
  listed, for the right language and sections, is only tested.
- A section is withheld just if it has a gap or cites a withheld section.
- An extract has just the named sections and those that they bring, once each and in the file's order.
  Each has the same text as on the whole page. Reading the names in `--only` is only tested.
- A draft in an extract only cites sections that are drafted there too. If a section there is withheld,
  some section there has a gap to report.

The last three prove which sections are chosen, given a list of those that have gaps. Making that list,
printing a notice in place of each withheld draft, and joining the sections into a page are only tested.

The proofs stop at the words: they don't say that a line's text has all that was planned for it, or
that the page shows that text. Nor do they rule out a crash.

Checked whenever a language is read:
- Each row places each condition and amount exactly once, no two rows of an entry fit the same
  features, and no heading sets a feature that's asked of a parameter. It's proved that no file gets
  past these three checks.
- No negative row's own words could print like those of its verb's positive rows, and no two of
  "and", "or" and the lists' headings could print alike. Nor could a reference and its negation.
- No row is blank, and no pattern has the guide's names for its parameters out of order.
- No unit or currency has text beside its number that would change it.

Checked in every sentence: no digit runs into an amount's number, no bare sign or point is before
it, no letter or digit touches a section's name, and no negated fact or reference reads as it would
without its negation.

Only tested: the rest of reading the files, what counts as printing alike or as changing a number,
that clauses are combined where they may be, where a list's items begin, passing features between
phrases, turning a line into words, capitals, what a report says, layout and exit codes. In all four
languages:
- Generated rules are read back from both layouts. Their outcomes, conditions, exceptions, references,
  negations, items' numbers and meaning are compared with what was written, and so are amounts in every
  unit, even inside phrases. A sentence has to share its subject wherever it may, and nowhere else.
- Generated policies are compared with a slow model: which have a circle, which sections are withheld,
  what their notices say, and the exact names that each draft cites.
- Generated extracts are compared with the whole page, cut down by reading the names on it, and their
  reports with the model's.
- Generated nouns, with any mix of phrases, have to come out next to their own adjectives.
- Every unit and currency has to keep the "of" or "in" before it.
- Rules with words left out, or with a stray keyword, have to be refused or keep every negation.
- Each row of the language is removed in turn, which has to give a report or an unchanged draft.
- Each slot that asks for a tag loses it in turn, or gets one with no rows. Every report then has to
  name that place, and no other.
- A digit is put beside each slot in turn, and mustn't change a sample rule's amounts. Each negative
  row is replaced by respellings of its positive, which have to be refused.

Nothing checks that a translator's words mean what they should. A negative row that differs from the
positive without negating it is accepted. So is an exception's pattern with no word for "unless", a
noun with an "and" in it, a new unit with no row for "of", and a currency that adds "million".
A row may also print CHF 5 as "CHF - 5" or "CHF 5/2", and the name 4 as "4.1".
