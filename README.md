# Coverage rules in four languages
`clauses` is a command that words an insurer's coverage rules in German, French, Italian and Romansh.
Staff [write each rule once](docs/RULES.md), and translators [supply the words and sentence
patterns](docs/LANGUAGES.md) of each language. The program makes the words agree, combines clauses that
share a subject, and uses a numbered list where a sentence would be ambiguous. It prints the drafts
together, for people to review.

## Drafting a rule
The file examples/theft.rules has this rule:

    rule theft
      covers_up_to(insurer, damage, CHF 40'000)
      if stolen(insured(vehicle)) and (locked(vehicle) or located_in(vehicle, garage))
      unless not reports_within(policyholder, theft, 5 day)

Build the program, and give it the rules and a file for each language:

    stet release -o out/clauses
    out/clauses examples/theft.rules languages/*.lang

It prints these drafts:

    == theft ==

    de  Der Versicherer deckt den Schaden bis zu CHF 40'000, wenn alle folgenden Bedingungen erfüllt sind:
          1. Das versicherte Fahrzeug wurde gestohlen.
          2. Das Fahrzeug ist abgeschlossen oder ist in der Garage.
        Diese Bestimmung gilt nicht, wenn der Versicherungsnehmer den Diebstahl nicht innert 5 Tagen meldet.

    fr  L’assureur couvre le dommage jusqu’à concurrence de CHF 40'000 si toutes les conditions suivantes sont remplies :
          1. Le véhicule assuré a été volé.
          2. Le véhicule est fermé à clé ou est dans le garage.
        Cette disposition ne s’applique pas si le preneur d’assurance n’annonce pas le vol dans un délai de 5 jours.

    it  L’assicuratore copre il danno fino a CHF 40'000 se tutte le seguenti condizioni sono soddisfatte:
          1. Il veicolo assicurato è stato rubato.
          2. Il veicolo è chiuso a chiave o è nell’autorimessa.
        Questa disposizione non si applica se lo stipulante non notifica il furto entro 5 giorni.

    rm  L’assicurader cuvra il donn fin a CHF 40'000, sche tut las suandantas cundiziuns èn ademplidas:
          1. Il vehichel assicurà è vegnì engulà.
          2. Il vehichel è serrà cun la clav u è en la garascha.
        Questa disposiziun na vala betg, sch’il prendider d’assicuranza n’annunzia betg l’enguladitsch entaifer 5 dis.

Add `--columns 36` to print the languages side by side, wrapped at that width.

A shared condition can be [defined once](docs/RULES.md#definitions-and-references), cited by its name
and made an exception to many rules, which is called an *exclusion*. A rule can be cited too. Rules and
definitions are both called *sections*, and examples/policy.rules has some of each.

## When wording is missing
The program never guesses a word. A form that a language lacks is a *gap*, and so is wording that would
hide a negation, or make an amount or a name read as another one. A section with a gap is *withheld* in
every language, and so is each section that cites a withheld one. A notice stands in its place, and the
other sections are still drafted.

Standard error has a report for each gap, such as ``rm: noun `key` has no form for `pl` (for
A5-exclusion)``. A report also names the verb, phrase or pattern at fault, if that asks for no case or
other feature where a form depends on one, or asks for one that has no forms.

The exit code is 0 if all was drafted, 1 if there are gaps, 2 if the input can't be used, and 3 if
output was lost.

## Printing an extract
`--only NAMES` cuts the page down to the sections that you name, in the file's order and in either
layout:

    out/clauses examples/policy.rules languages/de.lang languages/fr.lang --only premium_paid,A1-deductible

prints:

    == A1-deductible ==

    de  Der Versicherungsnehmer trägt einen Selbstbehalt von CHF 200.50.

    fr  Le preneur d’assurance supporte une franchise de CHF 200.50.

    == premium_paid ==

    de  Die Bedingung premium_paid ist genau dann erfüllt, wenn der Versicherungsnehmer die Prämie bezahlt.

    fr  La condition premium_paid est remplie si et seulement si le preneur d’assurance paie la prime.

Separate the names with commas, or repeat the option. Spaces around a name are ignored, and a name
that's given twice counts once. Each has to match a whole name, capitals included. An empty or unknown
name is refused with exit code 2, and so is a mistake anywhere in the files. Write `--only=-x` for a
name that begins with a dash.

**An extract also has each section that it mentions,** so that a reviewer can read it by itself:
- A draft brings all that it cites, directly or through others, and its exclusions count. So
  `--only G1` prints `premium_paid` too. It doesn't print the rules that cite G1, or that G1 excludes.
- A notice such as `NOT DRAFTED: it depends on G1.` brings the sections that it names, so that the
  missing wording is reported. A section with a gap of its own brings nothing, so gaps in what it
  cites may only show once its own is filled.

Reports, their "(for …)" lists and the exit code go by the sections that are printed. A gap elsewhere
isn't reported.

## Limits
**No translator has reviewed the files in languages/.** They hold a small starting vocabulary.

Even with good language files, a draft can mislead:
- A chain of phrases doesn't show its grouping, so `of(of(a, b), c)` may read like `of(a, of(b, c))`.
- A word such as "absichtlich" may be read as covering its neighbor in a combined clause, as in "lässt
  das Fenster offen oder verursacht den Schaden absichtlich".
- A section's name can read as something else. In German, `@nicht` gives "wenn die Bedingung nicht
  erfüllt ist". In columns, the name `2.` can wrap to the start of a row, like an item's number.
- A file of rules that was cut off just before an `unless` is still valid, so it's drafted without
  that exception.

Nothing checks that a translator's words mean what they should. Each of these slips gives a wrong draft,
and no report:
- A negative differs from its positive without negating it, an exception has no word for "unless", or a
  noun has an "and" in it.
- A currency adds "million", or wording prints CHF 5 as "CHF - 5" or "CHF 5/2", or the name 4 as "4.1".
- A new unit has no form for "of", which gives "le dommage 2 semaines". Or it has one form for singular
  and plural, which gives "2 an".
- An adjective's phrase picks its form by a sound, which gives "le nouvel garage". That sound is of the
  word after the whole phrase.
- A word has a `#` in it, which always starts a comment, so "Formular #3" prints as "Formular".

Two reports are hard to act on. A noun with no gender is reported by the words that agree with it, and
not by its own name. A word whose first sound isn't listed can be reported twice, as `hôpital` and as
`hôpital.`, each time for only some of the sections that wait for it.

## What's proved
The compiler proves these for every input:
- **Numbers.** Reading a number and writing it each keep all its digits and its decimal mark's place.
- **Negations.** Negating a condition adds exactly one "not", loses nothing and gives its opposite. No
  section can be named `not`, in any capitals.
- **Adjectives.** A noun keeps all its phrases, and gets its adjectives before phrases such as "of the
  driver".
- **References.** Each reference leads to a section of its name, and knows whether that's a rule or a
  definition. No section cites itself, even through others. An exclusion is added to just the rules
  that it names, after their own exceptions and in the definitions' order.
- **Clauses and lists.** Arranging a condition keeps its facts and references in order, with their
  amounts, loses no negation, and never changes when the condition holds. One connective joins all of a
  sentence's conditions. A reference, a negated fact and a fact with an amount after its subject each
  have a clause to themselves.
- **Sentences.** The sentences that are chosen for a section hold all of it, such as a rule's outcome,
  its `if` and every exception. Each exception begins a sentence, and each item is numbered under its
  own heading. A draft has all those sentences in every language, each made from that language alone.
  Otherwise the section has a gap, in a language that can't word one of them.
- **Forms.** A form is only chosen for the features that its translator gave it, and is found if it's
  there. A noun is plural just if the rule or the translator says so, and then has its plural's gender.
- **Language files.** Each file is checked as it's read. None gets through whose wording drops or repeats
  a condition or an amount, in which two forms of an entry fit the same features, or in which a noun
  fixes a feature, such as a case, that a verb or a pattern asks for.
- **Withholding.** A section is withheld just if it has a gap or cites a withheld section. There's a
  report if a printed section has a gap, and none otherwise.
- **Extracts.** An extract has just the named sections and those that they bring, once each, in the
  file's order and with the whole page's text. Its drafts only cite sections that are drafted in it,
  and if it has a withheld section, it has a gap to report.

The proofs stop at the words. They don't say that a sentence's text has all that was chosen for it, or
that the page shows that text, and they don't rule out a crash. Those about withholding and extracts
prove which sections are chosen, given a list of those that have gaps.

## What's only tested
Everything else is only tested. That includes:
- Reading the files and the command line, such as that each `not` and `excludes` is read, that names
  differ, and that only faulty input is refused.
- That clauses are combined wherever they may be, and where a list's items begin.
- Turning a sentence into words, with their agreement, the adjectives' places, the marks at thousands
  and the capitals.
- The checks that run whenever a language is read. They refuse blank wording, parameters out of order,
  a unit that changes its number, a negative that could print like its positive, and connectives or
  lists' headings that could print alike.
- The checks that run on every sentence. They withhold one in which a digit, a sign or a point changes
  an amount, a letter or a digit touches a section's name, or a negation doesn't show.
- Listing the gaps, what reports and notices say, the layout of the page and the exit codes.

The tests are in src/tests/ by topic, and beside each module. Besides examples, they read generated
rules back from their drafts in all four languages, compare generated policies and extracts with a slow
model, and damage each form in the language files in turn. To run the proofs and the tests, use
`stet prove` and `stet test --scripts`.
