# Supplying a language
A language is one file of settings and entries. `#` starts a comment. You can begin with just the
settings: the program lists what the rules still need.

## Settings
    language fr
    numbers 1_000,5
    money 1'000.5
    singular below_two
    feature gender m f
    before vowel a e é i o u hô

- `language` is the label of this language's drafts.
- `numbers` and `money` show how to write a thousand and a half.
- `singular` says which amounts take a singular unit: `one`, or `below_two` as in "1,5 jour".
- `feature` declares some tags, above the entries that use them. `sg` and `pl` are built in, and so
  are `positive` and `negative`.
- `before` declares a tag for the sound of the *next* word, and lists the beginnings that have that
  sound. The longest one that matches counts. A word that matches none is reported. The next word is
  the one after the whole row, so make an article a `word` of its own, with a plain space after it.

## Entries
An entry has a heading, and indented rows of tags and wording. One with a single row and no tags for
it fits on a line, as in `pattern or = oder`.

    noun vehicle n
      sg nom|acc|dat = Fahrzeug
      sg gen = Fahrzeugs

A row is used only when all its tags fit. **A row that names no tag of some feature says that the
form is the same for all of them,** so `sg = Polizei` is for every case. Rows can't overlap, and there
is no default row. A noun's rows have to name a number, and a verb's `positive` or `negative`.

If a case stands for a preposition, as `de` does in French, each unit and currency needs a row that
spells it out, such as `de = de CHF_{sum}`. An amount has no article to bring it.

| Entry | What it words | The features that select its row |
|-|-|-|
| `noun vehicle n` | a noun of the rules, with its gender | its number, and those that its place asks for |
| `phrase of(head, owner)` | an adjective or a complement | those of its head |
| `verb reports(who, what)` | a fact, apart from its subject | the subject's gender and number, the polarity and the sentence's |
| `unit day(count) m`, `currency CHF(sum)` | an amount | its number, and those that its place asks for |
| `word the` | any word of your own that inflects | those of the row that uses it |
| `pattern …` | a part of a sentence, as below | those that its place asks for |

`noun luggage m pl` is plural whatever the rule says, like "les bagages". `noun finger m, plural f`
changes its gender in the plural, like "le dita". That holds whatever makes it plural, so `noun wall
m pl, plural f` is always "le mura". A plural always needs a `pl` row, even if the heading says `sg`.
A feature is either set in headings, like gender, or asked of parameters, like case. A file that does
both with one feature is refused.

## Wording
- `{what acc}` places a parameter, and asks for some features. Each row has to place each parameter
  exactly once, apart from a verb's subject, which its clause places.
- `{versichert}` places a `word`, which agrees with the row. `{the dat}` overrides one feature, and
  `{ouvert @what}` agrees with that parameter's gender and number in place of the row's features.
  In a unit's or a currency's row, as in `unit year(count) m = {count}_{an @count}`, those are the
  heading's gender and the amount's number, by the `singular` setting.
- `~` removes the space that follows, as in `l’~`. `_` is a no-break space.

A sentence's first letter gets a capital, even after spaces, punctuation or symbols, as in "– La clé".
It gets none if a digit or a section's name comes before it.

A file is refused if one of a verb's negative rows could print like one of its positive rows, with
any forms of their words. Spaces, capitals and what's asked of a parameter don't count as a
difference. The same goes for any two of `and`, `or` and the four lists' headings. If a negative
only prints like its positive with some arguments, as `in {place dat}` and `{place in}` can, the
rules that have those arguments are withheld and reported.

Don't put a digit beside an amount's number, even with a space, a point, a comma, an apostrophe or a
dash between them, or a minus sign or a bare point before it. A unit's or a currency's row that does
so is refused. If other rows do, or two amounts run together, the rule is withheld and reported.

A noun's adjectives, which are its phrases with one parameter, are applied before its other phrases.
So an adjective's `{head}` is never more than the noun and its other adjectives.

## A verb with an amount
An amount's slot has to ask for a case, just as a noun's does. Added to the French file, this words
`costs(vehicle, CHF 5)` as "Le véhicule coûte CHF 5":

    verb costs(what, amount)
      positive = {coûter} {amount bare}
      negative = {ne} {coûter} pas {amount bare}
    word coûter
      sg = coûte
      pl = coûtent

In French, Italian and Romansh, `bare` is the case for a place that only an amount can fill. It
prints the amount alone, so the row may have a preposition of its own, as in `jusqu’à concurrence de
{limit bare}`. The article has no `bare` form on purpose, so that a noun in such a place is reported.
**Don't add one,** or that row would print "de le dommage". For a place that takes nouns too, ask
for `plain`, or let the case bring the preposition, as in `jusqu’à concurrence {limit de}`.

If a place asks for no tag where a form depends on one, or for a tag that no row of the lacking
entry has, the report also names that place. Look there first:

    word `le` has no form for `bare sg f consonant`, and verb `covers_up_to` places `limit` as `bare`

## Patterns
| Pattern | What it words |
|-|-|
| `statement(outcome)` | a rule with no `if` |
| `rule(outcome, condition)` | a rule with one |
| `definition(name, condition)` | a definition |
| `exception(condition)` | each `unless`, and each exclusion |
| `item(condition)` | an item in a list |
| `clause(subject, predicates)` | a subject, and all that's said of it |
| `definite(noun)` | a noun with its article, around any phrases |
| `and`, `or` | what goes between clauses, and between predicates |
| `all_of`, `any_of`, `not_all_of`, `none_of` | the condition that stands for a list: "all of these apply" |
| `met(name)`, `not_met(name)` | a reference to a definition, and its negation |
| `applies(name)`, `not_applies(name)` | a reference to a rule, and its negation |
| `full_stop`, `colon` | the end of a sentence, and of one that leads into a list |

A heading's parameters go in the order above, whatever order its rows place them in. You may give
them names of your own, but `rule(condition, outcome)` is refused.

What a pattern asks for is passed down to the verbs. That's how `{condition subordinate}` moves the
German verb to the end.

## Definitions and references
Staff can [name a condition, and cite it or a rule](RULES.md#definitions-and-references). French words
that with these five patterns:

    pattern definition(name, condition) = la condition {name} est remplie si et seulement {condition conditional}
    pattern met(name)
      main = la condition {name} est remplie
      conditional = si la condition {name} est remplie
    pattern not_met(name)
      main = la condition {name} n’est pas remplie
      conditional = si la condition {name} n’est pas remplie
    pattern applies(name)
      main = la disposition {name} produit son effet
      conditional = si la disposition {name} produit son effet
    pattern not_applies(name)
      main = la disposition {name} ne produit pas son effet
      conditional = si la disposition {name} ne produit pas son effet

So `define paid if not @B1` reads "La condition paid est remplie si et seulement si la disposition B1
ne produit pas son effet." A definition's `{condition}` may be a list's heading, as a rule's may.

A reference is a whole clause, and doesn't go through `clause`. It gets the sentence's features as a
list's heading does, which is why the French rows bring their own "si". If a pattern is missing, only
the sections that need it are reported. They're withheld, along with those that cite them.

A file is refused if `not_met` could print like `met`, or `not_applies` like `applies`. If they only
print alike with some name, the sections that negate that name are withheld and reported.

`{name}` prints the name exactly as written, with its underscores, and with no capital at a
sentence's start. Don't join a letter or a digit to it: `{name}0` would cite D1 as "D10", so the
section is withheld and reported.
