# Writing rules
A file holds one section or more, each a rule or a [definition](#definitions-and-references). Line
breaks and indentation are free, and `#` starts a comment.

    rule theft
      covers_up_to(insurer, of(theft, insured(vehicle)), CHF 40'000)
      if stolen(vehicle) and (locked(vehicle) or located_in(vehicle, garage))
      unless not reports_within(policyholder, theft, 48 hour)

A rule has a name, an outcome, at most one `if`, and then any number of exceptions, each after
`unless`. The outcome holds when the `if` does and none of the exceptions do.

The name can't be just `rule`, `if`, `unless`, `and`, `or`, `not` or `plural`. Nor can it be `not`
with any capitals, such as `NOT`. Names such as `notice`, `NOT-late` and `OR` are fine.

The outcome and each condition is a **fact**: a verb, with its subject and its other arguments in
parentheses. Any fact can have `not` before it.

Join conditions with `and` or `or`. To mix the two, add parentheses. `not` covers just the fact or
the parentheses that come next.

| An argument | Example | Meaning |
|-|-|-|
| a noun | `vehicle` | the vehicle |
| a plural | `plural key` | the keys |
| a phrase, which builds on its first argument | `of(plural key, insured(vehicle))` | the keys of the insured vehicle |
| money | `CHF 1'250.50` | |
| another amount | `48 hour`, `12.5 percent` | |

A phrase with no further argument, such as `insured`, describes its head noun, so
`insured(of(vehicle, policyholder))` reads exactly as `of(insured(vehicle), policyholder)`. Apart from
that, phrases keep their written order.

A subject can't be an amount. A number has a point before its decimals, and may have apostrophes at
its thousands. Its digits are printed as you wrote them, however many there are.

The names of verbs, nouns, phrases, currencies and units are yours to choose, from letters, digits
and `_`. Use a new one, and the program lists what each translator has to supply.

## Definitions and references
Write a shared condition once, as a definition, and cite it by its name:

    define G1
      if causes_intentionally(driver, damage) or not @paid
      excludes B1, B2
    define paid
      if pays(policyholder, premium)
    rule B1
      covers_up_to(insurer, luggage, CHF 2'000)
      if located_in(luggage, hotel)
    rule B2
      covers_up_to(insurer, luggage, CHF 500)
      if not @B1

A definition has a name, one `if`, no `unless`, and optionally `excludes`. It's named as a rule is,
and no two sections can have the same name. Each is printed where you wrote it, cited or not.
`define` and `excludes` can still be used as names.

`@NAME`, with no space after the `@`, can stand wherever a fact can, except as an outcome. It can cite
an earlier section or a later one, and can have `not` before it. A definition's reference holds when
its condition does. A rule's holds when its `if`, if any, does and none of its exceptions do, so B2
gives way to B1. A draft gives the name exactly as you wrote it, and doesn't repeat the condition.

Each rule after `excludes` is drafted as if it ended with `unless @G1`. These exceptions follow the
rule's own, in the definitions' order, even if it has the same one already. So B2 reads:

> Der Versicherer deckt das Reisegepäck bis zu CHF 500, wenn die Bestimmung B1 nicht greift.
> Diese Bestimmung gilt nicht, wenn die Bedingung G1 erfüllt ist.

The file is refused if:
- a reference has a name that no section has;
- `excludes` names a definition, an unknown name, or one rule twice;
- a section cites itself, directly or through others. An exclusion counts as its rule's reference, so
  G1 couldn't cite B1.

If a section is withheld for missing wording, so is every section that cites it, directly or through
others. Were `paid` withheld, G1 would read `NOT DRAFTED: it depends on paid.`, and B1 and B2 would
be withheld too.
