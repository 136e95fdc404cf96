# Writing rules
A file holds one rule or more. Line breaks and indentation are free, and `#` starts a comment.

    rule theft
      covers_up_to(insurer, of(theft, insured(vehicle)), CHF 40'000)
      if stolen(vehicle) and (locked(vehicle) or located_in(vehicle, garage))
      unless not reports_within(policyholder, theft, 48 hour)

A rule has a name, an outcome, at most one `if`, and then any number of exceptions, each after
`unless`. The outcome holds when the `if` does and none of the exceptions do.

The name can't be just `rule`, `if`, `unless`, `and`, `or`, `not` or `plural`. Names such as `notice`
and `not-covered` are fine.

The outcome and each condition is a **fact**: a verb, with its subject and its other arguments in
parentheses. Any fact can have `not` before it.

Join conditions with `and` or `or`. To mix the two, add parentheses. `not` covers just the fact or
the parentheses that come next.

| An argument | Example | Meaning |
|-|-|-|
| a noun | `vehicle` | the vehicle |
| a plural | `plural key` | the keys |
| a phrase, which builds on its first argument | `of(plural key, insured(vehicle))` | the keys of the insured vehicle |
| money | `CHF 1'250.50` | |
| another amount | `48 hour`, `12.5 percent` | |

A phrase with no further argument, such as `insured`, describes its head noun, so
`insured(of(vehicle, policyholder))` reads exactly as `of(insured(vehicle), policyholder)`. Apart from
that, phrases keep their written order.

A subject can't be an amount. A number has a point before its decimals, and may have apostrophes at
its thousands. Its digits are printed as you wrote them, however many there are.

The names of verbs, nouns, phrases, currencies and units are yours to choose, from letters, digits
and `_`. Use a new one, and the program lists what each translator has to supply.
