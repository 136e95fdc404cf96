# Notes

## Open questions
- Should `stolen(luggage) and locked(plural luggage)` share its subject where the noun is always
  plural? The noun reads the same both times (rule 16), but it's said twice for now. It may be singular
  in another language, and every language has the same clauses and items.

## Rules that must always hold
1. Every condition and every negation that I wrote appears in every language, or my file is refused.
2. Every amount appears in every language, digit for digit, and nothing beside it adds a digit.
3. Combining clauses never changes when a rule applies.
4. No sentence mixes "and" with "or". A negated condition never shares a clause with another
   condition, before it or after it.
5. A missing word form is reported, unless it holds back no section that's printed. In an extract, a
   section's own gap may hide gaps in what it cites until it's filled. No form is guessed, or borrowed
   from another language.
6. An adjective is worded with the noun that I put it on, in every language.
7. A condition with an amount anywhere after its subject never shares a clause with another
   condition, before it or after it.
8. A negative never prints like its positive, and no two connectives or lists' headings print alike.
9. A heading never overrides a feature that its place asks for, and never makes a plural singular.
10. A drafted section only cites sections that are drafted on the same page, and never itself, even
    through others.
11. Every reference, with every "not" on it, appears in every language under its exact name.
12. An exclusion appears in every rule that it names, and in no other.
13. Every section that I name is in the extract once, drafted or with its notice.
14. A section that's drafted in an extract reads exactly as it does on the whole page.
15. A "not" that I wrote, in any capitals, is never taken for a section's name.
16. A noun that's always plural reads the same whether or not my rule says `plural`.

## Other rules
- Every noun is definite, and a subject is never an amount.
- Conditions keep their written order, so only neighbors are combined, and only if their subjects
  are written identically. `insured(of(a, b))` counts as identical to `of(insured(a), b)`. An amount
  inside a shared subject doesn't stop combining.
- A plural's gender applies whether the rule or the heading makes it plural, to a unit or a currency
  as to a noun.
- `@` gives an amount's number and its heading's gender in the unit's or the currency's own row, as it
  does in a verb's or a phrase's. So a `pl` in that heading wins over the `singular` setting.
- The subject is said again for a fact that's negated or has an amount after its subject, and for the
  fact after it. Directly under a list's heading, it's an item of its own. The facts after it may
  still join each other.
- A reference is a clause of its own, so the facts on either side of it don't share a subject.
  Directly under a list's heading, it's an item of its own. It's never expanded.
- A rule's exclusions come after its own exceptions, in the definitions' order, even if it already
  has the same exception. They count as that rule's references.
- Nothing is simplified. A group inside a group is its own list item, even with the same connective,
  and `not not` prints both negations.
- A negated group is always a list, with an item for each member.
- Each exception is a sentence of its own, and its list is numbered from 1 again.
- Items have the same numbers in every language. Languages come in the command line's order, and any
  number of them can be given.
- Two amounts may have just a space between their numbers, unless the second begins with three
  digits. "CHF 500 30 Tage" is drafted, and "CHF 5 100 Tage" is withheld. A comma or a point with a
  space after it always separates numbers.
- A dash, a point or a comma just before a number changes it only at the start of a word, as in
  "(-5)", or after a digit, so "Fr.5" is drafted. Every shape of dash or apostrophe counts alike.
- A sentence's first letter is capitalized, past any spaces, punctuation, symbols and invisible
  characters, unless a digit or a section's name comes before it. Numerals such as "½" count as digits.
- Rules and definitions are sections, and are printed in the order written, cited or not.
- Sections' names have to differ, and so do languages' codes. A name can't be just a keyword, which
  `define` and `excludes` aren't. Only `not` is refused with capitals too, even after `@` or
  `excludes`. The refusal gives that keyword's line, which may be below the line of `rule` or
  `define`. No space comes between `@` and its name.
- A file is refused if it cites an unknown name, if a section cites itself, even through others, or
  if an `excludes` names a definition, an unknown name or one rule twice. The refusal gives the line
  of that name. For a circle, it names each section on it, and gives the line of one of its references.
- Conditions, and phrases, can each be nested 100 levels deep, of which the fact or the reference
  itself is one. What a reference cites adds none.
- A language is refused if `not_met` could print like `met`, or `not_applies` like `applies`. If they
  only print alike with some name, the sections that negate that name have a gap.
- A section that cites a withheld one is withheld too. Unless it has a gap of its own, its notice lists
  the withheld sections that it cites directly, once each, in order of first mention. A report's
  "(for …)" lists only the sections that need that wording themselves.
- A letter or a digit that touches a section's name, as in `{name}0`, is a gap. Spaces and punctuation
  are fine.
- An extract adds the sections that its drafts and notices mention, and no others.
- A notice reads in an extract as it does on the whole page. A language's reports come in the order
  that the printed sections need them.
- In `--only`, any kind of space around a name is ignored, and accents match however they were typed.
  The names are checked after all the files, and the refusal gives the first that's at fault.
- Files are UTF-8. Control characters other than tabs and line ends are refused.
- A report also names the entry whose row places the argument, if that place asks for nothing of a
  feature that the form depends on, or for a tag that no row of the lacking entry has. Each such place
  gets its own line, even if its sentence has other gaps.
- A slot that only passes a feature on, as `{head}`, `{noun}` and `{predicates}` do, isn't named for
  it. Nor is a place named for a feature that it can't ask for, which is a built-in one or one that
  headings set, or for the case of an article in a verb's own row.
- One gap can hide others, such as the words that a missing pattern would use. They show once it's
  filled.
