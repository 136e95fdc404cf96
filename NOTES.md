# Notes

## Open questions
There are none.

## Rules that must always hold
1. Every condition and every negation that I wrote appears in every language, or my file is refused.
   A reference appears under its exact name, and a "not" in any capitals is never taken for a name.
2. Every amount appears in every language, digit for digit, and nothing beside it adds a digit.
3. Combining clauses never changes when a rule applies, and no sentence mixes "and" with "or".
4. A reference, a negated fact and a fact with an amount anywhere after its subject never share a
   clause with another condition, before or after. Directly under a list's heading, each is an item of
   its own.
5. A missing word form is reported, unless it holds back no section that's printed. One gap may hide
   others until it's filled: a missing pattern hides the words that it would use, and in an extract a
   section's own gap hides those in what it cites. No form is guessed, or borrowed from another language.
6. An adjective is worded with the noun that I put it on, in every language.
7. A negative never prints like its positive, and no two connectives or lists' headings print alike.
8. A heading never overrides a feature that its place asks for, and never makes a plural singular. A
   noun that's always plural is worded the same whether or not my rule says `plural`.
9. A drafted section only cites sections that are drafted on the same page, and never itself, even
   through others.
10. An exclusion appears in every rule that it names, and in no other.
11. Every section that I name is in the extract once, and its draft or its notice reads exactly as it
    does on the whole page.

## Other rules

### Clauses and lists
- Conditions keep their written order. Neighboring facts share their subject wherever rule 4 allows,
  if it's written identically. `insured(of(a, b))` counts as identical to `of(insured(a), b)`.
  `luggage` and `plural luggage` don't, even in a language where the noun is always plural.
- Nothing is simplified. A group inside a group is its own list item, even with the same connective,
  `not not` prints both negations, and a reference is never expanded.
- A negated group is always a list, with an item for each member.
- Each exception is a sentence of its own, and its list is numbered from 1 again.
- A rule's exclusions come after its own exceptions, in the definitions' order, even if it already
  has the same exception. They count as that rule's references.
- Sections are printed in the order written, cited or not. Languages come in the command line's order,
  any number of them can be given, and items have the same numbers in all of them.

### Words
- Every noun is definite, and a subject is never an amount.
- A plural's gender applies whether the rule or the heading makes it plural, to a unit or a currency
  as to a noun.
- In any row, even the unit's or the currency's own, `@` gives an amount's number and its heading's
  gender. A `pl` in that heading wins over the `singular` setting.
- A sentence's first letter is capitalized, past any spaces, punctuation, symbols and invisible
  characters, unless a digit or a section's name comes before it. Numerals such as "½" and "Ⅳ" count
  as digits.

### Gaps
- Two amounts may have just a space between their numbers, unless the second begins with three
  digits. "CHF 500 30 Tage" is drafted, and "CHF 5 100 Tage" is withheld. A comma or a point with a
  space after it always separates numbers.
- A dash, a point or a comma just before a number changes it only at the start of a word, as in
  "(-5)", or after a digit, so "Fr.5" is drafted. Every shape of dash or apostrophe counts alike.
- A letter or a digit that touches a section's name, as in `{name}0`, is a gap. Beside a name or a
  number, "½" counts as a digit, and "Ⅳ" doesn't.
- A language is refused if `not_met` could print like `met`, or `not_applies` like `applies`. If they
  only print alike with some name, the sections that negate that name have a gap.
- The notice of a section with no gap of its own lists the withheld sections that it cites directly,
  once each, in order of first mention.
- A language's reports come in the order that the printed sections need them. A report's "(for …)"
  lists only the sections that need that wording themselves.
- Each place that's at fault, such as `{limit bare}` in a verb's row, gets its own report, even if its
  sentence has other gaps. One that only passes a feature on, as `{head}`, `{noun}` and `{predicates}`
  do, isn't named for it. Nor is a place named for a feature that it can't ask for, which is a built-in
  one or one that headings set, or for the case of an article in a verb's own row.

### Input
- Files are UTF-8. Control characters other than tabs and line ends are refused.
- Sections' names have to differ, and so do languages' codes. A name can't be just a keyword, which
  `define` and `excludes` aren't. Only `not` is refused with capitals too, even after `@` or
  `excludes`. The refusal gives that keyword's line, which may be below the line of `rule` or
  `define`. No space comes between `@` and its name.
- A file is refused if it cites an unknown name, if a section cites itself, even through others, or
  if an `excludes` names a definition, an unknown name or one rule twice. The refusal gives the line
  of that name. For a circle, it names each section on it, and gives the line of one of its references.
- Conditions, and phrases, can each be nested 100 levels deep, of which the fact or the reference
  itself is one. What a reference cites adds none.
- In `--only`, any kind of space around a name is ignored, and accents match however they were typed.
  The names are checked after all the files, and the refusal gives the first that's at fault.
