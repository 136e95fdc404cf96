# Notes

## Open questions
- SPEC.md gives no file formats and no vocabulary, so both are our own.

## Rules that must always hold
1. Every condition and every negation that I wrote appears in every language.
2. Every amount appears in every language, digit for digit.
3. Combining clauses never changes when a rule applies.
4. No sentence mixes "and" with "or", and no "not" can be read as covering the next condition.
5. A missing word form is reported. No form is guessed, or borrowed from another language.
