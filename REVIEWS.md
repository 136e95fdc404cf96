# Reviews

## 2027-01-08, after `--only` was added
There are two small bugs. Each needs a translator's own entry, so the shipped languages show neither.
I found none in extracts.

### Bugs
**1. A noun that's always plural ignores its plural's gender.** Add this to it.lang:

    noun wall m pl, plural f
      pl = mura

`rule A covers(insurer, insured(wall))` should read "L’assicuratore copre le mura assicurate".
docs/LANGUAGES.md says that `pl` makes a noun plural whatever the rule says, and that `plural f` gives
its gender in the plural. The program prints "L’assicuratore copre **i** mura **assicurati**", with no
report and exit code 0. With `plural wall` in the rule, the draft is right.

**2. A sentence that opens with punctuation gets no capital.** In fr.lang, change one pattern to:

    pattern exception(condition) = (cette disposition ne s’applique pas {condition conditional})

`rule A covers(insurer, damage) unless stolen(key)` should give "(Cette disposition …", since NOTES.md
says that a sentence's first letter is capitalized unless it begins with a section's name. The program
prints "(cette disposition …". Likewise `pattern item(condition) = – {condition main}` gives
"1. – la clé a été volée."

### For the owner to decide
These are as documented, but could mislead. Each was run with fr.lang.
- **An extract can hide an amendment to `excludes`.** With `define G if stolen(key) excludes A`,
  `--only G` prints just G's condition. Nothing tells the reviewers that A has lost cover. Should a
  definition bring the rules that it excludes, or name them?
- **An extract can take two rounds with the translator.** With `rule A covers(insurer, damage) if
  stolen(boat) and @D` and `define D if stolen(bike)`, `--only A` reports just `boat`. `bike` holds A
  back too, but shows only once `boat` is supplied. Rule 5 in NOTES.md reads as if both were reported.
- **An extract prints sections that weren't named.** That's the open question in NOTES.md.
- **A row can cite the wrong section.** If `met` has `{name}.1`, then `@4` prints as "la condition
  4.1", with exit code 0, even when the page has a section 4.1.
- **A new unit can lose its "of".** With `unit week(n) f = {n} semaines`, `of(damage, 2 week)` prints as
  "le dommage 2 semaines", with exit code 0. That's an easy entry for a translator to write.
- **A row's own words can change the meaning.** All of these were drafted with exit code 0: a negative
  with no "not", an exception with no "unless", "EUR 5 millions", "EUR - 5/2", and the noun "clés et
  papiers" in a sentence with "ou". The two groupings of `of(of(a, b), c)` also read alike. Earlier
  tickets left such things to those who review the drafts.

### What else was tried, with nothing found
- 3,000 random policies against an independent model of an extract's sections, order, text, reports and
  exit code. They had gaps, exclusions, both layouts and names such as `4.1`, `-x`, `é` and `define`.
- Empty, unknown, repeated and non-UTF-8 names in `--only`, and widths from 0 to the largest integer.
- The sample policy, de.lang and fr.lang cut at every byte. None crashed. A file that's cut just before
  an `unless` is still a valid file, so it's drafted without that exception.
- Pipes as files, a page fed back in, a section or a language given twice, a full disk, odd line ends
  after a comment, and numbers such as `1,500`, `1 500` and `1e3`.
- 30,000 conditions in a sentence, 30,000 uses of `--only`, 200,000 exclusions, a circle of 100,000,
  20,000 entries in a language, a number of 2 million digits, and nesting at the limit and one past it.
  Each took under a second.
