# Reviews

## 2027-01-08, after `--only` was added
There are two small bugs. Each needs a translator's own entry, so the shipped languages show neither.
I found none in extracts.

### Bugs
**1. A noun that's always plural ignores its plural's gender.** Add this to it.lang:

    noun wall m pl, plural f
      pl = mura

`rule A covers(insurer, insured(wall))` should read "L’assicuratore copre le mura assicurate".
docs/LANGUAGES.md says that `pl` makes a noun plural whatever the rule says, and that `plural f` gives
its gender in the plural. The program prints "L’assicuratore copre **i** mura **assicurati**", with no
report and exit code 0. With `plural wall` in the rule, the draft is right.

**2. A sentence that opens with punctuation gets no capital.** In fr.lang, change one pattern to:

    pattern exception(condition) = (cette disposition ne s’applique pas {condition conditional})

`rule A covers(insurer, damage) unless stolen(key)` should give "(Cette disposition …", since NOTES.md
says that a sentence's first letter is capitalized unless it begins with a section's name. The program
prints "(cette disposition …". Likewise `pattern item(condition) = – {condition main}` gives
"1. – la clé a été volée."

### For the owner to decide
These are as documented, but could mislead. Each was run with fr.lang.
- **An extract can hide an amendment to `excludes`.** With `define G if stolen(key) excludes A`,
  `--only G` prints just G's condition. Nothing tells the reviewers that A has lost cover. Should a
  definition bring the rules that it excludes, or name them?
- **An extract can take two rounds with the translator.** With `rule A covers(insurer, damage) if
  stolen(boat) and @D` and `define D if stolen(bike)`, `--only A` reports just `boat`. `bike` holds A
  back too, but shows only once `boat` is supplied. Rule 5 in NOTES.md reads as if both were reported.
- **An extract prints sections that weren't named.** That's the open question in NOTES.md.
- **A row can cite the wrong section.** If `met` has `{name}.1`, then `@4` prints as "la condition
  4.1", with exit code 0, even when the page has a section 4.1.
- **A new unit can lose its "of".** With `unit week(n) f = {n} semaines`, `of(damage, 2 week)` prints as
  "le dommage 2 semaines", with exit code 0. That's an easy entry for a translator to write.
- **A row's own words can change the meaning.** All of these were drafted with exit code 0: a negative
  with no "not", an exception with no "unless", "EUR 5 millions", "EUR - 5/2", and the noun "clés et
  papiers" in a sentence with "ou". The two groupings of `of(of(a, b), c)` also read alike. Earlier
  tickets left such things to those who review the drafts.

### What else was tried, with nothing found
- 3,000 random policies against an independent model of an extract's sections, order, text, reports and
  exit code. They had gaps, exclusions, both layouts and names such as `4.1`, `-x`, `é` and `define`.
- Empty, unknown, repeated and non-UTF-8 names in `--only`, and widths from 0 to the largest integer.
- The sample policy, de.lang and fr.lang cut at every byte. None crashed. A file that's cut just before
  an `unless` is still a valid file, so it's drafted without that exception.
- Pipes as files, a page fed back in, a section or a language given twice, a full disk, odd line ends
  after a comment, and numbers such as `1,500`, `1 500` and `1e3`.
- 30,000 conditions in a sentence, 30,000 uses of `--only`, 200,000 exclusions, a circle of 100,000,
  20,000 entries in a language, a number of 2 million digits, and nesting at the limit and one past it.
  Each took under a second.

## 2027-01-08, a second look, at wording and reports
There's one more small bug. It needs a translator's own entry, and it withholds a draft but doesn't
change one. The code hasn't changed since the review above, so its two bugs still stand.

### Bug
**3. A word can't agree with a unit's own number.** Add this to fr.lang:

    unit year(count) m = {count}_{an @count}
    word an
      sg = an
      pl = ans

`rule A unoccupied_over(building, 2 year)` should read "Le bâtiment est inhabité pendant plus de 2 ans",
since docs/LANGUAGES.md says that `@` makes a word agree with that parameter's gender and number, and
no form is missing. The program accepts the file, withholds A with exit code 1, and reports ``word `an`
depends on `number`, which no noun or pattern has given it``. With `{an}`, the draft is right.

### For the owner to decide
None of these breaks a written rule. The first matters most, since it's in the shipped languages.
- **In German, an amount can spread to the condition after it.** `unless unoccupied_over(vehicle,
  30 day) or located_in(vehicle, garage)` gives "wenn das Fahrzeug länger als 30 Tage unbewohnt ist
  oder in der Garage ist", which can mean over 30 days in the garage too. The French can't: "est
  inhabité pendant plus de 30 jours ou est dans le garage". An earlier ticket stopped such a spread to
  the condition before, but let a later fact join. Should a fact with an amount always stand alone?
- **"Intentionally" can spread too.** As a list's item, `(leaves_open(driver, window) or
  causes_intentionally(driver, damage))` gives "Der Lenker lässt das Fenster offen oder verursacht den
  Schaden absichtlich". The last word could cover the window, as it can't in the other three languages.
- **Some easy slips in a language give a wrong draft, with exit code 0.**
  - A unit's rows needn't name a number, as a noun's must, so `unit year(count) m = {count}_an` prints
    "2 an", and no plural is reported missing.
  - A sound's tag goes by the word after the whole row. So `phrase new(head)`, with the rows `vowel =
    nouvel {head}` and `consonant = nouveau {head}`, words `locked(new(garage))` as "Le nouvel garage
    est fermé à clé".
  - `#` always starts a comment, so `sg = Formular #3` prints "das Formular".
- **A name can read as something else.** In German, `if @nicht` gives "wenn die Bedingung nicht erfüllt
  ist". With `--columns 20`, the name in `@2.` can wrap to the start of a row, like an item's number.
- **Two reports are hard to act on.** A French `noun bike` with no gender gets ``word `le` depends on
  `gender` ``, which doesn't name the noun. One missing `before` line is reported twice, for `hôpital`
  and for `hôpital.`, and each "(for …)" list has only some of the sections that wait for it.

### What else was tried, with nothing found
- 20,000 random rules against an independent model of their exact words: agreement, elision, shared
  subjects, lists, references and numbers in four styles. They used the shipped languages, with up to
  four rows removed. Each of the 6,208 that lacked a form was withheld, and the lacking entry reported.
- The same rules in one column, at widths from 1 to 60, had the same words and reports as when stacked.
- 12,000 runs with stray or swapped tokens, `~` and odd characters in the sample policy or a language.
  None crashed, and the exit code always matched the notices.
- Windows line ends, typed no-break spaces, a soft hyphen, a language with just its settings, files in
  the wrong order, a folder as a file, and a closed standard output.
- 20,000 conditions in a column, 5,000 rules with faulty entries, and deep phrases inside deep
  conditions, with and without gaps. The slowest took about a second.
