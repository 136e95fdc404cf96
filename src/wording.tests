import ./characters { no_break_space }
import ./language_file
import ./outlines { Sentence }
import ./rule_file
import ./tests/samples { small_italian }

// Returns the fact's sentence, or else its gaps.
fn worded(fact: Str, more_entries: Str = "", ending: Frame = :full_stop) -> Text {
  worded_in(small_italian + more_entries, fact, ending)
}

fn worded_in(source: Str, fact: Str, ending: Frame = :full_stop) -> Text {
  language = language_file.parse(source)
  :rule(rule) = rule_file.parse("rule r {fact}").sections[0] else panic("it's a rule")
  sentence = Sentence.of(:fact(rule.outcome))
  word_sentence(language, :statement, [:sentence(sentence)], ending) catch e {
    e.gaps.map(gap => gap.message()).join("; ")
  }
}

test "articles, verbs and participles agree with the subject" {
  expect worded("broken(door)") == "La porta è rotta."
  expect worded("not broken(car)") == "L’auto non è rotta."
  expect worded("broken(finger)") == "Il dito è rotto."
  expect worded("broken(plural finger)") == "Le dita sono rotte."
  expect worded("broken(scissors)") == "Le forbici sono rotte."
}

test "a phrase takes its head's gender, and a word can agree with an object" {
  expect worded("broken(of(finger, door))") == "Il dito della porta è rotto."
  expect worded("leaves_broken(finger, door)") == "Il dito lascia rotta la porta."
}

test "an amount selects its unit's form" {
  expect worded("costs(door, 1 hour)") == "La porta costa 1\u{a0}ora."
  expect worded("costs(door, 1000.50 hour)") == "La porta costa 1\u{a0}000,50\u{a0}ore."
  expect worded("costs(door, CHF 1000.50)") == "La porta costa CHF\u{a0}1'000.50."
}

test "a word can agree with an amount" {
  verb = "verb counts(who, time)\n positive = conta \{time} \{rotto @time}"
  expect worded("counts(finger, 1 hour)", verb) == "Il dito conta 1\u{a0}ora rotta."
  expect worded("counts(finger, 2 hour)", verb) == "Il dito conta 2\u{a0}ore rotte."
}

// The word `agreed` prints its own features, once for each parameter of a verb and of a phrase.
const agreeing = """
  word agreed
    sg m = sg-m
    sg f = sg-f
    pl m = pl-m
    pl f = pl-f
  verb v(who, what)
    positive = \{agreed @who} \{what plain} \{agreed @what}
  phrase p(head, other) = \{head} \{agreed @head} \{other plain} \{agreed @other}

  """

fn agreements(sentence: Str) -> List<Text> {
  sentence.trim_suffix(".").words().filter(word => word.has('-')).map(word => "{word}")
}

test "`@` gives an amount's number and gender in every row that has it as a parameter" {
  (setting, digits, number) = each(
    ("one", "0", "pl"),
    ("one", "1", "sg"),
    ("one", "1.5", "pl"),
    ("one", "2", "pl"),
    ("below_two", "0", "sg"),
    ("below_two", "1.5", "sg"),
    ("below_two", "2", "pl"),
  )
  (tags, own) = each(
    ("m", "{number}-m"),
    ("f", "{number}-f"),
    ("m, plural f", if number == "sg" { "sg-m" } else { "pl-f" }),
    ("m pl, plural f", "pl-f"),
  )
  (kind, amount) = each(("unit", "{digits} u"), ("currency", "u {digits}"))
  source = small_italian.replace("singular one", "singular {setting}")
    + "{agreeing}{kind} u(n) {tags} = \{n} \{agreed @n}"
  expect agreements(worded_in(source, "v(p(door, {amount}), {amount})"))
    == ["sg-f", own, own, "sg-f", own, own]
}

test "`@` gives a noun's number and gender in every row that has it as a parameter" {
  (noun, own) =
    each(("door", "sg-f"), ("finger", "sg-m"), ("plural finger", "pl-f"), ("scissors", "pl-f"))
  source = small_italian
    .replace(`{subject plain}`, `{subject plain} {agreed @subject}`)
    .replace(`{noun}`, `{noun} {agreed @noun}`)
  expect agreements(worded_in(source + agreeing, "v(p({noun}, {noun}), {noun})"))
    == List.filled(8, "{own}")
}

test "what a word in a unit's row really lacks is reported" {
  row = `= {n}_{rotto @n}`
  expect worded("costs(door, 2 u)", "unit u(n) m {row}") == "word `rotto` has no form for `pl m`"
  expect worded("costs(door, 2 u)", "unit u(n) {row}")
    == "word `rotto` depends on `gender`, which no noun or pattern has given it"
}

test "what a slot asks for wins over what its row was given" {
  entries = """
    phrase feminine(head) = \{head} \{rotto f}
    phrase oblique(head) = \{head di}
    noun pipe f
      sg plain = pipa
      sg di = pipae
    """
  expect worded("broken(feminine(finger))", entries) == "Il dito rotta è rotto."
  expect worded("broken(oblique(pipe))", entries) == "La pipae è rotta."
}

test "an amount takes no gender from its subject, and no case from its head" {
  entries = "unit mile(n)\n f = \{n}_miglia\nunit step(n)\n plain = \{n}_passi"
  expect worded("costs(door, 2 mile)", entries)
    == "unit `mile` depends on `gender`, which no noun or pattern has given it"
  expect worded("broken(near(door, 2 step))", entries)
    == "unit `step` depends on `case`, which no noun or pattern has given it, "
      + "and phrase `near` places `other` with no `case`"
}

// Unicode counts `ʼ` as a letter. The last three are an invisible space, a symbol with a modifier,
// and a bullet that was pasted from a word processor.
const opening_marks: List<Text> = [
  "",
  "(",
  "– ",
  "«_",
  "_",
  "§",
  "'",
  "ʼ",
  "\u{200b}",
  "⚠\u{fe0f}",
  "\u{f0b7}",
]

test "only a sentence's first letter is capitalized, and not after a digit or a name" {
  marks = each(opening_marks) + each(opening_marks)
  (row, expected) = each(
    (`la (voce) {name} vale`, "La (voce) paid vale"),
    (`è {name}`, "È paid"),
    (`La voce {name}`, "La voce paid"),
    (`2a voce {name}`, "2a voce paid"),
    (`½ voce {name}`, "½ voce paid"),
    (`Ⅳ voce {name}`, "Ⅳ voce paid"),
    (`{name} vale`, "paid vale"),
  )
  language = language_file.parse("{small_italian}pattern met(name) = {marks}{row}")
  expect word_sentence(language, :met, [:name("paid", :met)], :full_stop)
    == "{marks.replace("_", no_break_space)}{expected}."
}

test "a missing form isn't replaced by one that's there" {
  expect worded("broken(plural door)") == "noun `door` has no form for `pl`"
  expect worded("not costs(door, CHF 5)") == "verb `costs` has no form for `sg negative`"
  expect worded("broken(of(door, car))") == "word `the` has no form for `di sg f vowel`"
  expect worded("costs(door, EUR 5)") == "currency `EUR` is missing"
}

test "an argument that a pattern has no place for isn't dropped" {
  expect worded("broken(door, CHF 5)") == "verb `broken` needs 2 parameters to match the rules"
}

test "no gender, case or sound is taken from a neighbor, or guessed" {
  no_gender = "depends on `gender`, which no noun or pattern has given it"
  expect worded("leaves_broken(finger, engine)")
    == "word `rotto` {no_gender}; word `the` {no_gender}"
  expect worded("broken(near(car, door))")
    == "word `the` depends on `case`, which no noun or pattern has given it, "
      + "and phrase `near` places `other` with no `case`"
  expect worded("broken(hotel)")
    == "word `the` depends on how `hotel` begins, which no `before` line says"
}

test "all the causes are reported at once, without what follows from them" {
  expect worded("sinks(door, old(boat), 3 week)")
    == "verb `sinks` is missing; phrase `old` is missing; noun `boat` is missing; unit `week` is missing"
}

fn read_alike(first: Str, second: Str) -> Bool {
  first.lower_ascii().replace(" ", "") == second.lower_ascii().replace(" ", "")
}

// Some of these print "parla della porta" with words of their own, and some with the article's.
test "a negated fact is worded just when it reads differently from the plain one" {
  words = List.filled_by(2, _ => each("parla ", "parla del", "parla Del ", "non parla "))
  rows = words.map(start => start + each(`{what plain}`, `{what di}`))
  prints = rows.map(row => worded("v(car, door)", "verb v(who, what)\n positive = {row}"))
  verb = "verb v(who, what)\n positive = {rows[0]}\n negative = {rows[1]}"
  if read_alike(words[0], words[1]) {
    expect worded("not v(car, door)", verb) fails language_file.Invalid { .. }
  } else if read_alike(prints[0], prints[1]) {
    expect worded("not v(car, door)", verb)
      == "verb `v` has a negative that would read like its positive"
  } else {
    expect worded("not v(car, door)", verb) == prints[1]
  }
}

test "a negated fact doesn't need its positive's forms" {
  verb = "verb v(who)\n negative = non va\n" + each("", ` positive = {unsupplied}`)
  expect worded("not v(car)", verb) == "L’auto non va."
}

test "a negation is judged by the word that really follows it" {
  verb = """
    before stop .
    verb v(who, what)
      positive stop = parla \{what di}
      negative stop = parla del\{what plain}
    """
  expect worded("not v(car, door)", verb)
    == "verb `v` has a negative that would read like its positive"
  expect worded("not v(car, door)", verb, :colon) == "pattern `colon` is missing"
}

test "a word's unknown sound isn't taken from its row" {
  expect worded("v(car)", "before vowel .\nverb v(who)\n positive vowel = vede \{the plain} hotel")
    == "word `the` depends on how `hotel.` begins, which no `before` line says"
}

// What the reports say of places, in alphabetical order and each just once.
fn blamed(fact: Str, more_entries: Str) -> List<Text> {
  var found = Set<Text>()
  for report in worded(fact, more_entries).split_text("; ") {
    for place in report.split_text(", and ").list()[1..] { found.add(place) }
  }

  found.keys().sorted()
}

test "every place that's at fault in a sentence is named, whatever else it lacks" {
  places = ["phrase `p` places `c`", "verb `v` places `a`", "verb `v` places `b`"]
  tags = places.map(_ => each("plain", "", "odd"))
  entries = """
    feature case odd
    unit step(n)
      plain = \{n}_passi
    phrase red(head) = \{head} rossa
    phrase p(head, c) = \{head} presso \{c {tags[0]}}
    verb v(who, a, b)
      positive = vede \{a {tags[1]}} con \{b {tags[2]}}
    """
  var expected = List<Text>()
  for at, tag in tags {
    if tag == "" { expected.push("{places[at]} with no `case`") }
    if tag == "odd" { expected.push("{places[at]} as `odd`") }
  }

  subject = each("car", "boat", "plural door", "engine", "hotel")
  argument = each("red(door)", "2 step")
  expect blamed("v({subject}, p(red(door), {argument}), {argument})", entries) == expected
}

test "a place is named for each of its faults, even if the noun has no gender" {
  entries = """
    feature case odd
    feature length short long
    unit step(n)
      plain short = \{n}_p.
    verb v(who, what)
      positive = vede \{what}
      negative = non vede \{what odd long}
    """
  place = "verb `v` places `what`"
  expect blamed("v(car, 2 step)", entries) == ["{place} with no `case`", "{place} with no `length`"]
  expect blamed("not v(car, 2 step)", entries) == ["{place} as `long`", "{place} as `odd`"]
  expect blamed("v(car, engine)", entries) == ["{place} with no `case`"]
}

test "a missing noun doesn't hide the fault of its own place" {
  expect worded("costs(car, boat)")
    == "word `the` depends on `case`, which no noun or pattern has given it, "
      + "and verb `costs` places `amount` with no `case`; noun `boat` is missing"
}

test "a place that asks for nothing hides no other report" {
  expect worded("broken(near(hotel, door))")
    == "word `the` depends on how `hotel` begins, which no `before` line says; "
      + "word `the` depends on `case`, which no noun or pattern has given it, "
      + "and phrase `near` places `other` with no `case`"
}

test "a tag is traced to the slot that asked for it last" {
  entries = """
    noun pipe f
      sg plain = pipa
    word such
      plain = tale
    phrase red(head) = \{head} rossa
    phrase oblique(head) = \{head di}
    phrase fixed(head) = \{head} \{such di}
    phrase agreeing(head) = \{head} \{such @head}
    """
  expect blamed("broken(of(car, red(pipe)))", entries) == ["phrase `of` places `owner` as `di`"]
  expect blamed("broken(of(car, oblique(pipe)))", entries)
    == ["phrase `oblique` places `head` as `di`"]
  expect worded("broken(of(car, fixed(door)))", entries) == "word `such` has no form for `di`"
  expect worded("broken(agreeing(door))", entries)
    == "word `such` depends on `case`, which no noun or pattern has given it"
}

test "a sentence's place is named for a verb's mood, but not for a case in the verb's own words" {
  entries = """
    feature mood real unreal
    word goes
      real = va
    verb moves(who)
      positive = \{goes}
    verb eats(who)
      positive = mangia \{the} pane
    """
  expect blamed("moves(car)", entries) == ["pattern `statement` places `outcome` with no `mood`"]
  expect worded("eats(car)", entries)
    == "word `the` depends on `case`, which no noun or pattern has given it"
}

test "a place inside an entry that lacks a feature is named too" {
  verb = "feature mood real unreal\nverb v(who, what)\n positive real = vede \{what plain}"
  expect blamed("v(car, near(door, car))", verb) == [
    "pattern `statement` places `outcome` with no `mood`",
    "phrase `near` places `other` with no `case`",
  ]
  expect worded("v(car, boat)", verb) == worded("v(car, door)", verb)
}

test "no place is blamed for what a missing entry or plural leaves open" {
  expect worded("leaves_broken(car, boat)") == "noun `boat` is missing"
  expect worded("leaves_broken(car, plural door)") == "noun `door` has no form for `pl`"
  expect worded("broken(beside(car, door))") == "phrase `beside` is missing"
}
