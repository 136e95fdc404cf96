import ./languages { Tag, WordSlot }

const settings = """
  language xx
  numbers 1_000,5
  money 1'000.5
  singular below_two
  feature gender m f
  feature case nom acc
  before vowel a É

  """

fn entry(text: Str, kind: Kind, name: Str) -> Entry {
  parse(settings + text).entries.get((kind, name)) else panic("it's in the text")
}

fn mistake(text: Str) -> Text {
  _ = parse(settings + text) catch e { return e.message }
  "no mistake"
}

test "settings are read, and each is needed once" {
  language = parse(settings)
  expect language.code == "xx" and language.singular == :below_two
  expect language.number_style.decimal == ',' and language.money_style.decimal == '.'
  expect language.sounds.get("é") == "vowel"
  expect parse("language xx") fails Invalid { line: 1, message: "the file has no `numbers` line" }
  expect parse(settings + "language yy") fails Invalid { line: 8, message: "this is already set" }
}

test "a noun has its own features, and a row for each form" {
  finger =
    entry("noun finger m, plural f\n  sg nom|acc = dito  # A comment\n\tpl = dita", :noun, "finger")
  expect finger.singular_features.get("gender") == "m"
  expect finger.plural_features.get("gender") == "f"
  expect finger.rows[0].tags[1] == Tag { category: "case", values: ["nom", "acc"] }
  expect finger.rows[0].pieces == [:text("dito")] and finger.rows.size == 2
}

test "a pattern has text, glue, arguments and words" {
  leaves =
    entry("verb leaves(who, what)\n" + `  positive = l’~{what acc}{ouvert @what}`, :verb, "leaves")
  expect leaves.rows[0].pieces == [
    :text("l’"),
    :glue,
    :argument(1, Map.of_pairs([("case", "acc")])),
    :word(WordSlot { name: "ouvert", features: Map(), agrees_with: 1 }),
  ]
}

test "a pattern that would lose a condition or an amount is refused" {
  expect mistake(`pattern rule(outcome, condition) = {outcome}`)
    == "`\{condition}` has to appear exactly once"
  expect mistake(each(`unit day(n) = a day`, `unit day(n) = {n}{n} days`))
    == "`\{n}` has to appear exactly once"
  expect mistake("verb pays(who, sum)\n positive = pays") == "`\{sum}` has to appear exactly once"
  expect mistake(`pattern rule(outcome) = {outcome}`) == "`rule` needs 2 parameters"
}

test "a unit's row that would change its amount is refused" {
  heading = each("unit day(n)", "currency CHF(n)")
  expect mistake("{heading} = {each(`x_{n}0`, `1{n}_x`, `{n}.50`, `{n}_000 x`, `x_-{n}`)}")
    == "the text beside `\{n}` would change the amount"
  expect mistake("{heading} = {each(`Fr._{n}.–`, `{n}_m²`, `{n} x 24_h`, `{n}`)}") == "no mistake"
}

test "wording that would hide a negation or a grouping is refused" {
  expect mistake("verb pays(who)\n {each("", "positive|negative")} = pays")
    == "a verb's row is either `positive` or `negative`"
  expect mistake("verb pays(who)\n positive = pays\n negative = pays")
    == "the positive and the negative have the same wording"
  expect mistake("pattern and = e\npattern or = e") == "`or` and `and` have the same wording"
}

// These come after the rows that use them.
const later_words = """
  word is
    sg = is
    pl = are
  word out = out
  word does
    positive = does
    negative = doesn’t
  word the
    vowel = l’~
  """

fn verb_mistake(positive: Str, negative: Str) -> Text {
  mistake("verb v(who, what)\n positive {positive}\n negative {negative}\n{later_words}")
}

test "a negative that could print like a positive is refused, however it's spelled" {
  (one, other) = each(
    (`= {is} out {what}`, `= {is sg} out {what}`),
    (`= {is} out {what}`, `= are {out} {what}`),
    (`= is out {what}`, `= Is_out ~{what}`),
    (`= is out {what}`, "= is o\u{ad}ut\u{200b} \{what}"),
    (`= is out {what acc}`, `= is out {what nom}`),
    (`= {the} out {what}`, `= l'out {what}`),
    (`sg = {is} {what}`, `pl = is {what}`),
    (`sg = {is pl} {what}`, `= are {what}`),
    (`sg = {is @what} {what}`, `= are {what}`),
    (`= {unsupplied} {what}`, `= {unsupplied} {what}`),
  )
  expect verb_mistake(one, other) == "the positive and the negative have the same wording"
  expect verb_mistake(other, one) == "the positive and the negative have the same wording"
}

test "a word's form goes by the sound after it, and not by the one after its row" {
  verb = "verb v(who)\n positive = l’out\n negative consonant = \{the} out"
  expect mistake("before consonant b\n{verb}\n{later_words}")
    == "the positive and the negative have the same wording"
}

test "a negation may be in the row, or in one of its words" {
  expect verb_mistake(`= {is} {what}`, `= {is} not {what}`) == "no mistake"
  expect verb_mistake(`= {does} {what}`, `= {does sg} {what}`) == "no mistake"
  expect verb_mistake(`= {is} {what}`, `= {is} {unsupplied} {what}`) == "no mistake"
}

test "no two connectives or headings may print alike" {
  names = ["and", "or", "all_of", "any_of", "not_all_of", "none_of"]
  (first, second) = (names[each(0..6)], names[each(0..6)])
  if first == second { return }
  expect mistake("pattern {first} = out\npattern {second} = {each(`{out}`, "OUT")}\n{later_words}")
    == "`{second}` and `{first}` have the same wording"
}

test "forms that would leave a choice to the program are refused" {
  expect mistake("noun car m = car") == "a noun's row needs `sg` or `pl`"
  expect mistake("noun car m\n sg = car\n sg acc = caren")
    == "no tag tells this row from the entry's row 1"
  expect mistake("noun car m\n sg = {each("", "_", "~")}") == "there's no wording after `=`"
  expect mistake("noun car m\nnoun car f") == "there's already a noun `car`"
  expect mistake("noun car m|f") == "`m|f` can only come before a row's `=`"
  expect mistake("noun car m, plural sg") == "a plural can't be `sg`"
  expect mistake("noun car m f") == "there are two tags for `gender`"
  expect mistake("before consonant a") == "`a` already has another sound"
  expect mistake("feature mood f") == "`f` is already a tag for `gender`"
}

test "a heading can't set a feature that a place asks for, whichever comes first" {
  heading = each("noun car m nom", "noun car m, plural nom", "unit day(n) nom", "currency C(n) nom")
  place = each(`phrase of(a, b) = {a} {b acc}`, `pattern item(condition) = {condition acc}`)
  expect parse("{settings}{heading}\n{place}") fails Invalid {
    line: 8,
    message: "a heading can't set `case`, since line 9 asks for it",
  }

  expect parse("{settings}{place}\n{heading}") fails Invalid {
    line: 9,
    message: "a heading can't set `case`, since line 8 asks for it",
  }
}

test "a place can't override a noun's gender, though a word's slot can choose one" {
  expect mistake("noun car m\n" + `phrase old(x) = {x f}`)
    == "a heading can't set `gender`, since line 9 asks for it"
  expect mistake("noun car m\n" + `phrase old(x) = {x acc} {vieux f}`) == "no mistake"
  expect mistake("feature life alive dead\nnoun dog m alive") == "no mistake"
}

test "slips of the pen are explained" {
  expect mistake("noun car n") == "the tag `n` hasn't been declared"
  expect mistake("word the\n m|sg = le") == "`m|sg` mixes two features"
  expect mistake("word the m = le") == "a word's tags go on its rows"
  expect mistake("word the\nm = le") == "expected a setting, an entry or an indented row"
  expect mistake(" m = le") == "an indented row needs an entry above it"
  expect mistake(`word a = {a}`) == "a word's forms can't have braces"
  expect mistake(`phrase p(x) = {x`) == "a `\{` isn't closed"
  expect mistake(`phrase p(x) = {x}}`) == "a `}` has no `\{`"
  expect mistake(`phrase p(x) = {x pl}`) == "`x` has a gender and a number of its own"
  expect mistake(`phrase p(x) = {x} {a @y}`) == "`y` isn't a parameter"
  expect mistake("verb v(x)\n positive = \{x}")
    == "leave out `\{x}`, since the clause places the subject"
  expect mistake("phrase p(x, x)") == "a parameter is repeated"
  expect mistake("pattern but = aber") == "there's no pattern named `but`"
  expect mistake("feature number dual") == "the feature `number` is built in"
}

test "in any pattern that's accepted, the guide's names stand for what the guide says" {
  (title, documented) =
    each(("rule", ["outcome", "condition"]), ("clause", ["subject", "predicates"]))
  names = [documented[0], documented[1], "x", "y"]
  (first, second) = (names[each(0..4)], names[each(0..4)])
  if first == second { return }
  text = "pattern {title}({first}, {second}) = \{{second}} \{{first}}"
  expect (mistake(text) == "no mistake") == (first != documented[1] and second != documented[0])
}

test "no kind of entry can be worded by characters that can't be seen" {
  row = each("noun car m\n sg", "verb v(who)\n positive", "word the", "pattern or")
  for code in 0x80..0x110000 {
    c = Char.of(u32(code)) else continue
    if not c.is_space() and not unicode.is_default_ignorable(c) { continue }
    for wording in ["{c}", "_{c} ~{c}"] {
      expect mistake("{row} = {wording}") == "there's no wording after `=`"
    }

    expect mistake("{row} = {c}a") == "no mistake"
  }
}

test "the shape of an apostrophe doesn't make a negative" {
  for shape in "’‘‛ʼʹ`´′＇".chars {
    expect verb_mistake(`= l'out {what}`, "= l{shape}out \{what}")
      == "the positive and the negative have the same wording"
  }
}

test "a reference's negative may not print like its positive, and other pairs may" {
  names = ["met", "not_met", "applies", "not_applies"]
  (first, second) = (names[each(0..4)], names[each(0..4)])
  if first == second { return }
  wording = each(`{n} {out}`, `{n acc}_OUT`)
  text =
    "pattern {first}(name) = \{name} out\npattern {second}(n)\n nom = no \{n}\n acc = {wording}"
  expect mistake("{text}\n{later_words}")
    == if first == "not_{second}" or second == "not_{first}" {
      "`{second}` and `{first}` have the same wording"
    } else {
      "no mistake"
    }
}

test "a pattern can't lose a section's name, or swap it with its condition" {
  title = each("met", "not_met", "applies", "not_applies")
  expect mistake("pattern {title}(name) = it") == "`\{name}` has to appear exactly once"
  expect mistake(`pattern definition(condition, name) = {name} if {condition}`)
    == "the parameters go in this order: `definition(name, condition)`"
}
