test "a digit, a sign or a point before a number changes it" {
  expect changes_next_number(each("1", "CHF_1'", "0.", "0,", "Art. 12 ", "1_", "CHF_-", "−", "a ."))
  expect not changes_next_number(each("", "CHF_", "Fr.", "Fr._", "Art. 12, ", "day-", "a – ", "l’"))
}

test "a digit after a number changes it, even beyond a mark" {
  expect changes_previous_number(each("0", ".50", ",5", "'000", "’000", "_000", " 0", "\u{200b}0"))
  expect changes_previous_number(each("²", " ½", "０"))
  expect not changes_previous_number(each("", ".", ".–", "%", "_m²", "_m2", ", 3 times", " (2)"))
}

test "two numbers need something between them that one number wouldn't have" {
  expect joins_numbers(each("", ".", ",", "'", "_"), "7")
  expect joins_numbers(" ", each("100", "100,5", "100_000"))
  expect not joins_numbers(" ", each("7", "30", "1_000"))
  expect not joins_numbers(each(", ", " CHF_", "% ", "/"), "100")
}

test "a letter or a digit changes a name that it touches, even past an invisible letter" {
  hidden = each("", "\u{3164}")
  for c in "a7½".chars {
    expect changes_name("{c}{hidden}", "") and changes_name("", "{hidden}{c}")
  }

  for c in "Ⅳʼ_-".chars { expect not changes_name("{c}{hidden}", "{hidden}{c}") }
}

const apostrophes = "'’‘‛ʼʹ`´′＇"
const dashes = "-‐‑‒–—―−﹣－"

test "no shape of apostrophe or dash can tie a digit to a number" {
  hidden = each("", "\u{ad}", "\u{2060}")
  for shape in (apostrophes + dashes).chars {
    mark = "{hidden}{shape}{hidden}"
    expect changes_next_number("1{mark}") and changes_previous_number("{mark}000")
    expect not changes_next_number("l{mark}") and not changes_previous_number("{mark}fach")
  }
}

test "a dash of any shape, or a point, changes a number wherever a word can begin" {
  opening = each("", "CHF ", "CHF_", "(", "a [", "«", "„", "\"")
  hidden = each("", "\u{2060}")
  for sign in (dashes + ".,").chars {
    expect changes_next_number("{opening}{hidden}{sign}{hidden}")
    expect not changes_next_number("{opening}{sign} ")
  }
}
