test "sentences start level, items hang, and an amount stays whole" {
  lines = [
    Line { position: [], texts: ["äa bb cc dd ee:", "x:"] },
    Line { position: [1], texts: ["aa bb cc.", "y CHF\u{a0}1'000'000."] },
    Line { position: [], texts: ["a.", "z."] },
  ]
  expect side_by_side(["de", "fr"], lines, 10) == """

    de         | fr
    -----------+--------------------
    äa bb cc   | x:
    dd ee:     |
      1. aa bb |   1. y
         cc.   |      CHF\u{a0}1'000'000.
    -----------+--------------------
    a.         | z.

    """
}

test "no width loses a word" (width: u8, left: List<u16>, right: List<u16>) {
  texts = [left, right].map(words => words.map(word => "{word} ").join("") + "end")
  rows = side_by_side(["de", "fr"], [Line { position: [1, 2], texts }], width).lines()
  for column in 0..2 {
    cells = rows[2..].filter_map(row => row.split('|').get(column))
    expect cells.join(" ").words().list().join(" ") == "1.2. {texts[column]}"
  }
}
