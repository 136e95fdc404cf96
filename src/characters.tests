fn answers(c: Char) -> (Bool, Bool, Bool) {
  (is_name_char(c), would_join_name(c), decides_capital(c))
}

test "each question about letters and digits has its own answers" {
  for c in "aé7".chars { expect answers(c) == (true, true, true) }
  for c in "٣½²".chars { expect answers(c) == (false, true, true) }
  expect answers('Ⅳ') == (false, false, true)
  for c in "ʼʹ\u{3164}_".chars { expect answers(c) == (true, false, false) }
  for c in " -'(§\u{200b}".chars { expect answers(c) == (false, false, false) }
}
