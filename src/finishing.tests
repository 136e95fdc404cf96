test "every space, punctuation mark and symbol is passed over for the capital" {
  for code in 0..=0x10ffff {
    c = Char.of(u32(code)) else continue
    if c.is_space() or unicode.is_punctuation_or_symbol(c) {
      expect capitalized("{c}la {c}voce") == "{c}La {c}voce"
    }
  }
}

test "numbers and names are each judged by their own neighbors, wherever they stand" {
  five = Fragment { text: "5", verbatim: :number(:unit, "day") }
  name = Fragment { text: "a_b", verbatim: :name(:met) }
  (gap, zero) = (Fragment { text: "_x_" }, Fragment { text: "0" })
  expect finish([name, gap, five, gap, name].reversed())
    == "a_b x 5 x a_b".replace(" ", no_break_space)
  expect finish([name, gap, five, zero].reversed()) fails Incomplete {
    gaps: [Gap { kind: :unit, name: "day", lack: :separation("a b x 50"), .. }],
  }

  expect finish([five, gap, name, zero].reversed()) fails Incomplete {
    gaps: [Gap { kind: :pattern, name: "met", lack: :joined_name("a_b"), .. }],
  }
}
