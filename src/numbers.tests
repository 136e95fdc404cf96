fn restyled(text: Str, sample: Str) -> Text? {
  (try parse(text)).written(try Style.from_sample(sample))
}

test "a number takes each style's marks, and keeps its digits" {
  expect restyled("0", "1'000.5") == "0"
  expect restyled("999", "1'000.5") == "999"
  expect restyled("1000", "1'000.5") == "1'000"
  expect restyled("20'000.50", "1_000,5") == "20_000,50"
  expect restyled("0.000100", "1.000,5") == "0,000100"
  expect restyled("123456789012345678901234.05", "1,000.5") == "123,456,789,012,345,678,901,234.05"
}

test "a doubtful number is refused" {
  expect parse(
    each("", ".5", "5.", "007", "1'00", "'100", "1000'000", "1.2.3", "1.000'0", "-1", "1e3")
  ) is none
}

test "a style whose marks could be misread is refused" {
  expect Style.from_sample(each("1.000.5", "10000.5", "1.000'5", "1000.5", "")) is none
}

test "what's written in the staff's style reads back the same" (whole: u64, fraction: List<Digit>) {
  number = Number { whole: parse_digits("{whole}") else panic("these are digits"), fraction }
  expect parse(number.written(Style { thousands: '\'', decimal: '.' })) == number
}
