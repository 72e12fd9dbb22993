fn centavos_in(text: Str) -> Int? { Reais.read(text)?.centavos }

test "an amount is read with or without its dots, centavos and sign" {
  expect centavos_in(each("1.500", "1500", "1.500,00", "1500,0", " R$ 1.500 ")) == 150_000
  expect centavos_in("1.234.567,89") == 123_456_789
  expect centavos_in("0,5") == 50 and centavos_in("0,05") == 5
}

test "an amount is read as browsers and spreadsheets write it, with a no-break space" {
  expect centavos_in(each("R$\u{a0}1.500,00", "\u{a0}R$ 1.500,00\u{a0}")) == 150_000
}

test "an amount that could be misread is refused" {
  expect centavos_in(each("12.50", "1,500", "1,500.00", "1234.567", ".500", "1,", ",5", "")) is none
  expect centavos_in(each("-5", "+5", "1,-5", "1 500", "99999999999999999999")) is none
}

test "a dot after a zero isn't taken to mark thousands" {
  expect centavos_in(each("0.500", "00.500", "012.500")) is none
}

// Tries every text of up to eight of these characters.
test "dots are only accepted just where the amount would be printed with them" {
  var texts: List<Text> = [""]
  for _ in 0..8 {
    texts = texts.flat_map(text => ["{text}0", "{text}5", "{text}."])
    for text in texts {
      if text.has('.') and Reais.read(text) is some(amount) { expect "{amount}" == "{text},00" }
    }
  }
}

test "an amount is read back from what it prints" (centavos: Size) {
  expect centavos_in("{Reais { centavos }}") == centavos
}

expect "{Reais { centavos: 123_456_705 }}" == "1.234.567,05"

test "the largest amounts can be added up" {
  largest = Reais { centavos: 70_000_000_000_000_000 }
  expect total(List.filled(1_000, largest)) == "700.000.000.000.000.000,00"
}
