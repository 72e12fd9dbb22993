// An amount of money, as it's written in Brazil. The page's own number fields go by the reader's
// language, where "1.500" could be taken for one and a half.
import unicode

pub type Reais { pub readonly centavos: Size }

pub Reais is Shown {
  fn text(self) -> Text { written(@centavos) }
}

// The sum is wider than any one amount, so that no amounts can make it overflow.
pub fn total(amounts: [Reais]) -> Text {
  var sum: i128 = 0
  for amount in amounts { sum += amount.centavos }
  written(sum)
}

// Gives "1.234,50".
fn written(centavos: i128) -> Text {
  var whole = centavos / 100, groups = ""
  while whole >= 1_000 {
    groups = ".{Int(whole % 1_000).zero_pad(3)}{groups}"
    whole /= 1_000
  }

  "{whole}{groups},{Int(centavos % 100).zero_pad(2)}"
}

// An amount is saved as it prints, so this has to go on reading whatever `written` has ever given.
pub Reais is FromText {
  misfit = "must be an amount in reais, such as 12.500,00"

  fn read(text: Str) -> Reais? {
    amount = unicode.trim(unicode.trim(text).strip_prefix("R$") else text)
    (whole, decimals) = amount.cut(',')
    reais = try read_whole(whole)
    centavos = try read_centavos(decimals else "00")
    sum = try (try reais.checked_mul(100)).checked_add(centavos)
    Reais { centavos: try Size.of(sum) }
  }
}

// Dots are optional, but have to mark thousands, so that "12.50" and "0.500" are refused and not
// misread.
fn read_whole(text: Str) -> Int? {
  groups = text.split('.').list()
  if groups.size > 1 {
    is_grouped = 1 <= groups[0].size <= 3 and groups[1..].all(it => it.size == 3)
    if not is_grouped or text.starts_with("0") { return none }
  }

  text.replace(".", "").parse_digits(10)
}

fn read_centavos(text: Str) -> Int? {
  digits = try text.parse_digits(10)
  match text.size {
    1 => digits * 10
    2 => digits
    else => none
  }
}
