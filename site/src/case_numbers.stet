// A list of case numbers, in words.
import locale
import ../../share/description { CaseNumber }

const max_named = 4

// Gives "#3, #5, and #8".
pub fn in_full(numbers: [CaseNumber]) -> Text { locale.list(labels(numbers)) }

// The same for a few, and "#3, #5, #8, and 9 more" for many. After some years, dozens of decisions
// may govern a case.
pub fn in_brief(numbers: [CaseNumber]) -> Text {
  if numbers.size <= max_named { return in_full(numbers) }
  named = labels(numbers[..max_named - 1])
  "{named.join(", ")}, and {numbers.size - named.size} more"
}

fn labels(numbers: [CaseNumber]) -> List<Text> { numbers.map(number => "#{number}") }
