// What a later overruling has done to a decision.
import ../../share/description { CaseNumber }

pub table Harm | label: Str   | consequence: Str {
  overruled    | "Overruled"  | "so it no longer governs other cases"
  undermined   | "Undermined" | "though it still governs other cases"
}

pub data Setback { harm: Harm, by: CaseNumber }

// A decision that's overruled is undermined too, and is only said to be overruled.
pub fn Setback.of(overruled_by: CaseNumber?, undermined_by: CaseNumber?) -> Setback? {
  if overruled_by is some(by) { return Setback { harm: :overruled, by } }
  Setback { harm: :undermined, by: try undermined_by }
}

pub fn Setback.in_words(self) -> Text { "{@harm.label} by #{@by}" }
