// A factor is a fact that a case may have, which argues for claiming a credit or against it.

pub type FactorId = Int

pub table Side | label: Str {
  favorable    | "Favorable"
  unfavorable  | "Unfavorable"
}

// A form shows the message that follows each `where`.
pub type FactorName = Text
  where not it.is_blank() and it.char_count() <= 120, "Name the factor, in up to 120 characters."

pub type Guidance = Text where it.char_count() <= 500, "Keep the guidance to 500 characters."

// `guidance` tells a specialist when to tick the factor.
pub data Wording { name: FactorName, guidance: Guidance = "" }
