// Why a word is listed as uncertain.
pub table Doubt | explanation: Str {
  acronym       | "it may be an acronym or part of a model code"
  code          | "it may be a model code, or a word joined to a number"
  unit          | "it may be a unit, or a size or model code"
  address       | "it may be an address, or two sentences with no space between them"
}
