// Why a word is listed as uncertain.
pub table Doubt  | explanation: Str {
  dotless_i      | "its I became ı, but it may be foreign or typed without dots"
  word_spelling  | "the word list has it with both i and ı, or with a dot that it couldn't be given"
  acronym        | "it may be an acronym or part of a model code"
  code           | "it may be a model code, or a word joined to a number"
  unit           | "it may be a unit, or a size or model code"
  address        | "it may be an address, or two sentences with no space between them"
  name_spelling  | "its I isn't dotted as the listed name's is"
  sentence_start | "it may or may not start a sentence"
  emphasis       | "it's in a mixed-case sentence, and may be emphasis or a name"
  markup         | "a letter kept its case, since a browser would have read the other as markup"
}

pub fn doubt_if(is_doubtful: Bool, doubt: Doubt) -> Doubt? {
  if is_doubtful { doubt } else { none }
}
