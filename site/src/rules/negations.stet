// Guesses whether a word turns a sentence's meaning around.
import unicode

const negations: List<Text> = [
  "no", "not", "never", "none", "nobody", "nothing", "neither", "nor", "cannot",
]

const apostrophes: List<Text> = ["’", "‘", "‛", "ʼ", "ʻ", "′", "´", "`", "＇"]

// Punctuation may have no space beside it, as in "was—not", so each part of the word is tried.
pub fn is_in(word: Str) -> Bool {
  var plain = unicode.lower(word)
  for apostrophe in apostrophes { plain = plain.replace(apostrophe, "'") }
  unicode
    .split_where(plain, c => c != '\'' and not unicode.is_letter(c))
    .map(part => unicode.trim_where(part, c => c == '\''))
    .any(part => negations.has(part) or part.ends_with("n't"))
}
