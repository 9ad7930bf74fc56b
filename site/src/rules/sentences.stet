// Where sentences end, going by a transcript's punctuation.
import unicode

const titles: List<Text> = [
  "mr.", "mrs.", "ms.", "dr.", "prof.", "rev.", "st.", "mt.", "capt.", "sgt.", "lt.", "gen.",
  "gov.", "sen.", "rep.", "vs.", "e.g.", "i.e.",
]

// `next` is the same speaker's next word, or none if they stop here.
pub fn ends_sentence(word: Str, next: Str?) -> Bool {
  (bare, _) = unicode.split_suffix_where(word, c => c is '"' | '\'' | '”' | '’' | '»' | ')' | ']')
  following = next else return not ends_with_any(bare, [",", ";", "-", "–", "—"])
  ends_with_any(bare, [".", "?", "!", "。", "؟", "।"])
    and not bare.ends_with("..")
    and not is_abbreviation(bare)
    and not starts_in_lower_case(following)
}

// A title or an initial, whose full stop ends nothing. "So did I." is a whole sentence, though.
pub fn is_abbreviation(word: Str) -> Bool {
  is_initial = word.size == 2 and word[0] is 'A'..='Z' and word[1] == '.' and word != "I."
  is_initial or titles.has(word.lower_ascii())
}

pub fn starts_in_lower_case(word: Str) -> Bool {
  word.first_chars(1).char_list().any(unicode.is_lower)
}

// Whether a sentence that runs from `first` to `last` is just a note, such as [long pause].
pub fn is_aside(first: Str, last: Str) -> Bool {
  (first.starts_with("[") and last.ends_with("]"))
    or (first.starts_with("(") and last.ends_with(")"))
}

fn ends_with_any(word: Str, endings: [Str]) -> Bool {
  endings.any(ending => word.ends_with(ending))
}
