// Where sentences end, going by a transcript's punctuation.
import unicode

// Names are read by these too, so they're part of every Edition. Add any others below.
const titles: List<Text> = [
  "mr.", "mrs.", "ms.", "dr.", "prof.", "rev.", "st.", "mt.", "capt.", "sgt.", "lt.", "gen.",
  "gov.", "sen.", "rep.", "vs.", "e.g.", "i.e.",
]

// These may come last in a sentence, as may letters with stops between them, such as "U.S.".
const short_forms: List<Text> = [
  "jr.", "sr.", "col.", "maj.", "cpl.", "pvt.", "det.", "fr.", "hon.", "inc.", "co.", "corp.",
  "ltd.", "ave.", "ft.", "jan.", "feb.", "aug.", "sept.", "oct.", "nov.", "dec.",
]

// Words that have a capital only because they begin a sentence, and "I".
const openers: List<Text> = [
  "I", "We", "You", "He", "She", "It", "They", "My", "Our", "His", "Her", "The", "A", "This",
  "That", "There", "And", "But", "So", "Or", "Then", "Now", "Because", "If", "In", "At", "When",
  "What", "Why", "How", "Well", "Yes", "Yeah", "No", "Oh", "Um",
]

// `next` is the same speaker's next word, or none if they stop here.
pub fn ends_sentence(word: Str, next: Str?) -> Bool {
  following = next else return not ends_with_any(bare(word), [",", ";", "-", "–", "—"])
  has_stop(word)
    and not starts_in_lower_case(following)
    and not (is_short_form(bare(word)) and is_name_or_number(following))
}

// Whether a speaker who broke off at `last` for someone else goes on with that sentence at `next`.
pub fn resumes(last: Str, next: Str) -> Bool {
  not has_stop(last)
    and (starts_in_lower_case(next)
      or ["--", "–", "—", "..", "…"].any(mark => next.starts_with(mark)))
}

// "I" has a capital wherever it comes, so after a comma it's guessed to go on with the sentence.
pub fn resumes_with_i(last: Str, next: Str) -> Bool {
  rest = bare(next).strip_prefix("I") else return false
  bare(last).ends_with(",")
    and (rest.starts_with("'")
      or rest.starts_with("’")
      or not rest.char_list().any(unicode.is_word_char))
}

pub fn has_stop(word: Str) -> Bool {
  text = bare(word)
  ends_with_any(text, [".", "?", "!", "。", "؟", "।"])
    and not text.ends_with("..")
    and not is_abbreviation(text)
}

fn bare(word: Str) -> Str {
  unicode.trim_where(word, c => is_quotation_mark(c) or c is '(' | ')' | '[' | ']')
}

fn is_quotation_mark(c: Char) -> Bool {
  c is '"' | '\'' | '“' | '”' | '„' | '‘' | '’' | '‚' | '«' | '»' | '‹' | '›'
}

// A turn without the asides and quotation marks at its edges. `first` is the index of the word that
// it begins in.
pub data Speech { first: Size, words: List<Text> }

// Returns none for a turn that's only asides and marks.
pub fn speech_in(turn: Str) -> Speech? {
  rest = after_asides(turn)
  said = before_asides(rest)
  if said.is_empty() { return none }
  Speech {
    first: turn[..turn.size - rest.size].count(" "),
    words: said.split(' ').list().map(word => copy word),
  }
}

pub fn Speech.opening(self) -> Str { @words[0] }

pub fn Speech.closing(self) -> Str { @words[@words.size - 1] }

pub fn Speech.last(self) -> Size { @first + @words.size - 1 }

fn after_asides(text: Str) -> Str {
  var rest = text
  loop {
    rest = unicode.split_prefix_where(rest, c => c == ' ' or is_quotation_mark(c)).1
    closer = if rest.starts_with("[") {
      "]"
    } else if rest.starts_with("(") {
      ")"
    } else {
      return rest
    }

    rest = rest.cut_text(closer).1 else return rest

    // The aside's own punctuation goes with it, but dots lead into the speech.
    if not rest.starts_with("..") {
      rest = unicode.split_prefix_where(rest, c => c is ',' | ';' | ':' | '.').1
    }
  }
}

fn before_asides(text: Str) -> Str {
  var rest = text
  loop {
    rest = unicode.split_suffix_where(rest, c => c == ' ' or is_quotation_mark(c)).0
    (opener, closer): (u8, u8) = if rest.ends_with("]") { ('[', ']') } else { ('(', ')') }
    (before, some(aside)) = rest.cut_last(opener) else return rest
    if aside.bytes.find(closer) != aside.size - 1 { return rest }
    rest = before
  }
}

fn is_short_form(word: Str) -> Bool {
  parts = word.trim_suffix(".").split('.').list()
  short_forms.has(word.lower_ascii())
    or (parts.size > 1
      and parts.all(part => part.size <= 2 and part.char_list().all(unicode.is_letter)))
}

fn is_name_or_number(word: Str) -> Bool {
  (start, _) = unicode.split_prefix_where(word, unicode.is_word_char)
  not start.is_empty() and not openers.has(start)
}

// A title or an initial, whose full stop ends nothing. "So did I." is a whole sentence, though.
pub fn is_abbreviation(word: Str) -> Bool {
  is_initial = word.size == 2 and word[0] is 'A'..='Z' and word[1] == '.' and word != "I."
  is_initial or titles.has(word.lower_ascii())
}

fn starts_in_lower_case(word: Str) -> Bool { word.first_chars(1).char_list().any(unicode.is_lower) }

// Whether a sentence that runs from `first` to `last` is just a note, such as [long pause].
pub fn is_aside(first: Str, last: Str, next: Str?) -> Bool {
  is_bracketed = (first.starts_with("[") and last.ends_with("]"))
    or (first.starts_with("(") and last.ends_with(")"))
  is_bracketed and not (next is some(following) and starts_in_lower_case(following))
}

fn ends_with_any(word: Str, endings: [Str]) -> Bool {
  endings.any(ending => word.ends_with(ending))
}
