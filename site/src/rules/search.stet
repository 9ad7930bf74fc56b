// Finds a half-remembered phrase, whatever its capitals, accents and punctuation.
import text_search
import unicode
import ./transcript { Span, Word }

// A word that's all punctuation, such as a dash, has no key. `positions` says whose each key is.
pub type Index { keys: List<Text> = [], positions: List<Size> = [] }

pub fn Index.new(words: [Word]) -> Index {
  var index = Index {}
  for position, word in words {
    folded = key_of(word.text)
    if folded.is_empty() { continue }
    index.keys.push(folded)
    index.positions.push(position)
  }

  index
}

// The last word of the query may be unfinished.
pub fn Index.find(self, query: Str) -> List<Span> {
  wanted = unicode.words(query).map(word => key_of(word)).filter(word => not word.is_empty())
  var found = List<Span>()
  last = wanted.last() else return found
  for end in wanted.size..=@keys.size {
    start = end - wanted.size
    if @keys[end - 1].starts_with(last) and @keys[start..end - 1] == wanted[..wanted.size - 1] {
      found.push(Span { start: @positions[start], end: @positions[end - 1] + 1 })
    }
  }

  found
}

fn key_of(word: Str) -> Text {
  unicode.split_where(text_search.fold(word), c => not unicode.is_word_char(c)).join("")
}
