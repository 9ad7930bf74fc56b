// Finds text that looks like a speaker's name but was read as speech, so that the form can say so.
// Unlike reading, this can afford to guess freely, since it changes no word.
import unicode
import ./editions { latest_edition }
import ./lines
import ./tokens { Token }

const longest_label = 8

pub data MissedName { line_number: Int, label: Text }

pub fn of(source: Str) -> List<MissedName> {
  var found = List<MissedName>()
  for index, line in lines.of(source, latest_edition) {
    if label_in(line.groups.flat_map(group => group)) is some(label) {
      found.push(MissedName { line_number: index + 1, label })
    }
  }

  found
}

// A turn may begin at the start of a line or after a stamp, but not straight after a name.
fn label_in(line: [Token]) -> Text? {
  var may_begin = true, is_after_name = false
  for at, token in line {
    match token {
      :speaker(_) => is_after_name = true
      :stamp(_) | :range(_, _) => may_begin = true
      :word(_, _) => {
        if may_begin and not is_after_name and opening_label(line[at..]) is some(label) {
          return label
        }

        (may_begin, is_after_name) = (false, false)
      }
    }
  }

  none
}

fn opening_label(line: [Token]) -> Text? {
  text = line[..min(line.size, longest_label)]
    .filter_map(token => if token is :word(word, _) { some(word) } else { none })
    .join(" ")
  for at, byte in text.bytes {
    is_in_time = text.bytes.get(at + 1)?.is_digit() == true
    if byte == ':' and not is_in_time {
      return if could_be_name(text[..at]) { text[..at + 1] } else { none }
    }
  }

  none
}

// It's one word, or neither end is in lower case. Numbers and asides don't count.
fn could_be_name(label: Str) -> Bool {
  initials = unicode
    .split_where(label.cut_text(" (").0, c => not unicode.is_word_char(c))
    .filter_map(word => word.char_list().first())
    .filter(unicode.is_letter)
  match initials {
    [] => false
    [_] => true
    [first, .., last] => not unicode.is_lower(first) and not unicode.is_lower(last)
  }
}
