// The references by which subtitles write a character, such as &amp; or &#233;.
import html
import ./editions { Edition }

pub data Piece { written: Str, said: Text }

pub fn read(text: Str, edition: Edition) -> Text {
  pieces(text, edition).map(piece => piece.said).join("")
}

pub fn pieces(text: Str, edition: Edition) -> List<Piece> {
  claim result.flat_map(piece => piece.written.bytes) == text
  claim every piece in result {
    piece.said == piece.written or (piece.written.starts_with("&") and piece.written.ends_with(";"))
  }

  var found = List<Piece>(), copied = 0, opened: Size? = none
  for at, byte in text.bytes {
    invariant if opened is some(from) { copied <= from < at and text[from] == '&' }

    if byte == '&' and not edition.reads_as_typed() { opened = at }
    if byte == ';' and opened.take() is some(from) and character(text[from + 1..at]) is some(said) {
      found.push(Piece { written: text[copied..from], said: text[copied..from] })
      found.push(Piece { written: text[from..at + 1], said })
      copied = at + 1
    }
  }

  found.push(Piece { written: text[copied..], said: text[copied..] })
  found
}

// HTML would also find "&not" in "Q&notes;", but there it's speech.
fn character(name: Str) -> Text? {
  number = name.strip_prefix("#") else return html.entity(name)
  _ = try if number.lower_ascii().strip_prefix("x") is some(hex) {
    hex.parse_digits(16)
  } else {
    number.parse_digits(10)
  }

  html.unescape("&{name};")
}
