import ./fixtures { story_from }
import ./reading
import ./transcript { Transcript, Word }

type Person = ann | lee | tom

fn Person.text(self) -> Text { @name.upper_ascii() }

// Sentences and paragraphs depend on how these begin and end, and on who says the next.
table Saying | text: Text {
  whole      | "We lost it."
  unstopped  | "We swam"
  broken_off | "I would never,"
  taken_up   | "have done it."
  aside      | "[laughs]"
  stamped    | "[0:05] No."
  spaced     | "So.\n"
  long       | "On and on it went. ".repeat(16)
}

type Exchange = List<(Person, Saying)> where it.size <= 8
data Recasting { ann: Person, lee: Person, tom: Person }

fn Recasting.of(self, person: Person) -> Person {
  match person {
    :ann => @ann
    :lee => @lee
    :tom => @tom
  }
}

fn Recasting.names(self) -> Names {
  changed = Person.all.filter(person => @of(person) != person)
  Map.of(changed, person => (person.text(), Name(@of(person).text())))
}

fn tape_of(exchange: [(Person, Saying)]) -> Transcript {
  reading.read(exchange.map(((person, saying)) => "{person.text()}: {saying.text}\n").join(""))
}

fn as_shown(tape: Transcript) -> Transcript {
  Transcript {
    words: tape.words.map(word => Word { ..word, written_name: "" }),
    stamps: tape.stamps,
  }
}

test "a recording is just as if its turns had their new names, whatever they were called before" (
  exchange: Exchange,
  earlier: Recasting,
  latest: Recasting,
) {
  tape = reading.renamed(reading.renamed(tape_of(exchange), earlier.names()), latest.names())
  retyped = tape_of(exchange.map(((person, saying)) => (latest.of(person), saying)))
  expect as_shown(tape) == as_shown(retyped)
}

test "a lone mark stays a word when its turn joins the one before, so that no quote moves" {
  var made = story_from(["Ann: We lost\nLee: ... the boat. We swam."], ["... the", "We swam."])
  made.rename_speakers(1, Recasting { ann: :ann, lee: :ann, tom: :tom }.names())
  expect made.quotes.keys().map(id => made.clip(id).text()) == ["... the", "We swam."]
  expect transcript.speakers(made.recordings[1].transcript.words) == ["ANN"]
}
