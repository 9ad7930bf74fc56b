import ./fixtures { story_from }
import ./reading

type Person = ann | lee | tom

fn Person.text(self) -> Text { @name.upper_ascii() }

// Sentences and paragraphs depend on how these begin and end, and on who says the next.
table Saying | text: Text {
  whole      | "We lost it."
  unstopped  | "We swam"
  broken_off | "I would never,"
  taken_up   | "have done it."
  aside      | "[laughs]"
  stamped    | "[0:05] No."
  spaced     | "So.\n"
  long       | "On and on it went. ".repeat(16)
}

type Exchange = List<(Person, Saying)> where it.size <= 8
data Recasting { ann: Person, lee: Person, tom: Person }

fn Recasting.of(self, person: Person) -> Person {
  match person {
    :ann => @ann
    :lee => @lee
    :tom => @tom
  }
}

fn Recasting.names(self) -> Names {
  changed = Person.all.filter(person => @of(person) != person)
  Map.of(changed, person => (person.text(), Name(@of(person).text())))
}

fn tape_of(exchange: [(Person, Saying)]) -> Transcript {
  reading.read(exchange.map(((person, saying)) => "{person.text()}: {saying.text}\n").join(""))
}

fn as_shown(tape: Transcript) -> Transcript {
  Transcript {
    words: tape.words.map(word => Word { ..word, written_name: "" }),
    stamps: tape.stamps,
  }
}

test "a recording is just as if its turns had their new names, whatever they were called before" (
  exchange: Exchange,
  earlier: Recasting,
  latest: Recasting,
) {
  tape = renamed(renamed(tape_of(exchange), earlier.names()), latest.names())
  retyped = tape_of(exchange.map(((person, saying)) => (latest.of(person), saying)))
  expect as_shown(tape) == as_shown(retyped)
}

test "a lone mark stays a word when its turn joins the one before, so that no quote moves" {
  var made = story_from(["Ann: We lost\nLee: ... the boat. We swam."], ["... the", "We swam."])
  made.rename_speakers(1, Recasting { ann: :ann, lee: :ann, tom: :tom }.names())
  expect made.quotes.keys().map(id => made.clip(id).text()) == ["... the", "We swam."]
  expect transcript.speakers(made.recordings[1].transcript.words) == ["ANN"]
}

type Sittings = List<Recasting> where it.size <= 4

test "renaming whoever the form lists, time after time, is like retyping their turns" (
  exchange: Exchange,
  sittings: Sittings,
) {
  var tape = tape_of(exchange), retyped = exchange
  written = transcript.speakers(tape.words)
  for sitting in sittings {
    typed = Map.of(Person.all, person => (person.text(), " {sitting.of(person).name} "))
    given = Renaming { saved: tape.names, typed }.given(written) else panic("no name is blank")
    tape = renamed(tape, given)
    retyped = retyped.map(((person, saying)) => (sitting.of(person), saying))
    expect as_shown(tape) == as_shown(tape_of(retyped))
  }
}

fn given_for_ann(typed: Text, written: [Text] = ["ANN"]) -> Names? {
  Renaming { saved: Map(), typed: Map.of([typed], text => ("ANN", text)) }.given(written)
}

test "a name is any text that isn't blank, and is spelled as a written one would be" {
  expect given_for_ann("o’neil\u{a0} the 3rd: [0:10]")?.get("ANN") == "O'NEIL THE 3RD: [0:10]"
  expect given_for_ann(each("", " \t", "\u{a0}\u{3000}")) is none
}

test "a blank name for someone who's no longer listed doesn't hold up the form" {
  expect given_for_ann("", written: ["TOM"])?.size == 0
}

test "a name outlasts its turns, and one that was only ever given isn't renamed if it's written" {
  saved: Names = Map.of(["LEE", "SPEAKER 1"], written => (written, Name("JO")))
  renaming = Renaming { saved, typed: Map.of(["JO"], listed => (listed, "Ann")) }
  given = renaming.given(["SPEAKER 1"]) else panic("no name is blank")
  expect ["SPEAKER 1", "LEE", "JO"].map(written => called(given, written)) == ["ANN", "ANN", "JO"]
}

test "a single word may be the person whose name it begins or ends" {
  expect lookalikes(["ANN LEE", "LEE", "ANN", "BO LEE", "JO JO", "JO"])
    == [("ANN", "ANN LEE"), ("LEE", "ANN LEE"), ("LEE", "BO LEE"), ("JO", "JO JO")]
  expect lookalikes(["ANN LEE PARK", "LEE", "ANN LEE", "AN", "ARK"]) == [("LEE", "ANN LEE")]
  expect lookalikes(["SPEAKER 1", "SPEAKER 2", "LEE", "ASHLEE"]) == []
}
