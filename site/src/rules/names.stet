// The names that a producer gives to a recording's speakers, in place of those that are written.
import ./tokens { latest_edition }

pub type Name = Text where not it.is_empty()

// Its keys are names as they're written in the transcript.
pub type Names = Map<Text, Name>

pub fn called(names: Names, written: Text) -> Text { names.get(written) else written }

// Someone that the form lists, and each name that their turns are written under.
pub data Listed { key name: Text, written: List<Text> }

// What the form holds. `typed` goes by the name that's listed, so that a person who was made from
// two names is renamed as one.
pub data Renaming { saved: Names, typed: Map<Text, Text> = Map() }

pub fn Renaming.listed(self, written: [Text]) -> List<Listed> {
  var people = Map<Text, List<Text>>()
  for name in written { people.get_or_insert(called(@saved, name), []).push(name) }
  people.map((name, spellings) => Listed { name, written: spellings })
}

// Returns none if a listed speaker's name is blank. A name that was saved is kept even if its turns
// are gone, in case another correction brings them back.
pub fn Renaming.given(self, written: [Text]) -> Names? {
  var changed: Names = Map()
  for person in @listed(written) {
    typed = @typed.get(person.name) else continue
    changed[person.name] = try Name.of(tokens.speaker_named(typed, latest_edition))
  }

  var given: Names = Map()
  for name in written + @saved.keys() {
    latest = called(changed, called(@saved, name))
    if latest != name { given[name] = Name(latest) }
  }

  given
}

// Undo doesn't outlast a reload, so this is the way back from giving two people one name.
pub fn Renaming.separate(edit self, person: Str) {
  @saved.retain((_, name) => name != person)
  @typed.retain((name, _) => name != person)
}

// Each name of one word, with each longer name that begins or ends with it.
pub fn lookalikes(speakers: [Text]) -> List<(Text, Text)> {
  all = Set.of(speakers)
  var pairs = List<(Text, Text)>()
  for long in speakers {
    [first, .., last] = long.split(' ').list() else continue
    if all.has(first) { pairs.push((first, long)) }
    if all.has(last) and last != first { pairs.push((last, long)) }
  }

  pairs
}
