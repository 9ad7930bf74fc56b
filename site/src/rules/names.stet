// The names that a producer gives to a recording's speakers, in place of those that are written.
import ./breaks
import ./editions { latest_edition }
import ./tokens
import ./transcript { Transcript, Word, are_turns_numbered }

pub type Name = Text where not it.is_empty()

// Its keys are names as they're written in the transcript.
pub type Names = Map<Text, Name>

pub fn called(names: Names, written: Text) -> Text { names.get(written) else written }

// The transcript as if each turn had been written with its speaker's new name. It isn't read again,
// since a lone mark that opens a turn could then join the word before it, and move every quote.
pub fn renamed(take tape: Transcript, given: Names) -> Transcript {
  claim result.is_renaming_of(old tape, given)
  claim if are_turns_numbered((old tape).words) { are_turns_numbered(result.words) }

  if tape.words.all(word => word.speaker == called(given, word.written_name)) {
    return Transcript { ..tape, names: given }
  }

  words = breaks.marked(with_speakers(tape.words, given))
  Transcript { words, stamps: tape.stamps, names: given }
}

fn with_speakers(take words: List<Word>, given: Names) -> List<Word> {
  claim are_turns_numbered(result)
  claim result.size == (old words).size and every at, word in old words {
    result[at].text == word.text
      and result[at].written_name == word.written_name
      and result[at].speaker == called(given, word.written_name)
  }

  for at in 0..words.size {
    invariant are_turns_numbered(words[..at])

    words[at].speaker = called(given, words[at].written_name)
    if at > 0 {
      is_new_turn = words[at].speaker != words[at - 1].speaker
      words[at].turn = words[at - 1].turn + if is_new_turn { 1 } else { 0 }
    }
  }

  words
}

// Someone that the form lists, and each name that their turns are written under.
pub data Listed { key name: Text, written: List<Text> }

// What the form holds. `typed` goes by the name that's listed, so that a person who was made from
// two names is renamed as one.
pub data Renaming { saved: Names, typed: Map<Text, Text> = Map() }

pub fn Renaming.listed(self, written: [Text]) -> List<Listed> {
  var people = Map<Text, List<Text>>()
  for name in written { people.get_or_insert(called(@saved, name), []).push(name) }
  people.map((name, spellings) => Listed { name, written: spellings })
}

// Returns none if a listed speaker's name is blank. A name that was saved is kept even if its turns
// are gone, in case another correction brings them back.
pub fn Renaming.given(self, written: [Text]) -> Names? {
  var changed: Names = Map()
  for person in @listed(written) {
    typed = @typed.get(person.name) else continue
    changed[person.name] = try Name.of(tokens.speaker_named(typed, latest_edition))
  }

  var given: Names = Map()
  for name in written + @saved.keys() {
    latest = called(changed, called(@saved, name))
    if latest != name { given[name] = Name(latest) }
  }

  given
}

// Undo doesn't outlast a reload, so this is the way back from giving two people one name.
pub fn Renaming.separate(edit self, person: Str) {
  @saved.retain((_, name) => name != person)
  @typed.retain((name, _) => name != person)
}

// Each name of one word, with each longer name that begins or ends with it.
pub fn lookalikes(speakers: [Text]) -> List<(Text, Text)> {
  all = Set.of(speakers)
  var pairs = List<(Text, Text)>()
  for long in speakers {
    [first, .., last] = long.split(' ').list() else continue
    if all.has(first) { pairs.push((first, long)) }
    if all.has(last) and last != first { pairs.push((last, long)) }
  }

  pairs
}
