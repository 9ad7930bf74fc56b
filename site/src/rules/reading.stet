// Reads a pasted transcript, or a file of subtitles.
import ./breaks
import ./clock { Seconds }
import ./cues
import ./lines { Kind, Line }
import ./names { Names, called }
import ./overlaps
import ./stamps { Stamp, Stamps }
import ./tokens { Edition, Token, latest_edition }
import ./transcript { Transcript, Word }

// Whoever speaks before any name is given.
pub const unnamed_speaker = "SPEAKER"

// No estimate could lie between a stamp and an earlier one, so such a transcript is refused.
pub data BackwardStamp { line_number: Int, seconds: Seconds, previous: Seconds }

pub fn read(source: Str, edition: Edition = latest_edition) -> Transcript fails BackwardStamp {
  claim if succeeds {
    is_faithful(result.words, tokens_in(lines.of(source, edition)))
  }

  Reader { words, stamps, open_ends, .. } = scan(source, edition)
  Transcript { stamps: overlaps.marked(stamps, words, open_ends), words: breaks.marked(words) }
}

// The transcript as if each turn had been written with its speaker's new name. It isn't read again,
// since a lone mark that opens a turn could then join the word before it, and move every quote.
pub fn renamed(take tape: Transcript, given: Names) -> Transcript {
  claim result.is_renaming_of(old tape, given)
  claim if are_turns_numbered((old tape).words) { are_turns_numbered(result.words) }

  if tape.words.all(word => word.speaker == called(given, word.written_name)) {
    return Transcript { ..tape, names: given }
  }

  words = breaks.marked(with_speakers(tape.words, given))
  Transcript { words, stamps: tape.stamps, names: given }
}

fn with_speakers(take words: List<Word>, given: Names) -> List<Word> {
  claim are_turns_numbered(result)
  claim result.size == (old words).size and every at, word in old words {
    result[at].text == word.text
      and result[at].written_name == word.written_name
      and result[at].speaker == called(given, word.written_name)
  }

  for at in 0..words.size {
    invariant are_turns_numbered(words[..at])

    words[at].speaker = called(given, words[at].written_name)
    if at > 0 {
      is_new_turn = words[at].speaker != words[at - 1].speaker
      words[at].turn = words[at - 1].turn + if is_new_turn { 1 } else { 0 }
    }
  }

  words
}

// The words are just the tokens' words, in order, and each is by whoever was last named. This goes
// by bytes, since a stray full stop is joined to the word before it.
spec fn is_faithful(words: [Word], found: [Token]) -> Bool {
  words.flat_map(word => credited(word.text, word.speaker)) == said_in(found)
    and are_turns_numbered(words)
}

spec fn credited(text: [u8], speaker: Text) -> [(u8, Text)] { text.map(byte => (byte, speaker)) }

spec fn said_in(found: [Token]) -> [(u8, Text)] {
  last = found.last() else return []
  before = found[..found.size - 1]
  if last is :word(text, _) {
    said_in(before) + credited(text, last_named(before))
  } else {
    said_in(before)
  }
}

spec fn last_named(found: [Token]) -> Text {
  last = found.last() else return unnamed_speaker
  if last is :speaker(name) { name } else { last_named(found[..found.size - 1]) }
}

// The flags go by turns, to tell whether someone else spoke in a cut.
spec fn are_turns_numbered(words: [Word]) -> Bool {
  every at in 1..words.size {
    words[at].turn
      == words[at - 1].turn + if words[at].speaker == words[at - 1].speaker { 0 } else { 1 }
  }
}

spec fn tokens_in(found: [Line]) -> [Token] { found.flat_map(line => flat(line.groups)) }

spec fn flat(groups: [List<Token>]) -> [Token] { groups.flat_map(group => group) }

spec fn Reader.has_read(self, found: [Token]) -> Bool {
  is_faithful(@words, found) and @speaker == last_named(found)
}

// A transcript that was once accepted, but would be refused today, is read by the newest edition
// that accepts it. Saved quotes go on counting those words until it's corrected.
pub fn reread(source: Str) -> Transcript? {
  for edition in Edition.all.reversed() {
    tape = read(source, edition: edition) catch _ { continue }
    return tape
  }

  none
}

// For each word that a story saved under `edition` counted, the positions before and after it
// today. They're equal if it's no longer a word. This goes by where words are written. Comparing
// their text could mistake a name for the same word spoken beside it.
pub fn latest_positions(source: Str, edition: Edition) -> List<(Size, Size)>? {
  (before, after) = (try origins(source, edition), try origins(source, latest_edition))
  before.map(
    origin => (
      after.partition_point(other => (other.line, other.last) < (origin.line, origin.first)),
      after.partition_point(other => (other.line, other.first) <= (origin.line, origin.last)),
    )
  )
}

// Where a word's first and last bytes are written, as offsets from the end of its line.
data Origin { line: Int, first: Int, last: Int }

fn origins(source: Str, newest: Edition) -> List<Origin>? {
  (edition, reader) = try newest_scan(source, newest)
  texts = source.lines()
  if not cues.are_in(texts) { return reader.origins }
  reader.origins.map(origin => Origin {
    line: origin.line,
    first: -cues.from_end_as_written(texts[origin.line - 1], -origin.first, edition),
    last: -cues.from_end_as_written(texts[origin.line - 1], -origin.last, edition),
  })
}

fn newest_scan(source: Str, newest: Edition) -> (Edition, Reader)? {
  for edition in Edition.all[..Int(newest) + 1].reversed() {
    reader = scan(source, edition) catch _ { continue }
    return (edition, reader)
  }

  none
}

fn scan(source: Str, edition: Edition) -> Reader {
  claim if succeeds {
    is_faithful(result.words, tokens_in(lines.of(source, edition)))
  }

  var reader = Reader {}
  found = lines.of(source, edition)
  for index, line in found {
    invariant reader.has_read(tokens_in(found[..index]))

    reader.begin_line(line.kind)
    for count, group in line.groups {
      invariant reader.has_read(tokens_in(found[..index]) + flat(line.groups[..count]))

      for at, token in group {
        invariant reader.has_read(
          tokens_in(found[..index]) + flat(line.groups[..count]) + group[..at]
        )

        reader.add(token)
      }
    }
  }

  // These ends aren't written on the last line.
  reader.unstamped_from = none
  reader.end_cue()
  reader.end_range()
  reader
}

type Reader {
  words: List<Word> = [],
  origins: List<Origin> = [],
  stamps: Stamps = Stamps(),
  // The end of the range that covers the words being read.
  range_end: Seconds? = none,
  cue_end: Seconds? = none,
  // The end that was still to come when a cue or a range began, by the index of that one's stamp.
  open_ends: Map<Size, Seconds> = Map(),
  cue_line_number: Int = 0,
  is_in_cue: Bool = false,
  speaker: Text = unnamed_speaker,
  follows_blank_line: Bool = false,
  // The position at which this line begins, until it has a stamp.
  unstamped_from: Size? = none,
  line_number: Int = 0,
}

fn Reader.begin_line(edit self, kind: Kind) {
  @line_number += 1
  @unstamped_from = @words.size
  @is_in_cue = kind == :within_cue
  match kind {
    :paragraph_break => @follows_blank_line = true
    :cue(start, end) => @begin_cue(start, end)
    :prose | :within_cue => {}
  }
}

fn Reader.add(edit self, token: Token) {
  match token {
    :stamp(seconds) => @add_stamp(seconds)
    :range(start, end) => @begin_range(start, end)
    :speaker(name) => @speaker = name
    :word(text, from_end) => @add_word(text, from_end)
  }
}

fn Reader.begin_cue(edit self, start: Seconds, end: Seconds) {
  @add_start(start)
  (@cue_end, @cue_line_number, @is_in_cue) = (end, @line_number, true)
}

fn Reader.end_cue(edit self) {
  end = @cue_end.take() else return
  @stamp_after_range(end) catch stamp {
    fail BackwardStamp { ..stamp, line_number: @cue_line_number }
  }
}

fn Reader.begin_range(edit self, start: Seconds, end: Seconds) {
  if end < start {
    fail BackwardStamp { line_number: @line_number, seconds: end, previous: start }
  }

  @add_start(start)
  @range_end = end
}

fn Reader.add_start(edit self, seconds: Seconds) {
  @add_stamp(seconds)
  end = [@cue_end, @range_end].filter_map(open => open).min() else return
  if seconds < end { @open_ends[@stamps.all.size - 1] = end }
}

fn Reader.end_range(edit self) {
  if @range_end.take() is some(end) { @push_stamp(end) }
}

fn Reader.add_stamp(edit self, seconds: Seconds) {
  // The end of a cue only matters if a silence follows it.
  if not @is_in_cue and @cue_end is some(end) and end < seconds { @end_cue() }
  @stamp_after_range(seconds)
}

fn Reader.stamp_after_range(edit self, seconds: Seconds) {
  if @range_end is some(end) and end < seconds { @end_range() }
  @push_stamp(seconds)
}

fn Reader.push_stamp(edit self, seconds: Seconds) {
  lead = @words.size - (@unstamped_from.take() else @words.size)
  if @stamps.add(Stamp { position: @words.size, seconds, lead }) { return }
  last = @stamps.all.last() else panic("a first stamp is never out of order")
  fail BackwardStamp { line_number: @line_number, seconds, previous: last.seconds }
}

fn Reader.add_word(edit self, text: Str, from_end: Int) {
  claim @words.flat_map(word => credited(word.text, word.speaker))
    == (old @words).flat_map(word => credited(word.text, word.speaker)) + credited(text, @speaker)
  claim if are_turns_numbered(old @words) { are_turns_numbered(@words) }
  claim @speaker == old @speaker
  claim if any byte in text.bytes { byte is not ('.' | ',' | ';' | ':' | '?' | '!') } {
    @words.size == (old @words).size + 1 and @words[@words.size - 1].text == text
  }

  var turn = 0
  if edit @words.last() is some(last) {
    is_new_turn = last.speaker != @speaker
    if not is_new_turn and transcript.is_lone_mark(text) {
      last.text.add(text)
      return
    }

    turn = if is_new_turn { last.turn + 1 } else { last.turn }
  }

  @words.push(Word {
    text,
    speaker: @speaker,
    written_name: @speaker,
    turn,
    follows_blank_line: @follows_blank_line,
  })

  @origins.push(Origin { line: @line_number, first: -from_end, last: text.size - 1 - from_end })
  @follows_blank_line = false
}
