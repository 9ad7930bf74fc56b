// The second half of reading, which makes a transcript's words and stamps from its lines' tokens.
import ./clock { Seconds }
import ./editions { Edition }
import ./lines { Kind, Line }
import ./stamps { Stamp, Stamps }
import ./tokens { Token }
import ./transcript { Word, are_turns_numbered }

// Whoever speaks before any name is given.
const unnamed_speaker = "SPEAKER"

// No estimate could lie between a stamp and an earlier one, so such a transcript is refused.
pub data BackwardStamp { line_number: Int, seconds: Seconds, previous: Seconds }

// Where a word's first and last bytes are written, as offsets from the end of its line.
pub data Origin { line: Int, first: Int, last: Int }

pub data Scan {
  edition: Edition,
  words: List<Word>,
  // Only an old story needs these, to find where each of its words went.
  origins: List<Origin>,
  stamps: Stamps,
  // The end that was still to come when a cue or a range began, by the index of that one's stamp.
  open_ends: Map<Size, Seconds>,
}

// Tries `newest`, and then each edition before it. Returns none if they all refuse.
pub fn newest_scan(source: Str, newest: Edition) -> Scan? {
  for edition in Edition.all[..Int(newest) + 1].reversed() {
    found = scan(source, edition) catch _ { continue }
    return found
  }

  none
}

pub fn scan(source: Str, edition: Edition) -> Scan fails BackwardStamp {
  claim if succeeds {
    is_faithful(result.words, tokens_in(lines.of(source, edition)))
  }

  var reader = Reader {}
  found = lines.of(source, edition)
  for index, line in found {
    invariant reader.has_read(tokens_in(found[..index]))

    reader.begin_line(line.kind)
    for count, group in line.groups {
      invariant reader.has_read(tokens_in(found[..index]) + flat(line.groups[..count]))

      for at, token in group {
        invariant reader.has_read(
          tokens_in(found[..index]) + flat(line.groups[..count]) + group[..at]
        )

        reader.add(token)
      }
    }
  }

  // These ends aren't written on the last line.
  reader.unstamped_from = none
  reader.end_cue()
  reader.end_range()
  Reader { words, origins, stamps, open_ends, .. } = take reader
  Scan { edition, words, origins, stamps, open_ends }
}

type Reader {
  words: List<Word> = [],
  origins: List<Origin> = [],
  stamps: Stamps = Stamps(),
  // The end of the range that covers the words being read.
  range_end: Seconds? = none,
  cue_end: Seconds? = none,
  open_ends: Map<Size, Seconds> = Map(),
  cue_line_number: Int = 0,
  is_in_cue: Bool = false,
  speaker: Text = unnamed_speaker,
  follows_blank_line: Bool = false,
  // The position at which this line begins, until it has a stamp. It's kept for that stamp's
  // `lead`, which only corrections use.
  unstamped_from: Size? = none,
  line_number: Int = 0,
}

fn Reader.begin_line(edit self, kind: Kind) {
  @line_number += 1
  @unstamped_from = @words.size
  @is_in_cue = kind == :within_cue
  match kind {
    :paragraph_break => @follows_blank_line = true
    :cue(start, end) => @begin_cue(start, end)
    :prose | :within_cue => {}
  }
}

fn Reader.add(edit self, token: Token) {
  match token {
    :stamp(seconds) => @move_on_to(seconds)
    :range(start, end) => @begin_range(start, end)
    :speaker(name) => @speaker = name
    :word(text, from_end) => @add_word(text, from_end)
  }
}

fn Reader.begin_cue(edit self, start: Seconds, end: Seconds) {
  @move_on_to(start)
  @note_overlap(start)
  (@cue_end, @cue_line_number, @is_in_cue) = (end, @line_number, true)
}

fn Reader.begin_range(edit self, start: Seconds, end: Seconds) {
  if end < start {
    fail BackwardStamp { line_number: @line_number, seconds: end, previous: start }
  }

  @move_on_to(start)
  @note_overlap(start)
  @range_end = end
}

// Stamps a time that the text has reached, after the ends of any cue or range that's over by then.
fn Reader.move_on_to(edit self, seconds: Seconds) {
  // The end of a cue only matters if a silence follows it.
  if not @is_in_cue and @cue_end is some(end) and end < seconds { @end_cue() }
  @end_range_before(seconds)
  @stamp(seconds)
}

// A cue or a range has just been stamped at `start`, and another may still be open.
fn Reader.note_overlap(edit self, start: Seconds) {
  end = [@cue_end, @range_end].filter_map(open => open).min() else return
  if start < end { @open_ends[@stamps.all.size - 1] = end }
}

fn Reader.end_cue(edit self) {
  end = @cue_end.take() else return
  {
    @end_range_before(end)
    @stamp(end)
  } catch backward {
    fail BackwardStamp { ..backward, line_number: @cue_line_number }
  }
}

fn Reader.end_range_before(edit self, seconds: Seconds) {
  if @range_end is some(end) and end < seconds { @end_range() }
}

fn Reader.end_range(edit self) {
  if @range_end.take() is some(end) { @stamp(end) }
}

// Puts a stamp after the words so far, and does nothing else.
fn Reader.stamp(edit self, seconds: Seconds) {
  lead = @words.size - (@unstamped_from.take() else @words.size)
  if @stamps.add(Stamp { position: @words.size, seconds, lead }) { return }
  last = @stamps.all.last() else panic("a first stamp is never out of order")
  fail BackwardStamp { line_number: @line_number, seconds, previous: last.seconds }
}

fn Reader.add_word(edit self, text: Str, from_end: Int) {
  claim @words.flat_map(word => credited(word.text, word.speaker))
    == (old @words).flat_map(word => credited(word.text, word.speaker)) + credited(text, @speaker)
  claim if are_turns_numbered(old @words) { are_turns_numbered(@words) }
  claim @speaker == old @speaker
  claim if any byte in text.bytes { byte is not ('.' | ',' | ';' | ':' | '?' | '!') } {
    @words.size == (old @words).size + 1 and @words[@words.size - 1].text == text
  }

  var turn = 0
  if edit @words.last() is some(last) {
    is_new_turn = last.speaker != @speaker
    if not is_new_turn and transcript.is_lone_mark(text) {
      last.text.add(text)
      return
    }

    turn = if is_new_turn { last.turn + 1 } else { last.turn }
  }

  @words.push(Word {
    text,
    speaker: @speaker,
    written_name: @speaker,
    turn,
    follows_blank_line: @follows_blank_line,
  })

  @origins.push(Origin { line: @line_number, first: -from_end, last: text.size - 1 - from_end })
  @follows_blank_line = false
}

// The words are just the tokens' words, in order, and each is by whoever was last named. This goes
// by bytes, since a stray full stop is joined to the word before it.
pub spec fn is_faithful(words: [Word], found: [Token]) -> Bool {
  words.flat_map(word => credited(word.text, word.speaker)) == said_in(found)
    and are_turns_numbered(words)
}

spec fn credited(text: [u8], speaker: Text) -> [(u8, Text)] { text.map(byte => (byte, speaker)) }

spec fn said_in(found: [Token]) -> [(u8, Text)] {
  last = found.last() else return []
  before = found[..found.size - 1]
  if last is :word(text, _) {
    said_in(before) + credited(text, last_named(before))
  } else {
    said_in(before)
  }
}

spec fn last_named(found: [Token]) -> Text {
  last = found.last() else return unnamed_speaker
  if last is :speaker(name) { name } else { last_named(found[..found.size - 1]) }
}

pub spec fn tokens_in(found: [Line]) -> [Token] { found.flat_map(line => flat(line.groups)) }

spec fn flat(groups: [List<Token>]) -> [Token] { groups.flat_map(group => group) }

spec fn Reader.has_read(self, found: [Token]) -> Bool {
  is_faithful(@words, found) and @speaker == last_named(found)
}
