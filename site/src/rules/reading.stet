// Reads a pasted transcript, or a file of subtitles.
import unicode
import ./clock { Seconds }
import ./sentences
import ./stamps { Stamp, Stamps }
import ./tokens { Edition, Habits, latest_edition }
import ./transcript { Transcript, Word }

// Whoever speaks before any name is given.
pub const unnamed_speaker = "SPEAKER"

// A paragraph of this many words is broken at its next sentence, or else at twice as many.
const long_paragraph = 120

// No estimate could lie between a stamp and an earlier one, so such a transcript is refused.
pub data BackwardStamp { line_number: Int, seconds: Seconds, previous: Seconds }

pub fn read(source: Str, edition: Edition = latest_edition) -> Transcript fails BackwardStamp {
  Reader { words, stamps, .. } = scan(source, edition)
  Transcript { words: with_breaks(words), stamps }
}

// For each position in an edition's reading, where it is in the latest. This goes by where words
// are written. Comparing their text could mistake a name for the same word spoken beside it.
pub fn latest_positions(source: Str, edition: Edition) -> List<Size> fails BackwardStamp {
  (before, after) = (scan(source, edition).origins, scan(source, latest_edition).origins)
  before.map(origin => after.partition_point(other => other < origin)) + [after.size]
}

fn scan(source: Str, edition: Edition) -> Reader {
  var reader = Reader { edition }
  lines = source.lines()
  if lines.any(line => cue_times(line) is not none) {
    reader.add_subtitles(lines)
  } else {
    reader.add_prose(lines)
  }

  reader.end_range()
  reader
}

type Reader {
  edition: Edition,
  habits: Habits = Habits {},
  words: List<Word> = [],
  // Where each word is written, as its line and its offset from that line's end.
  origins: List<(Int, Int)> = [],
  stamps: Stamps = Stamps(),
  // The end of the range that covers the words being read.
  range_end: Seconds? = none,
  speaker: Text = unnamed_speaker,
  is_new_paragraph: Bool = true,
  line_number: Int = 0,
}

fn Reader.add_prose(edit self, lines: [Str]) {
  for index, line in lines {
    @line_number = index + 1
    if line.is_blank() { @is_new_paragraph = true }
    found = tokens.of_line(line, edit @habits, @edition)
    if tokens.opens_with_bare_stamp(line, found) { @habits.stamp_opens_line = true }
    for token in found { @add(token) }
  }
}

// Whatever is outside a cue, such as its number or the file's header, wasn't spoken.
fn Reader.add_subtitles(edit self, lines: [Str]) {
  are_labels_names = are_cues_labeled(lines, @edition)
  var cue_end: Seconds? = none, is_in_cue = false, first_line = 0
  for index, line in lines {
    @line_number = index + 1
    if cue_times(line) is some((start, end)) {
      // The end of a cue only matters if a silence follows it.
      if cue_end is some(seconds) and seconds < start { @add_stamp(seconds) }
      @add_stamp(start)
      (cue_end, is_in_cue, first_line) = (end, true, index + 1)
    } else if line.is_blank() {
      is_in_cue = false
    } else if is_in_cue {
      @add_cue_text(line, is_label_a_name: are_labels_names and index == first_line)
    }
  }

  if cue_end is some(seconds) { @add_stamp(seconds) }
}

fn Reader.add_cue_text(edit self, line: Str, is_label_a_name: Bool) {
  if line.trim().strip_prefix("<v ") is some(rest) {
    @speaker = unicode.upper(rest.cut('>').0.trim())
  }

  text = without_tags(line)
  labeled = if is_label_a_name {
    tokens.of_labeled_line(text, edit @habits, @edition)
  } else {
    none
  }

  found = labeled else tokens.of_line(text, edit @habits, @edition)
  for token in found { @add(token) }
}

fn Reader.add(edit self, token: tokens.Token) {
  match token {
    :stamp(seconds) => @add_stamp(seconds)
    :range(start, end) => @begin_range(start, end)
    :speaker(name) => @speaker = name
    :word(text, from_end) => @add_word(text, from_end)
  }
}

fn Reader.begin_range(edit self, start: Seconds, end: Seconds) {
  if end < start {
    fail BackwardStamp { line_number: @line_number, seconds: end, previous: start }
  }

  @add_stamp(start)

  // A range that's still open overlaps this one, so its end is dropped.
  @range_end = end
}

fn Reader.end_range(edit self) {
  if @range_end.take() is some(end) { @push_stamp(end) }
}

fn Reader.add_stamp(edit self, seconds: Seconds) {
  if @range_end is some(end) and end < seconds { @end_range() }
  @push_stamp(seconds)
}

fn Reader.push_stamp(edit self, seconds: Seconds) {
  if @stamps.add(Stamp { position: @words.size, seconds }) { return }
  last = @stamps.all.last() else panic("a first stamp is never out of order")
  fail BackwardStamp { line_number: @line_number, seconds, previous: last.seconds }
}

fn Reader.add_word(edit self, text: Str, from_end: Int) {
  var turn = 0
  if edit @words.last() is some(last) {
    is_new_turn = last.speaker != @speaker
    if not is_new_turn and text.bytes.all(byte => ".,;:?!".has(byte)) {
      last.text.add(text)
      return
    }

    turn = if is_new_turn { last.turn + 1 } else { last.turn }
    if is_new_turn { @is_new_paragraph = true }
  }

  @words.push(Word { text, speaker: @speaker, turn, starts_paragraph: @is_new_paragraph })
  @origins.push((@line_number, -from_end))
  @is_new_paragraph = false
}

// Reads "00:00:01,000 --> 00:00:04,000".
fn cue_times(line: Str) -> (Seconds, Seconds)? {
  [start, "-->", end, ..] = line.words().list() else return none
  (try clock.read(start), try clock.read(end))
}

// A few labels could be speech, as in "she said: no". If most cues have one, they're names.
fn are_cues_labeled(lines: [Str], edition: Edition) -> Bool {
  var cues = 0, labeled = 0
  for index, line in lines {
    if cue_times(line) is none { continue }
    cues += 1
    if lines.get(index + 1) is some(first) and tokens.has_label(without_tags(first), edition) {
      labeled += 1
    }
  }

  labeled >= 2 and 2 * labeled > cues
}

fn without_tags(line: Str) -> Text {
  var text = "", rest = line
  while rest.cut('<') is (before, some(tag)) and tag.cut('>') is (_, some(after)) {
    text.add(before)
    rest = after
  }

  text + rest
}

// Marks the end of each sentence, and breaks up long paragraphs.
fn with_breaks(take words: List<Word>) -> List<Word> {
  var paragraph_size = 0, sentence_start = 0
  for at in 0..words.size {
    follows_end = at > 0 and words[at - 1].ends_sentence
    if follows_end or (at > 0 and words[at - 1].turn != words[at].turn) { sentence_start = at }
    next = words.get(at + 1)
    next_in_turn = if next?.turn == words[at].turn { next?.text } else { none }
    is_end = sentences.ends_sentence(words[at].text, next_in_turn)
      or sentences.is_aside(words[sentence_start].text, words[at].text)

    edit word = words[at]
    word.ends_sentence = is_end
    if paragraph_size >= (if follows_end { long_paragraph } else { 2 * long_paragraph }) {
      word.starts_paragraph = true
    }

    paragraph_size = if word.starts_paragraph { 1 } else { paragraph_size + 1 }
  }

  words
}
