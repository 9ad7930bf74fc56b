// Marks a transcript's sentences and paragraphs. sentences.stet has the rules for punctuation.
import ./sentences { Speech }
import ./transcript { Span, Word, starts_turn }

// A paragraph of this many words is broken at its next stop, or else at twice as many.
const long_paragraph = 120

// The marks replace any that the words had before.
pub fn marked(take words: List<Word>) -> List<Word> {
  claim say_the_same(result, old words)

  stops = stops_in(words)
  with_sentence_edges(with_sentence_ends(with_paragraphs(words, stops), stops))
}

// For each word, whether it's a stop: the end of a sentence or of a lone aside, going only by the
// punctuation around it. That settles it everywhere but at the edges of a turn.
fn stops_in(words: [Word]) -> List<Bool> {
  var stops = List<Bool>(), first = 0
  for at, word in words {
    if starts_turn(words, at) or stops[at - 1] { first = at }
    next = words.get(at + 1)
    next_in_turn = if next?.turn == word.turn { next?.text } else { none }
    stops.push(
      sentences.ends_sentence(word.text, next_in_turn)
        or sentences.is_aside(words[first].text, word.text, next_in_turn)
    )
  }

  stops
}

fn with_paragraphs(take words: List<Word>, stops: [Bool]) -> List<Word> {
  claim say_the_same(result, old words)

  var size = 0
  for at in 0..words.size {
    is_first = starts_turn(words, at)
      or words[at].follows_blank_line
      or size >= (if stops[at - 1] { long_paragraph } else { 2 * long_paragraph })
    words[at].starts_paragraph = is_first
    size = if is_first { 1 } else { size + 1 }
  }

  words
}

fn with_sentence_ends(take words: List<Word>, stops: [Bool]) -> List<Word> {
  claim say_the_same(result, old words)

  for turn in linked(turns_in(words)) {
    for at in turn.span.start..turn.span.end {
      words[at].ends_sentence = turn.ends_sentence_at(at - turn.span.start, stops[at])
      words[at].resumes_sentence = turn.resumes and at == turn.span.start
    }
  }

  words
}

data Turn {
  speaker: Text,
  span: Span,
  // It's none if the turn has only asides and marks.
  speech: Speech?,
  // Whether a sentence runs into this turn from its speaker's last, and out of it to their next.
  resumes: Bool = false,
  is_resumed: Bool = false,
}

fn turns_in(words: [Word]) -> List<Turn> {
  var turns = List<Turn>(), start = 0
  for end in 1..=words.size {
    if end < words.size and not starts_turn(words, end) { continue }
    speech = sentences.speech_in(transcript.text_of(words[start..end]))
    turns.push(Turn { speaker: words[start].speaker, span: Span { start, end }, speech })
    start = end
  }

  turns
}

// Finds the sentences that run on past someone else's remark, such as "Mm-hm." That's judged by the
// speech alone, and any of the speaker's asides on the way are part of the sentence.
fn linked(take turns: List<Turn>) -> List<Turn> {
  // With no full stops at all, every turn in lower case would seem to be unfinished.
  has_stops = turns.any(
    turn => turn.speech is some(said) and said.words.any(word => sentences.has_stop(word))
  )

  var last_spoken = Map<Text, Size>()
  for index in 0..turns.size {
    if turns[index].speech is none { continue }
    if last_spoken.get(turns[index].speaker) is some(earlier)
        and goes_on(turns[earlier], turns[index], has_stops) {
      for at in earlier..=index {
        if turns[at].speaker != turns[index].speaker { continue }
        if at < index { turns[at].is_resumed = true }
        if at > earlier { turns[at].resumes = true }
      }
    }

    last_spoken[turns[index].speaker] = index
  }

  turns
}

fn goes_on(earlier: Turn, later: Turn, has_stops: Bool) -> Bool {
  earlier.speech is some(before)
    and later.speech is some(after)
    and ((has_stops and sentences.resumes(before.closing(), after.opening()))
      or sentences.resumes_with_i(before.closing(), after.opening()))
}

// `index` counts from the turn's first word.
fn Turn.ends_sentence_at(self, index: Size, is_stop: Bool) -> Bool {
  said = @speech else return is_stop and not @is_resumed
  if index < said.first { return is_stop and not @resumes }
  if index < said.last() { return is_stop }

  // The last spoken word decides for itself and for the asides after it.
  is_over = not @is_resumed and sentences.ends_sentence(said.closing(), none)
  is_over and (is_stop or index == said.last() or index == @span.size() - 1)
}

// Tells each word where its sentence begins and ends, through any interruptions.
fn with_sentence_edges(take words: List<Word>) -> List<Word> {
  claim say_the_same(result, old words)
  claim are_firsts_marked(result, result.size)

  var broke_off_at = Map<Text, Size>()
  for at in 0..words.size {
    invariant are_firsts_marked(words, at)
    invariant every _, last in broke_off_at { last < at }

    if at > 0 and starts_turn(words, at) { broke_off_at[words[at - 1].speaker] = at - 1 }
    first = if words[at].resumes_sentence {
      words[broke_off_at[words[at].speaker]].first_of_sentence
    } else if starts_turn(words, at) or words[at - 1].ends_sentence {
      at
    } else {
      words[at - 1].first_of_sentence
    }

    words[at].first_of_sentence = first
    words[first].last_of_sentence = at
  }

  for at in 0..words.size {
    words[at].last_of_sentence = words[words[at].first_of_sentence].last_of_sentence
  }

  words
}

// A word is the first of its sentence unless it resumes one, or follows an unfinished one in its
// turn.
spec fn are_firsts_marked(words: [Word], count: Size) -> Bool {
  every at in 0..count {
    goes_on = words[at].resumes_sentence
      or (at > 0 and not words[at - 1].ends_sentence and words[at - 1].turn == words[at].turn)
    if goes_on { words[at].first_of_sentence < at } else { words[at].first_of_sentence == at }
  }
}

spec fn say_the_same(marked: [Word], words: [Word]) -> Bool {
  marked.size == words.size and every at, word in words {
    marked[at].text == word.text
      and marked[at].speaker == word.speaker
      and marked[at].written_name == word.written_name
      and marked[at].turn == word.turn
  }
}
