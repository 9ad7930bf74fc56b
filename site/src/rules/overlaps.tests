import random
import ./clips { Quote }
import ./clock { Time }
import ./fixtures { recording_of, story_from, timing }
import ./names
import ./pull_list
import ./rundown
import ./transcript { Span }

const long_answer = "We left before dawn and by the time we reached the point the wind had turned and there was nothing that any of us could do."

const in_cues = """
  WEBVTT

  00:00:10.000 --> 00:00:22.000
  <v Ann>{long_answer}</v>

  00:00:11.000 --> 00:00:12.000
  <v Tom>Mm-hm.</v>

  00:00:22.000 --> 00:00:25.000
  <v Ann>So we swam home.</v>
  """

const in_ranges = """
  [0:10 - 0:22] Ann: {long_answer}
  [0:11 - 0:12] Tom: Mm-hm.
  [0:22 - 0:25] Ann: So we swam home.
  """

test "a cue or a range keeps its times when someone talks over it" {
  source = each(in_cues, in_ranges)
  expect timing(source, long_answer) == "0:12, 0:10 to 0:22, between 0:10 and 0:22"
  expect rundown.of(story_from([source], [long_answer]))[0].notices == []
  expect timing(source, long_answer.cut_text(" and there").0)
    == "~0:07, 0:10 to ~0:17, between 0:10 and 0:22"
  expect timing(source, "Mm-hm.") == "0:01, 0:11 to 0:12, between 0:11 and 0:12"
  expect timing(source, "{long_answer} Mm-hm.") == "0:12, 0:10 to 0:22, between 0:10 and 0:22"
}

test "one speaker's cue still ends when their next begins" {
  source = "0:00 --> 0:05\nAnn: We lost the boat.\n\n0:02 --> 0:07\nIt was dark."
  expect timing(source, "We lost the boat.") == "0:02, 0:00 to 0:02, between 0:00 and 0:02"
}

test "one speaker's range ends when their next begins, though someone else spoke in between" {
  source = in_ranges.replace("[0:22 -", "[0:20 -")
  expect timing(source, long_answer) == "0:10, 0:10 to 0:20, between 0:10 and 0:20"
  stamped = in_ranges.replace("[0:22 - 0:25]", "[0:30]")
  expect timing(stamped, long_answer) == "0:12, 0:10 to 0:22, between 0:10 and 0:22"
}

test "three people who talk at once share their time in one clip, and not in three" {
  source = """
    [0:10 - 0:30] Ann: We rowed all night.
    [0:12 - 0:16] Tom: No, you didn't.
    [0:14 - 0:34] Jo: I saw them row.
    """
  turns = ["We rowed all night.", "No, you didn't.", "I saw them row."]
  expect timing(source, turns.join(" ")) == "0:24, 0:10 to 0:34, between 0:10 and 0:34"
  whole = rundown.of(story_from([source], [turns.join(" ")]))
  apart = rundown.of(story_from([source], turns))
  expect apart.map(row => row.length.text()) == ["0:20", "0:04", "0:20"]
  expect rundown.running_time(apart).text() == "0:44"
  expect (whole + apart).all(row => row.warning_count() == 0)
}

test "giving two people one name changes no time" {
  var made = story_from([in_ranges], [long_answer])
  made.rename_speakers(1, Map.of(["TOM"], written => (Text(written), names.Name("ANN"))))
  expect made.parts()[0].length().text() == "0:12"
}

fn skipped(marked: Str) -> List<Text> {
  [:clip(clip)] = story_from([in_cues], [marked]).parts() else panic("there's one clip")
  clip.strikes.map(strike => pull_list.strike_text(strike))
}

test "a strike skips only tape that has no kept word" {
  whole = "{long_answer} Mm-hm. So we swam home."
  unanswered = whole.replace("Mm-hm.", `{Mm-hm.}`)
  expect skipped(unanswered) == ["0:22 to 0:22 Mm-hm."]
  expect timing(in_cues, unanswered) == "0:15, 0:10 to 0:25, between 0:10 and 0:25"
  expect skipped(whole.replace("So we", `{So we}`)) == ["0:22 to ~0:24 So we"]
  expect skipped(whole.replace("the wind had turned", `{the wind had turned}`))
    == ["~0:16 to ~0:17 the wind had turned"]
  expect skipped(whole.replace("us could do.", `{us could do.}`)) == ["~0:21 to 0:22 us could do."]
}

test "a join to a clip that talks over the last skips no time" {
  rows = rundown.of(story_from([in_cues], ["the wind had turned", "Mm-hm."]))
  expect rows[1].notices.map(notice => notice.detail)
    == ["The join skips ~0:00 of tape (10 words)."]
}

type Voice = ann | tom | jo
type Layout = cues | ranges
type Wait = Int where 0 <= it <= 20
type WordCount = Int where 1 <= it <= 4

// It begins `delay` after the one before began, whether or not that's over.
data Remark { voice: Voice, delay: Wait, length: Wait, word_count: WordCount }
type Talk = List<Remark> where 1 <= it.size <= 6

// When a word is said, and the times of its cue.
data Said { start: Time, end: Time, cue_start: Int, cue_end: Int }

fn written_out(talk: Talk, layout: Layout) -> (Text, List<Said>) {
  starts = List.filled_by(talk.size, at => talk[..at + 1].sum(remark => remark.delay))
  var source = "", said = List<Said>()
  for at, remark in talk {
    (start, count) = (starts[at], remark.word_count)
    (from, to) = (clock.write(start), clock.write(start + remark.length))
    source.add(if layout == :cues { "{from} --> {to}\n" } else { "[{from} - {to}] " })
    source.add("{remark.voice.name.upper_ascii()}:{" So.".repeat(count)}\n\n")

    var end = start + remark.length
    for later in at + 1..talk.size {
      if talk[later].voice == remark.voice { end = min(end, starts[later]) }
    }

    gaps = List.filled_by(count + 1, gap => Time {
      seconds: start + (2 * (end - start) * gap + count) / (2 * count),
      is_estimate: 0 < gap < count,
    })

    said += List.filled_by(count, word => Said {
      start: gaps[word],
      end: gaps[word + 1],
      cue_start: start,
      cue_end: end,
    })
  }

  (source, said)
}

fn earliest(words: [Said]) -> Time { words.sorted_by(word => word.start.seconds)[0].start }

fn latest(words: [Said]) -> Time {
  words.sorted_by(word => word.end.seconds)[words.size - 1].end
}

test "however people talk over each other, a clip runs for as long as its words do" (
  talk: Talk,
  layout: Layout,
) {
  (source, said) = written_out(talk, layout)
  tape = recording_of("tape", source)
  for end in 1..=said.size {
    for start in 0..end {
      (clip, words) =
        (tape.cut(Quote { recording: 1, span: Span { start, end } }), said[start..end])
      expect (source, start, end, clip.start, clip.end)
        == (source, start, end, earliest(words), latest(words))
      expect clip.length().seconds == max(clip.end.seconds - clip.start.seconds, 1)
      expect clip.stamp_before == words.map(word => word.cue_start).min()
      expect clip.stamp_after == words.map(word => word.cue_end).max()
    }
  }
}

test "strikes among overlaps cut no kept word, count no second twice and never lengthen a clip" (
  talk: Talk,
  layout: Layout,
  seed: Int,
) {
  (source, said) = written_out(talk, layout)
  (tape, span) = (recording_of("tape", source), Span { start: 0, end: said.size })
  var rng = random.new(seed), order = span.positions(), struck = Set<Size>()
  var seconds = tape.cut(Quote { recording: 1, span }).length().seconds
  rng.shuffle(edit order)
  for position in order {
    struck.add(position)
    quote = Quote { recording: 1, span }.with_words(span, struck) else break
    (clip, kept) = (tape.cut(quote), span.positions().filter(at => not struck.has(at)))
    expect clip.start == earliest(kept.map(at => said[at]))
    expect clip.end == latest(kept.map(at => said[at]))

    var heard = Set<Int>()
    for piece in quote.pieces() {
      words = said[piece.start..piece.end]
      for second in earliest(words).seconds..latest(words).seconds { heard.add(second) }
    }

    expect clip.length().seconds == max(heard.size, 1) and clip.length().seconds <= seconds
    seconds = clip.length().seconds

    for strike in clip.strikes {
      (from, to) = (strike.period.start.seconds, strike.period.end.seconds)
      expect clip.start.seconds <= from <= to <= clip.end.seconds
      expect kept.all(at => max(said[at].start.seconds, from) >= min(said[at].end.seconds, to))
    }
  }
}
