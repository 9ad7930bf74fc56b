// Draws interviews and a story, and works out what a producer should be given from README.md alone.
// The page gets only the text, so this covers the seams between the parts that are proved.
import csv
import random { Rng }
import ./clips { Quote }
import ./fixtures { recording_of }
import ./names { Name, Names }
import ./parts { Sound }
import ./project { Item, Project }
import ./pull_list
import ./rundown
import ./saved
import ./script
import ./transcript { Span }

data Said { speaker: Text, text: Text }
data Mark { position: Int, seconds: Int }

data Tape {
  name: Text,
  day: Int?,
  words: List<Said> = [],
  marks: List<Mark> = [],
  source: Text = "",
  names: Names = Map(),
}

data Clip { tape: Int, start: Int, end: Int, struck: List<Int> = [] }
type Part = clip(Clip) | narration(words: Int) | sound(seconds: Int)
data Story { tapes: List<Tape>, parts: List<Part> }
data Timing { seconds: Int, is_guess: Bool }

fn pick<T: Copy>(edit rng: Rng, choices: [T]) -> T { choices[rng.below(choices.size)] }

fn draw_tape(edit rng: Rng, number: Int) -> Tape {
  var tape = Tape { name: "tape {number}", day: pick(edit rng, [none, some(1), some(2)]) }
  var seconds = pick(edit rng, [0, 3590]), speaker = ""
  (size, words_a_stamp) = (pick(edit rng, [3, 12, 90]), pick(edit rng, [2, 8, 200]))
  for position in 0..=size {
    if position == 0 or (position < size and rng.below(4) == 0) {
      speaker = pick(edit rng, ["ANN", "TOM", "JO"])

      // Some turns are written under another name, which she corrects.
      label = pick(edit rng, [speaker, speaker, "{speaker} LEE"])
      if label != speaker { tape.names[label] = Name(speaker) }
      tape.source.add("\n{label}:")
    }

    while rng.below(words_a_stamp) == 0 {
      seconds += pick(edit rng, [0, 1, 2, 3, 5, 29, 30])
      tape.marks.push(Mark { position, seconds })
      tape.source.add(" [{written(seconds)}]")
    }

    if position < size {
      stem = pick(edit rng, ["W{position}", "I’w{position}"])
      text =
        (if rng.below(12) == 0 { "Never" } else { stem }) + pick(edit rng, ["", "", ".", "?", ","])
      tape.words.push(Said { speaker, text })
      tape.source.add(" {text}")
    }
  }

  tape
}

// Nearly everything inside it, or a few words.
fn draw_strikes(edit rng: Rng, start: Int, end: Int) -> List<Int> {
  odds = pick(edit rng, [2, 2, 1000])
  between(start + 1, end - 1).filter(_ => rng.below(odds) > 0)
}

fn between(start: Int, end: Int) -> List<Int> {
  List.filled_by(max(end - start, 0), at => start + at)
}

// Most clips begin near where the last one from their tape ended, which is where the rules differ.
fn draw_story(seed: Int, has_strikes: Bool) -> Story {
  var rng = random.new(seed), parts = List<Part>(), ends = [0, 0]
  tapes = [draw_tape(edit rng, 1), draw_tape(edit rng, 2)]
  for _ in 0..rng.below(9) {
    tape = pick(edit rng, [0, 0, 0, 1])
    size = tapes[tape].words.size
    start = (ends[tape] + pick(edit rng, [-4, -2, -1, 0, 0, 1, 2, 6, 74, 75])).floor_mod(size)
    is_tightened = has_strikes and rng.below(3) > 0
    length = if is_tightened { pick(edit rng, [3, 4, 5, 7, 10, 76, 77]) } else { 1 + rng.below(4) }
    ends[tape] = min(start + length, size)
    struck = if is_tightened { draw_strikes(edit rng, start, ends[tape]) } else { [] }
    parts.push(:clip(Clip { tape, start, end: ends[tape], struck }))
    match rng.below(8) {
      0 => parts.push(:narration(pick(edit rng, [0, 1, 9])))
      1 => parts.push(:sound(pick(edit rng, [2, 3])))
      else => {}
    }
  }

  Story { tapes, parts }
}

fn Story.project(self) -> Project {
  var made = Project()
  for index, tape in @tapes {
    date = tape.day.map(day => "2026-05-0{day}") else ""
    made.add_recording(index + 1, recording_of(tape.name, tape.source, date: date))
    made.rename_speakers(index + 1, tape.names)
  }

  for part in @parts {
    match part {
      :clip(clip) => {
        span = Span { start: clip.start, end: clip.end }
        quote = Quote { recording: clip.tape + 1, span }.with_words(
          span,
          Set.of(clip.struck.map(at => Size(at))),
        )
        id = made.highlight(quote else panic("its edges are kept"))
        made.append(:clip(id))
      }
      :narration(words) => made.append(:narration(" so".repeat(words)))
      :sound(seconds) => made.append(:sound(Sound { seconds }))
    }
  }

  made
}

fn written(seconds: Int, with_hours: Bool = false) -> Text {
  rest = (seconds % 60).zero_pad(2)
  if seconds < 3600 and not with_hours { return "{seconds / 60}:{rest}" }
  "{seconds / 3600}:{(seconds % 3600 / 60).zero_pad(2)}:{rest}"
}

fn Timing.text(self, with_hours: Bool = false) -> Text {
  (if @is_guess { "~" } else { "" }) + written(@seconds, with_hours)
}

fn nearest(top: Int, bottom: Int) -> Int { (2 * top + bottom) / (2 * bottom) }

fn at_speaking_pace(words: Int) -> Int { nearest(60 * words, 150) }

fn Tape.time(self, position: Int, is_start: Bool) -> Timing {
  here = @marks.filter(mark => mark.position == position).map(mark => mark.seconds)
  if (if is_start { here.max() } else { here.min() }) is some(seconds) {
    return Timing { seconds, is_guess: false }
  }

  before = @marks.last_where(mark => mark.position < position)
  to = @marks.first_where(mark => mark.position > position) else {
    from = before else Mark { position: 0, seconds: 0 }
    return Timing {
      seconds: from.seconds + at_speaking_pace(position - from.position),
      is_guess: true,
    }
  }

  from = before
    else Mark { position: 0, seconds: max(to.seconds - at_speaking_pace(to.position), 0) }
  passed =
    nearest((to.seconds - from.seconds) * (position - from.position), to.position - from.position)
  Timing { seconds: from.seconds + passed, is_guess: true }
}

fn Story.start(self, clip: Clip) -> Timing { @tapes[clip.tape].time(clip.start, is_start: true) }

fn Story.end(self, clip: Clip) -> Timing { @tapes[clip.tape].time(clip.end, is_start: false) }

fn Clip.kept(self) -> List<Int> { between(@start, @end).filter(at => not @struck.has(at)) }

// Each stretch of these positions that are side by side, as a clip of its own.
fn Clip.stretches(self, positions: [Int]) -> List<Clip> {
  starts = positions.filter(at => not positions.has(at - 1))
  lasts = positions.filter(at => not positions.has(at + 1))
  List.filled_by(starts.size, at => Clip { tape: @tape, start: starts[at], end: lasts[at] + 1 })
}

fn Story.said(self, clip: Clip) -> List<Said> { clip.kept().map(at => @tapes[clip.tape].words[at]) }

fn Story.words(self, clip: Clip) -> Text {
  clip.stretches(clip.kept())
    .map(piece => @said(piece).map(word => word.text).join(" "))
    .join(" // ")
}

// The pieces before and after each strike.
fn Clip.splices(self) -> List<(Clip, Clip)> {
  pieces = @stretches(@kept())
  List.filled_by(pieces.size - 1, at => (pieces[at], pieces[at + 1]))
}

fn Story.strikes(self, clip: Clip, with_hours: Bool) -> List<Text> {
  clip.splices().map(((first, second)) => {
    words = @words(Clip { tape: clip.tape, start: first.end, end: second.start })
    "{@end(first).text(with_hours)} to {@start(second).text(with_hours)} {words}"
  })
}

fn Story.length(self, part: Part) -> Timing {
  match part {
    :clip(clip) => {
      played = clip.stretches(clip.kept())
      seconds = played.sum(it => @end(it).seconds - @start(it).seconds)
      is_guess = played.any(it => @start(it).is_guess or @end(it).is_guess) or seconds == 0
      Timing { seconds: max(seconds, 1), is_guess }
    }
    :narration(0) => Timing { seconds: 0, is_guess: false }
    :narration(words) => Timing { seconds: max(at_speaking_pace(words), 1), is_guess: true }
    :sound(seconds) => Timing { seconds, is_guess: false }
  }
}

fn Story.total(self, parts: [Part]) -> Timing {
  Timing {
    seconds: parts.sum(part => @length(part).seconds),
    is_guess: parts.any(part => @length(part).is_guess),
  }
}

// The index of the clip that's heard straight before or after this one, for a step of -1 or 1.
fn Story.neighbor(self, index: Int, step: Int) -> Int? {
  match (try @parts.get(index + step)) {
    :clip(_) => index + step
    :narration(0) | :sound(0..=2) => @neighbor(index + step, step)
    else => none
  }
}

fn Story.clip_at(self, index: Int?) -> Clip? {
  if @parts[try index] is :clip(clip) { clip } else { none }
}

fn Story.positions(self, clip: Clip, speaker: Str) -> List<Int> {
  clip.kept().filter(position => @tapes[clip.tape].words[position].speaker == speaker)
}

// How many days later the second was recorded, or 0 if that isn't known.
fn Story.days_between(self, first: Clip, second: Clip) -> Int {
  (some(from), some(to)) = (@tapes[first.tape].day, @tapes[second.tape].day) else return 0
  to - from
}

fn Story.join_title(self, first: Clip, second: Clip) -> Text? {
  if first.tape != second.tape {
    if @said(first).all(word => @positions(second, word.speaker).is_empty()) { return none }
    return if @days_between(first, second) < 0 { "Order reversed" } else { "Two recordings joined" }
  }

  if second.start < first.end - 1 { return "Order reversed" }
  if second.start - first.end >= 75 or @start(second).seconds - @end(first).seconds >= 30 {
    return "Distant remarks joined"
  }

  if second.start <= first.end { return none }
  voices = @tapes[first.tape].words[first.end - 1..second.start + 1].map(word => word.speaker)
  changes = List.filled_by(voices.size - 1, at => voices[at] != voices[at + 1]).count(it => it)
  if changes > 1 { "Someone else spoke in between" } else { "Shortened" }
}

// Whether the speaker goes back from their previous clip, other than at a join.
fn Story.steps_back(self, index: Int, clip: Clip, speaker: Str) -> Bool {
  next = @positions(clip, speaker).first() else return false
  for earlier in reverse 0..index {
    first = @clip_at(earlier) else continue
    last = @positions(first, speaker).last() else continue
    if first.tape != clip.tape and @days_between(first, clip) == 0 { continue }
    is_back = if first.tape == clip.tape { next < last } else { @days_between(first, clip) < 0 }
    return is_back and @neighbor(index, -1) != earlier
  }

  false
}

// The clips of the unbroken tape before or after this one, nearest first, for a step of -1 or 1.
fn Story.rest_of_run(self, index: Int, clip: Clip, step: Int) -> List<Clip> {
  at = @neighbor(index, step) else return []
  other = @clip_at(at) else return []
  touches = if step > 0 { other.start == clip.end } else { other.end == clip.start }
  if other.tape == clip.tape and touches { [other] + @rest_of_run(at, other, step) } else { [] }
}

fn Tape.ends_sentence(self, at: Int) -> Bool {
  Said { speaker, text } = @words[at]
  is_last_of_turn = @words.get(at + 1)?.speaker != speaker
  text.ends_with(".") or text.ends_with("?") or (is_last_of_turn and not text.ends_with(","))
}

fn Tape.begins_sentence(self, at: Int) -> Bool {
  Said { speaker, text } = @words[at]
  last = @words[..at].find_last_where(word => word.speaker == speaker) else return true
  if last == at - 1 { return @ends_sentence(last) }
  not (@words[last].text.ends_with(",") and text.starts_with("I’"))
}

// The position of each word in the same sentence.
fn Tape.sentence_at(self, at: Int) -> List<Int> {
  var sentence = List<Int>()
  for other, word in @words {
    if word.speaker != @words[at].speaker { continue }
    if @begins_sentence(other) {
      if other > at { break }
      sentence.clear()
    }

    sentence.push(other)
  }

  sentence
}

fn Story.titles(self, index: Int, clip: Clip) -> List<Text> {
  var titles = List<Text>()
  previous = @clip_at(@neighbor(index, -1))
  if previous is some(first) and @join_title(first, clip) is some(title) { titles.push(title) }
  for speaker in ["ANN", "TOM", "JO"] {
    if @steps_back(index, clip, speaker) { titles.push("Order reversed") }
  }

  for at, part in @parts {
    :clip(other) = part else continue
    if at != index and other.tape == clip.tape and other.kept().any(word => clip.kept().has(word)) {
      titles.push("Words reused")
    }
  }

  // Sentences are judged by the whole run of unbroken tape that the clip is in.
  tape = @tapes[clip.tape]
  run = @rest_of_run(index, clip, -1).reversed() + [clip] + @rest_of_run(index, clip, 1)
  (start, end, heard) = (run[0].start, run[run.size - 1].end, run.flat_map(it => it.kept()))
  sentences = Set.of(heard.map(at => tape.sentence_at(at))).keys()
  for first in sentences.map(it => it[0]) {
    if clip.struck.has(first) or (clip.start == start and first < start) {
      titles.push("Starts midsentence")
    }
  }

  for last in sentences.map(it => it[it.size - 1]) {
    // One that's broken off for good counts as cut, unless its speaker is heard again.
    is_broken_off = not tape.ends_sentence(last)
      and heard.last_where(at => tape.words[at].speaker == tape.words[last].speaker) == last
    if clip.struck.has(last) or (clip.end == end and (is_broken_off or last >= end)) {
      titles.push("Ends midsentence")
    }
  }

  if @length(:clip(clip)).seconds > clip.kept().size + 10 { titles.push("Loose timing") }
  for (first, second) in clip.splices() {
    title = @join_title(first, second) else panic("a strike skips a word")
    is_one_sentence = tape.sentence_at(first.end - 1).has(second.start)
    is_only_an_interruption = title == "Someone else spoke in between" and is_one_sentence
    titles.push(if is_only_an_interruption { "Shortened" } else { title })
    if tape.words[first.end..second.start].any(word => word.text.starts_with("Never")) {
      titles.push("Meaning may change")
    }
  }

  titles
}

fn Story.dialogue(self, clip: Clip) -> Text {
  var text = "", speaker = ""
  for at in clip.kept() {
    word = @tapes[clip.tape].words[at]
    if word.speaker != speaker { text.add("\n{word.speaker}:") }
    text.add(" {word.text}")
    if clip.struck.has(at + 1) { text.add(" //") }
    speaker = word.speaker
  }

  text
}

test "the script has the times, words and warnings that a plain model works out" (seed: Int) {
  story = draw_story(seed, has_strikes: each(false, true))
  var expected = "T\nRunning time {story.total(story.parts).text()}. Times with a ~ are estimates."
  for index, part in story.parts {
    expected.add("\n\n{index + 1}. [{story.total(story.parts[..index]).text()}] ")
    length = story.length(part).text()
    match part {
      :clip(clip) => {
        times = "{story.start(clip).text()} to {story.end(clip).text()}"
        expected.add("TAPE ({length}) tape {clip.tape + 1}, {times}{story.dialogue(clip)}")
        for title in story.titles(index, clip) { expected.add("\n  ! {title}") }
      }
      :narration(0) => expected.add("NARRATION ({length})\n(To come.)")
      :narration(words) => expected.add("NARRATION ({length})\nso{" so".repeat(words - 1)}")
      :sound(_) => expected.add("SOUND ({length})\n(To come.)")
    }
  }

  lines = script.as_text("t", rundown.of(story.project())).lines()
  expect lines.map(line => if line.starts_with("  ! ") { line.cut('.').0 } else { line }).join("\n")
    == expected
}

test "the pull list and its spreadsheet have the clips that a plain model works out" (seed: Int) {
  story = draw_story(seed, has_strikes: each(false, true))
  clips = story.parts.filter_map(part => if part is :clip(clip) { some(clip) } else { none })
  var text = "T\nClips to pull. Times with a ~ are estimates.\n", sheet = List<Text>()
  for index, tape in story.tapes {
    pulls = Set.of(clips.filter(clip => clip.tape == index)).keys().sorted_by(clip => clip.start)
    if pulls.is_empty() { continue }
    length = story.total(pulls.map(clip => Part.clip(clip))).text()
    text.add("\n== {tape.name} ({pulls.size.with_noun("clip", "clips")}, {length}) ==\n")
    for clip in pulls {
      numbers = List
        .filled_by(story.parts.size, at => at)
        .filter(at => story.parts[at] == :clip(clip))
        .map(at => "{at + 1}")
        .join(" and ")
      from = tape.marks.last_where(mark => mark.position <= clip.start)
      to = tape.marks.first_where(mark => mark.position >= clip.end)
      bounds = "between {from.map(mark => written(mark.seconds)) else "the start"}"
        + " and {to.map(mark => written(mark.seconds)) else "the end"}"
      times = [story.start(clip), story.end(clip), story.length(:clip(clip))]
      text.add("\nClip {numbers}: {times[0].text()} to {times[1].text()}, {bounds}")
      text.add("{story.dialogue(clip)}\n")
      for strike in story.strikes(clip, with_hours: false) { text.add("  Strike {strike}\n") }
      cells = times.map(time => time.text(with_hours: true)).join("|")
      speakers = Set.of(story.said(clip).map(word => word.speaker)).keys().join(", ")
      strikes = story.strikes(clip, with_hours: true).join(" | ")
      sheet.push(
        "{tape.name}|{numbers}|{cells}|{bounds}|{speakers}|{story.words(clip)}|||{strikes}"
      )
    }
  }

  reels = pull_list.of(rundown.of(story.project()))
  expect pull_list.as_text("t", reels) == text
  expect csv.rows(pull_list.as_csv(reels), ',')[1..].map(row => row.join("|")) == sheet
}

test "the drawn stories get every kind of warning and note" {
  var titles = Set<Text>(), at_strikes = Set<Text>()
  for seed in 0..100 {
    for row in rundown.of(draw_story(seed, has_strikes: false).project()) {
      for notice in row.notices { titles.add("{notice.severity.name} {notice.title}") }
    }

    for row in rundown.of(draw_story(seed, has_strikes: true).project()) {
      for notice in row.notices.filter(it => it.flag is :strike(_, _) | :negation_struck(_)) {
        at_strikes.add("{notice.severity.name} {notice.title}")
      }
    }
  }

  expect at_strikes.keys().sorted() == [
    "caution Meaning may change",
    "caution Someone else spoke in between",
    "note Shortened",
    "serious Distant remarks joined",
  ]

  expect titles.keys().sorted() == [
    "caution Ends midsentence",
    "caution Order reversed",
    "caution Someone else spoke in between",
    "caution Starts midsentence",
    "caution Words reused",
    "note Loose timing",
    "note Shortened",
    "serious Distant remarks joined",
    "serious Order reversed",
    "serious Two recordings joined",
  ]
}

test "a drawn story reads back as it was saved" (seed: Int) {
  made = draw_story(seed, has_strikes: each(false, true)).project()
  expect saved.from_file(saved.to_file(made)) == made
}

test "striking more words never makes a clip longer" (seed: Int) {
  var rng = random.new(seed)
  tape = recording_of("tape", draw_tape(edit rng, 1).source)
  span = Span { start: 0, end: tape.size() }
  var order = span.positions(), struck = Set<Size>()
  rng.shuffle(edit order)
  var seconds = tape.cut(Quote { recording: 1, span }).length().seconds
  for position in order {
    struck.add(position)
    quote = Quote { recording: 1, span }.with_words(span, struck) else break
    expect tape.cut(quote).length().seconds <= seconds
    seconds = tape.cut(quote).length().seconds
  }
}

// A clip gets a new name whenever its words change. `seen` has each line that was accepted on it,
// with the names of other clips in place of their numbers.
data Checked { name: Int, seen: List<Text> = [] }

// The script's notices, each after the index of its part.
fn notice_lines(made: Project) -> List<(Size, Text)> {
  var found = List<(Size, Text)>()
  for index, entry in script.as_text("t", rundown.of(made)).split_text("\n\n").list()[1..] {
    for line in entry.lines() {
      // A short join's notice doesn't say which clip it's about.
      if line.contains("The join skips") {
        earlier = made.story[..index].find_last_where(item => item.content is :clip(_))
        found.push((index, "{line} After clip {(earlier else panic("a join has two clips")) + 1}."))
      } else if line.starts_with("  ") {
        found.push((index, line))
      }
    }
  }

  found
}

fn with_names(line: Str, clips: [Checked]) -> Text {
  var text: Text = line.trim().cut(' ').1 else panic("a notice has a mark")
  for at, clip in reverse clips { text = text.replace("lip {at + 1}", "lip #{clip.name}") }

  text
}

// No two words are alike, so that a notice's wording says which it's about.
fn with_distinct_words(take story: Story) -> Story {
  for edit tape in story.tapes {
    for at in 0..tape.words.size {
      (before, some(after)) = tape.source.cut_text(" Never") else break
      tape.source = "{before} never-{at}{after}"
    }
  }

  story
}

test "a notice is OK just if she accepted it as it stands, whatever she has done since" (
  seed: Int,
) {
  set_time_limit(120s)
  var rng = random.new(seed)
  var made = with_distinct_words(draw_story(seed, has_strikes: each(false, true))).project()
  var clips = List.filled_by(made.story.size, name => Checked { name }), next_name = 100
  for _ in 0..16 {
    if made.story.is_empty() { break }
    (at, to) = (rng.below(made.story.size), rng.below(made.story.size))
    Item { id, content, .. } = copy made.story[at]
    match rng.below(12) {
      0..=3 => {
        lines = notice_lines(made).filter(((index, _)) => index == at)
        clips[at].seen += lines.map(((_, line)) => with_names(line, clips))
        before = (made.parts(), pull_list.of(rundown.of(made)))
        made.accept(id)
        expect (made.parts(), pull_list.of(rundown.of(made))) == before
      }
      4 => {
        made.take_back_acceptance(id)
        clips[at].seen = []
      }
      5 | 6 => {
        made.move_item(id, to)
        moved = clips.remove(at)
        clips.insert(to, moved)
      }
      7 => {
        made.remove_item(id)
        _ = clips.remove(at)
      }
      8 | 9 => {
        added = pick(edit rng, [content, :narration(""), :narration("So")])
        made.insert(to, Item { id: made.unused_id(), content: added })
        clips.insert(to, Checked { name: next_name })
        next_name += 1
      }
      else => {
        :clip(quote_id) = content else continue
        quote = copy made.quotes[quote_id]
        var struck = quote.struck()
        struck.add(pick(edit rng, quote.span.positions()))
        tighter = pick(edit rng, [none, quote.with_words(quote.span, struck)]) else quote
        made.set_quote(quote_id, Quote { ..tighter, labels: ["apology"] })
        for index, item in made.story {
          if item.content == content and tighter != quote {
            clips[index] = Checked { name: next_name }
            next_name += 1
          }
        }
      }
    }

    for (index, line) in notice_lines(made) {
      is_accepted = clips[index].seen.has(with_names(line, clips))
      expect line.starts_with(if is_accepted { "  OK " } else { "  ! " })
    }
  }

  expect saved.from_file(saved.to_file(made)) == made
}
