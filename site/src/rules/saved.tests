import ../sample/sample
import ./fixtures {
  all_notices, first_version_file, heard, recording_of, stamps_after_names, story_of,
}
import ./parts
import ./rundown
import ./scanner { BackwardStamp }
import ./transcript { Span }

test "a project reads back as it was saved" {
  expect from_file(to_file(sample.story())) == sample.story()
  expect from_file(to_file(Project())) == Project()
}

test "a file whose parts don't fit is refused" {
  file = to_file(story_of(["Sit down."]))
  expect from_file(file) is not none
  expect from_file(file.replace("Sit down.", "")) is none
  expect from_file(file.replace("[1:06]", "[0:06]")) is none
  expect from_file(file.replace(`"clip":3`, `"clip":9`)) is none
  expect from_file(each("", "\{}", "[1]")) is none
}

// Opens a file from version 1 that has these clips, and checks that saving it changes nothing.
fn reopened(source: Str, spans: [(Int, Int)]) -> Project {
  file = first_version_file([source], spans.map(((start, end)) => (1, start, end)))
  opened = from_file(file) else panic("an old story has to open")
  expect from_file(to_file(opened)) == opened
  opened
}

test "an old quote keeps its spoken words, and loses the stamps that passed for words" {
  opened = reopened(stamps_after_names, [(0, 4), (6, 10), (9, 12), (10, 11), (7, 11), (11, 14)])
  expect heard(opened)
    == ["We lost the boat.", "We swam home.", "home. Was", "We swam home.", "Was it far?"]
  expect opened.quotes.size == 5
  expect opened.recordings[1].transcript == reading.read(stamps_after_names)
}

test "an old quote stays on its words when a range's times stop being words" {
  source = "00:03 - 00:07\nWe lost.\n[0:15 – 0:18] Ann: We swam.[0:20→0:22]Far."
  expect heard(reopened(source, [(0, 3), (3, 7), (7, 8), (8, 9)]))
    == ["We lost.", "We", "swam. Far."]
}

type FewWords = Int where 1 <= it <= 3
data OldCue { name_size: FewWords, speech_size: FewWords }
type OldCues = List<OldCue> where 2 <= it.size <= 4

test "every old quote stays on its very words, though names and speech look alike" (cues: OldCues) {
  var source = "", is_spoken = List<Bool>()
  for cue in cues {
    (name, speech) = (List.filled(cue.name_size, "jo"), List.filled(cue.speech_size, "jo"))
    source.add("0:01 --> 0:01\n{name.join(" ")}: {speech.join(" ")}\n\n")
    is_spoken += name.map(_ => false) + speech.map(_ => true)
  }

  var before = List<(Int, Int)>(), after = List<Span>()
  for to in 1..=is_spoken.size {
    for from in max(to - 5, 0)..to {
      before.push((from, to))
      (start, end) = (is_spoken[..from].count(it => it), is_spoken[..to].count(it => it))
      if start < end { after.push(Span { start, end }) }
    }
  }

  expect reopened(source, before).quotes.values().map(quote => quote.span) == after
}

test "an old story with a backward range still opens" {
  expect heard(reopened("[0:10 - 0:05] Ann: Oh, hello.", [(1, 2)])) == ["hello."]
}

test "an old story keeps all that was written about it" {
  file = first_version_file([stamps_after_names], [(1, 11, 14)])
    .replace(`"title":""`, `"title":"Tides","target":90`)
    .replace(`"labels":[],"note":""`, `"labels":["end"],"note":"Windy."`)
    .replace(`"story":[`, `"story":[{"id":9,"content":{"narration":"Tom asked."}},`)
  opened = from_file(file) else panic("an old story has to open")
  expect opened.title == "Tides" and opened.target == 90
  expect opened.quotes[2].labels == ["end"] and opened.quotes[2].note == "Windy."
  expect opened.story.map(item => item.content) == [:narration("Tom asked."), :clip(2)]
}

test "an old transcript that would now be refused still opens, and can be corrected" {
  source = "Ann: 09:50 When?\nTom: 4:30 was the first sailing."
  expect reading.read(source) fails BackwardStamp { line_number: 2, .. }
  var opened = reopened(source, [(1, 3), (4, 6)])
  expect heard(opened) == ["4:30 was", "first sailing."]
  opened.revise_recording(1, recording_of("tape", source.replace("Tom:", "Tom: 10:15")))
  expect from_file(to_file(opened)).map(heard) == some(["4:30 was", "first sailing."])
}

test "an old file whose quote is outside its transcripts is refused" {
  expect from_file(first_version_file([stamps_after_names], [each((1, 11, 15), (2, 0, 1))])) is none
}

// When this fails, keep its file for the test below, and add one as the page now saves it.
test "there's a file as today's page saves it" {
  expect from_file(fixtures.fifth_edition_file).map(to_file) == fixtures.fifth_edition_file
}

test "a file that the page has saved opens with all that it had" {
  file = each(
    fixtures.second_edition_file, fixtures.third_edition_file, fixtures.fourth_edition_file,
    fixtures.renamed_file, fixtures.struck_file,
  )
  opened = from_file(file) else panic("an old story has to open")
  clips = fixtures.saved_clips
  expect heard(opened) == clips[..3] + ["Later."] + clips[3..] + ["Gulls"]
  expect opened.title == "Tides" and opened.target == 90
  expect opened.recordings[1].name == "interview.wav"
  expect opened.recordings[1].date == time.Date.parse("2026-05-01")
  expect opened.quotes[6].labels == ["opening"] and opened.quotes[6].note == "Windy."
  expect opened.story[3].content == :narration("Later.")
  expect opened.story[12].content == :sound(parts.Sound { description: "Gulls", seconds: 8 })
  expect from_file(to_file(opened)) == opened
}

test "a file keeps the names that were given, and is refused if one is empty" {
  opened = from_file(fixtures.renamed_file) else panic("an old story has to open")
  expect transcript.speakers(opened.recordings[1].transcript.words)
    == ["DR. ÉVA DE VRIES", "TOM BAKER"]
  expect transcript.speakers(opened.recordings[2].transcript.words) == ["ANN", "TOM"]
  expect from_file(fixtures.renamed_file.replace("DR. ÉVA DE VRIES", "")) is none
}

// Opens a story that was saved under an earlier edition, with a quote of each of these spans.
fn reopened_from(edition: Edition, source: Str, spans: [Span]) -> List<Text> {
  file = json.encode(Saved {
    edition,
    title: "",
    target: none,
    recordings: [SavedRecording { id: 0, name: "tape", date: none, source }],
    quotes: Map.of(
      List.filled_by(spans.size, at => at),
      at => (at + 1, Quote { recording: 0, span: spans[at] }),
    ),
    story: [],
  })

  opened = from_file(file) else panic("an old story has to open")
  expect from_file(to_file(opened)) == opened
  opened.quotes.keys().map(id => opened.clip(id).text())
}

// Each has one word that the earlier editions kept, and `lost` is speech that they left out.
table OldCaption | text: Str                               | words_lost: Int {
  plain          | " #"                                    | 0
  in_tags        | " <i>#</i>"                             | 0
  new_voice      | " <v.loud Jo Park>#</v>"                | 0
  after_brackets | " < lost\u{a0}lost > #"                 | 4
  after_stray    | "\n\nlost.\n\n0:01 --> 0:01\n#"         | 1
  after_times    | "\n\n0:01 --> 0:01 <i>lost lost</i>\n#" | 2
}

type OldCaptions = List<OldCaption> where it.size <= 8

test "an old quote keeps its first and last words, and gains any that were lost between them" (
  captions: OldCaptions,
) {
  var source = "0:01 --> 0:01\n", places = List<Int>(), size = 0
  for index, caption in captions {
    source.add(caption.text.replace("#", "w{index}"))
    size += caption.words_lost + 1
    places.push(size - 1)
  }

  words = reading.read(source).words
  var spans = List<Span>(), expected = List<Text>()
  for end in 1..=captions.size {
    expect words[places[end - 1]].text == "w{end - 1}"
    for start in 0..end {
      spans.push(Span { start, end })
      expected.push(transcript.text_of(words[places[start]..places[end - 1] + 1]))
    }
  }

  expect reopened_from(:first, source, spans) == expected
  expect reopened_from(:second, source, spans) == expected
}

test "an old quote of two words that were run together has both" {
  source = "0:01 --> 0:02\n<v Ann>So why?</v><v Tom>Rocks ahead."
  expect reopened_from(:second, source, [Span { start: 1, end: 2 }]) == ["why? Rocks"]
}

// Each was one word while escapes were left as they were typed.
table OldEscape | text: Str          | said: Str {
  plain         | "so"               | "so"
  inside        | "R&amp;D"          | "R&D"
  at_both_ends  | "&quot;so&#8221;"  | "\"so”"
  alone         | "&gt;"             | ">"
  two_words     | "so&nbsp;so"       | "so so"
  padded        | "&nbsp;so.&nbsp;"  | "so."
  only_space    | "&nbsp;"           | ""
  in_tags       | "<i>&eacute;</i>a" | "éa"
  not_one       | "Q&notes;"         | "Q&notes;"
}

type OldEscapes = List<OldEscape> where it.size <= 8

test "an old quote stays on its words once their escapes are read" (drawn: OldEscapes) {
  var spans = List<Span>(), expected = List<Text>()
  for end in 1..=drawn.size {
    for start in 0..end {
      spans.push(Span { start, end })
      said = drawn[start..end].map(word => word.said).filter(text => not text.is_empty())
      if not said.is_empty() { expected.push(said.join(" ")) }
    }
  }

  source = "0:01 --> 0:02\n{drawn.map(word => word.text).join(" ")}"
  expect reopened_from(each(Edition.first, Edition.second, Edition.third), source, spans)
    == expected
}

test "an old quote of what followed a name after a voice keeps its words, and the voice says them" {
  source = "WEBVTT\n\n00:01.000 --> 00:04.000\n<v Ann>Look: we lost it."
  expect reopened_from(each(Edition.all[..4]), source, [Span { start: 0, end: 3 }])
    == ["we lost it."]
  expect reopened(source, [(0, 3)]).clip(2).speakers() == ["ANN"]
}

test "an old quote loses a cue's number, and no word that's the same" {
  source = "1\n0:01 --> 0:04\nWe lost\n2\n2\n0:04 --> 0:06\n2 boats."
  spans = [(0, 6), (2, 3), (3, 4), (3, 6)].map(((start, end)) => Span { start, end })
  expect reopened_from(each(Edition.all[..4]), source, spans)
    == ["We lost 2 2 boats.", "2", "2 boats."]
}

test "a transcript that newer editions refuse is read by the last that accepts it" {
  source = "0:05 --> 0:09\n[0:06 → 0:08] Hello there.\n\n[0:01] Oops."
  expect reading.read(source) fails BackwardStamp { line_number: 4, .. }
  expect reopened_from(:first, source, [Span { start: 4, end: 5 }]) == ["there."]
  expect reopened_from(:second, source, [Span { start: 1, end: 2 }]) == ["there."]
}

test "a file keeps its strikes, and is refused if one has no kept word beside it" {
  expect from_file(fixtures.struck_file).map(opened => fixtures.marked_quotes(opened)[11])
    == `We left. {It rained, a lot.} 4:30 {was} early.`
  file = to_file(fixtures.tightened_story())
  expect from_file(file).map(fixtures.marked_quotes) == some([fixtures.tightened])
  misplaced = each(`"start":0,"end":3`, `"start":2,"end":5`, `"start":8,"end":9`)
  expect from_file(file.replace(`"start":2,"end":3`, misplaced)) is none
}

test "a strike stays on its words when an earlier edition's are counted again" {
  file = first_version_file([stamps_after_names], [(1, 0, 14)])
    .replace(`"note":""`, `"note":"","strikes":[{"start":6,"end":7},{"start":9,"end":12}]`)
  expect from_file(file).map(fixtures.marked_quotes)
    == some([`We lost the boat. And then? We swam {home. Was} it far?`])
}

fn unaccepted(opened: Project) -> List<Text> {
  all_notices(opened).filter(seen => not seen.is_accepted).map(seen => seen.detail)
}

test "a file keeps what was accepted, and shows the cut that its page had hidden" {
  file = each(fixtures.accepted_file, fixtures.each_cut_file, fixtures.fifth_edition_file)
  opened = from_file(file) else panic("an old story has to open")
  expect rundown.of(opened).sum(row => row.accepted.size) == 27
  expect unaccepted(opened) == ["The sentence begins before “otherwise.”"]
}

test "notices stay accepted though their clips lose a cue's number, or gain a word" {
  opened = from_file(fixtures.misread_cues_file) else panic("an old story has to open")
  expect fixtures.marked_quotes(opened) == [
    "I see.",
    `We lost the boat, {not the oars,} that night. Oh dear.`,
    "Just so.",
    `Well? Look: we swam. {And} we lived.`,
  ]
  expect rundown.of(opened).map(row => row.accepted.size) == [0, 0, 3, 0, 0, 3]
  expect unaccepted(opened) == []
}

test "an old story's strike doesn't take over the acceptance of one that's gone" {
  file = fixtures.misread_cues_file.replace(`{"fault":{"strike":["shortened",1,null]}},`, "")
  expect from_file(file).map(unaccepted) == some(["A strike skips ~0:03 of tape: “not the oars,”"])
}

// The story as a page that gave a clip one notice for its cut starts saved it, with that accepted.
fn with_old_cut_accepted(made: Project, index: Size, word: Text, is_at_strike: Bool) -> Project {
  var file = of(made)
  file.story[index].accepted.add(SavedFinding { fault: :starts_midsentence(word, is_at_strike) })

  from_file(json.encode(file)) else panic("an old story has to open")
}

test "an old acceptance goes to the one cut that was shown, though another quotes the same word" {
  source = "Ann: So we left. And we swam. But we lived."
  made = fixtures.story_from([source], [`So we left. {And} we swam. {But} we lived.`])
  [row] = rundown.of(with_old_cut_accepted(made, 0, "we", true)) else panic("there's one clip")
  expect row.notices[..2].map(notice => (notice.title, row.is_accepted(notice)))
    == [("Starts midsentence", true), ("Starts midsentence", false)]
}

test "an old acceptance goes to a cut that comes back when the clip before it is removed" {
  source = "Ann: I would never\nTom: Just go on.\nAnn: go home."
  made = fixtures.story_from([source], ["I would never", "Just go on. go home."])
  var opened = with_old_cut_accepted(made, 1, "go", false)
  opened.remove_item(opened.story[0].id)
  expect rundown.of(opened).map(row => (row.notices.size, row.warning_count())) == [(1, 0)]
}

test "a file still opens if something other than a cut has repeats, and that isn't accepted" {
  file = to_file(fixtures.with_accepted(fixtures.winter_story(), [2]))
  opened = from_file(file.replace(`"other":`, `"repeats":0,"other":`))
  expect opened.map(made => rundown.of(made).map(row => row.warning_count())) == some([0, 1, 1])
}

test "a file from before clips could be accepted opens with all its warnings" {
  opened = from_file(fixtures.winter_file) else panic("an old story has to open")
  expect opened == fixtures.winter_story()
  expect rundown.of(opened).map(row => (row.warning_count(), row.accepted.size))
    == [(0, 0), (1, 0), (1, 0)]
}

test "the page from before clips could be accepted refuses today's file" {
  expect to_file(Project()).starts_with(`{"stet_version":5,`)
}
