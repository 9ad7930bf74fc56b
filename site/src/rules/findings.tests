import random { Rng }
import ./clips { Quote }
import ./fixtures {
  all_notices, hesitant_story, quote_of, recording_of, story_from, story_of, talked_across,
  winter_story, with_accepted,
}
import ./names { Name }
import ./project { Item, Project }
import ./pull_list
import ./rundown
import ./transcript

// Each notice's title, after its clip's number and whether it's accepted.
fn marks(made: Project) -> List<Text> {
  all_notices(made).map(seen => "{seen.mark()} {seen.title}")
}

fn warning_counts(made: Project) -> List<Int> { rundown.of(made).map(row => row.warning_count()) }

fn add_clip(edit made: Project, index: Size, words: Str) {
  quote_id = made.highlight(quote_of(made, words))
  made.insert(index, Item { id: made.unused_id(), content: :clip(quote_id) })
}

test "accepting takes in a clip's warnings and notes, until it's taken back" {
  var made = with_accepted(hesitant_story(), [1])
  expect marks(made) == ["1 OK Starts midsentence", "1 OK Shortened"]
  expect warning_counts(made) == [0] and warning_counts(hesitant_story()) == [1]
  (rows, before) = (rundown.of(made), rundown.of(hesitant_story()))
  expect rundown.running_time(rows).text() == "~0:04"
  expect pull_list.of(rows) == pull_list.of(before)
  made.take_back_acceptance(made.story[0].id)
  expect made == hesitant_story()
}

test "a clip is accepted, and not its quote" {
  made = with_accepted(story_of(["It was", ">So", "It was"]), [1])
  expect warning_counts(made) == [0, 0, 3]
  expect pull_list.of(rundown.of(made))[0].pulls.map(pull => pull.numbers) == [[1, 3]]
}

test "a join stays accepted through narration, labels and new clip numbers" {
  var made = with_accepted(winter_story(), [2])
  expect marks(made) == ["2 OK Distant remarks joined", "3 ! Ends midsentence"]
  made.append(:narration("That winter."))
  made.move_item(made.story[3].id, 0)
  made.set_content(made.story[0].id, :narration("That spring."))
  _ = made.highlight(Quote { ..quote_of(made, "I’m sorry."), labels: ["apology"] })
  expect marks(made) == ["3 OK Distant remarks joined", "4 ! Ends midsentence"]
}

test "a move brings only the new join to check, and moving back brings none" {
  var made = with_accepted(story_of(["It was cold.", "Now I am"]), [2])
  add_clip(edit made, 0, "I will stop soon.")
  made.move_item(made.story[0].id, 1)
  expect marks(made).filter(mark => mark.starts_with("3"))
    == ["3 ! Order reversed", "3 OK Ends midsentence"]
  made.accept(made.story[2].id)
  made.move_item(made.story[1].id, 0)
  expect marks(made).filter(mark => mark.starts_with("3"))
    == ["3 OK Distant remarks joined", "3 OK Ends midsentence"]
}

test "the same warning about another clip is new, though that clip has the same words" {
  source = "Ann: Did I? Yes. Then. Yes."
  var made = with_accepted(story_from([source], ["Did I?"]), [1])
  again = made.highlight(Quote { recording: 1, span: transcript.Span { start: 4, end: 5 } })
  add_clip(edit made, 0, "Yes.")
  made.accept(made.story[1].id)
  expect marks(made) == ["2 OK Order reversed"]
  made.remove_item(made.story[0].id)
  made.insert(0, Item { id: made.unused_id(), content: :clip(again) })
  expect marks(made) == ["2 ! Order reversed"]
}

test "each further use of a clip's words is reported" {
  var made = with_accepted(story_of(["Sit down.", ">So", "Sit down."]), [1])
  add_clip(edit made, 3, "Sit down.")
  expect marks(made)[..2] == ["1 OK Words reused", "1 ! Words reused"]
}

test "a clip that takes a removed one's place isn't accepted" {
  var made = with_accepted(winter_story(), [3])
  made.remove_item(made.story[2].id)
  add_clip(edit made, 2, "Then we left")
  expect marks(made) == ["2 ! Distant remarks joined", "3 ! Ends midsentence"]
}

test "a cut that's uncovered at a clip's edge is new, though one at its strike was accepted" {
  lines = ["We lost", `the {boat. Then} the`, "sea rose."]
  var made = with_accepted(story_from(["Ann: We lost the boat. Then the sea rose."], lines), [2])
  expect marks(made) == ["2 OK Starts midsentence", "2 OK Ends midsentence", "2 OK Shortened"]
  for index in [2, 0] { made.remove_item(made.story[index].id) }
  expect marks(made) == [
    "1 ! Starts midsentence",
    "1 OK Starts midsentence",
    "1 OK Ends midsentence",
    "1 ! Ends midsentence",
    "1 OK Shortened",
  ]
}

// Each cut's notice, after its clip's number and whether it's accepted.
fn cuts_in(made: Project) -> List<Text> {
  all_notices(made)
    .filter(seen => seen.title.ends_with("midsentence"))
    .map(seen => "{seen.mark()} {seen.detail}")
}

test "an accepted cut doesn't hide one that another clip brings" {
  expect warning_counts(story_from([talked_across], ["go on.", "take the money."])) == [2, 0]
  var made = with_accepted(story_from([talked_across], ["go on."]), [1])
  add_clip(edit made, 1, "take the money.")
  expect cuts_in(made)
    == ["1 OK The sentence begins before “go”", "1 ! ANN’s sentence begins before “take”"]
  expect warning_counts(made) == [1, 0] and warning_counts(with_accepted(made, [1])) == [0, 0]
}

test "an accepted cut doesn't hide one that's left when a clip is removed" {
  source =
    "[0:00] Ann: I took the money,\nTom: You took it, right? Okay.\nAnn: back to the bank. [0:08]"
  lines = [`I took the money, You took it, {right?} Okay.`, "back to the bank."]
  var made = with_accepted(story_from([source], lines), [1])
  made.remove_item(made.story[1].id)
  expect cuts_in(made)
    == ["1 ! ANN’s sentence isn’t over at “money,”", "1 OK The sentence isn’t over at “it,”"]
  expect warning_counts(made) == [1]
}

test "a reversal is new once the narration in it goes" {
  var made = with_accepted(story_of(["It was cold.", ">So", "I started young."]), [3])
  expect marks(made) == ["3 OK Order reversed"]
  made.set_content(made.story[1].id, :narration(""))
  expect marks(made) == ["3 ! Order reversed"]
  made.set_content(made.story[1].id, :narration("But"))
  expect marks(made) == ["3 OK Order reversed"]
}

fn retighten(edit made: Project, index: Size, words: Str) {
  :clip(quote_id) = made.story[index].content else panic("only a clip has words")
  made.set_quote(quote_id, quote_of(made, words))
}

test "a trim or a strike takes the whole acceptance back, but saving the same words doesn't" {
  var made = with_accepted(hesitant_story(), [1])
  retighten(edit made, 0, `we lost, {um,} the boat.`)
  expect marks(made) == ["1 OK Starts midsentence", "1 OK Shortened"]
  retighten(edit made, 0, each(`we lost, {um, the} boat.`, `lost, {um,} the boat.`))
  expect marks(made) == ["1 ! Starts midsentence", "1 ! Shortened"]
}

test "trimming a clip onto a second take of the same words takes its acceptance back" {
  var made = with_accepted(story_from(["Ann: So we lost, we lost, see."], ["we lost,"]), [1])
  made.set_quote(2, Quote { recording: 1, span: transcript.Span { start: 3, end: 5 } })
  expect made.clip(2).text() == "we lost," and warning_counts(made) == [2]
}

test "changing a clip brings back only those of other clips' notices that are about it" {
  var made = with_accepted(story_of(["It was cold.", "Now I am", "Sit down."]), [2, 3])
  retighten(edit made, 0, "I started young. It was cold.")
  expect marks(made)
    == ["2 ! Distant remarks joined", "2 OK Ends midsentence", "3 OK Two recordings joined"]
}

fn corrected(take made: Project, part: Str, correction: Str) -> Project {
  source = made.recordings[1].source
  expect source.contains(part)
  made.revise_recording(1, recording_of("renamed.wav", source.replace(part, correction)))
  made
}

test "a correction that leaves the clips' words alone leaves them accepted" {
  (part, correction) = each(
    ("[0:00]", "[0:00] Tom: Who took it?\n"),
    ("a long", "such a very long"),
    ("Ann", "Jo"),
    ("the island", "for good"),
  )
  expect marks(corrected(with_accepted(winter_story(), [2, 3]), part, correction))
    == ["2 OK Distant remarks joined", "3 OK Ends midsentence"]
}

test "a correction to a kept or a struck word takes the acceptance back" {
  made = with_accepted(hesitant_story(), [1])
  expect marks(corrected(made, "boat", "vote")) == ["1 ! Starts midsentence", "1 ! Shortened"]
  tightened = story_from(["Ann: So I, um, well, er, went."], [`I, {um, well, er,} went.`])
  expect marks(corrected(with_accepted(tightened, [1]), "well", "never"))
    == ["1 ! Starts midsentence", "1 ! Shortened", "1 ! Meaning may change"]
  expect marks(corrected(with_accepted(winter_story(), [2, 3]), "took", "shook"))
    == ["2 ! Distant remarks joined", "3 OK Ends midsentence"]
}

test "a corrected stamp brings back a skip that's now distant, or distant by another time" {
  lines = [`One. {Um.} Two.`, "Three."]
  source = "Ann: One. [0:01] Um. [0:03] Two. [0:04] So. [0:50] Three."
  made = with_accepted(story_from([source], lines), [1, 2])
  expect marks(corrected(made, "0:01", "0:02")) == ["1 OK Shortened", "2 OK Distant remarks joined"]
  expect marks(corrected(made, "0:50", "9:50")) == ["1 OK Shortened", "2 ! Distant remarks joined"]
  expect marks(corrected(made, "[0:03] Two. [0:04]", "[0:43] Two. [0:44]"))
    == ["1 ! Distant remarks joined", "2 ! Shortened"]
}

test "new names for speakers and recordings leave notices accepted" {
  lines = ["It was cold.", ">So", "I started young.", "Sit down."]
  var made = corrected(with_accepted(story_of(lines), [3, 4]), "Ann", "Ann")
  for id in [1, 2] {
    made.rename_speakers(id, Map.of(["ANN"], name => (Text(name), Name("JO"))))
  }

  expect rundown.of(made)[2].notices[0].detail.starts_with("JO said")
  expect marks(made) == ["3 OK Order reversed", "4 OK Two recordings joined"]
}

// Three people break off and go on, all in the same words, so that one cut looks like another.
fn draw_crosstalk(edit rng: Rng) -> Text {
  var source = "Ann: so."
  for _ in 0..10 {
    source.add(
      "\n{["Ann", "Tom", "Jo"][rng.below(3)]}: {["so", "so so", "so. So so"][rng.below(3)]}"
    )
  }

  source
}

// Each first or last word that's missing from a sentence of which a run plays some, after the id of
// the clip that's to blame.
fn missing_ends(made: Project) -> List<(Int, Size, Bool)> {
  quotes =
    made.parts().filter_map(part => if part is :clip(clip) { some(clip.quote) } else { none })
  var found = Set<(Int, Size, Bool)>(), first = 0
  for last in 0..quotes.size {
    if quotes.get(last + 1)?.span.start == quotes[last].span.end { continue }
    run = quotes[first..last + 1]
    for heard in run.flat_map(quote => quote.span.positions().filter(at => quote.keeps(at))) {
      word = made.recordings[1].transcript.words[heard]
      for (at, is_start) in [(word.first_of_sentence, true), (word.last_of_sentence, false)] {
        if run.any(quote => quote.keeps(at)) { continue }
        edge = if is_start { 0 } else { run.size - 1 }
        index = first + (run.find_where(quote => quote.span.has(at)) else edge)
        found.add((made.story[index].id, at, is_start))
      }
    }

    first = last + 1
  }

  found.keys()
}

test "a cut that she hasn't accepted is always a warning, however like an accepted one it is" (
  seed: Int,
) {
  var rng = random.new(seed), accepted = List<(Int, Size, Bool)>()
  var made = story_from([draw_crosstalk(edit rng)], [])
  size = made.recordings[1].size()
  for _ in 0..30 {
    (index, length) = (rng.below(max(made.story.size, 1)), 1 + rng.below(4))
    id = made.story.get(index)?.id
    match (rng.below(4), id) {
      (0, some(chosen)) => {
        accepted += missing_ends(made).filter(cut => cut.0 == chosen)
        made.accept(chosen)
      }
      (1, some(chosen)) => {
        accepted.retain(cut => cut.0 != chosen)
        made.remove_item(chosen)
      }
      (step, _) => {
        // It carries the tape on, before the story's first clip or after its last.
        spans = made.parts()
          .filter_map(it => if it is :clip(clip) { some(clip.quote.span) } else { none })
        from = (if step == 2 {
          spans.first().map(it => it.start - length)
        } else {
          spans.last().map(it => Int(it.end))
        }) else rng.below(size)

        if from < 0 or from + length > size { continue }
        span = transcript.Span { start: from, end: from + length }
        struck = span.positions().filter(at => from < at < span.end - 1 and rng.below(2) == 0)
        quote = Quote { recording: 1, span }.with_words(span, Set.of(struck))
        content = project.Content.clip(made.highlight(quote else panic("its edges are kept")))
        made.insert(if step == 2 { 0 } else { spans.size }, Item { id: made.unused_id(), content })
      }
    }

    unheard = missing_ends(made).filter(cut => not accepted.has(cut))
    for row in rundown.of(made) {
      warnings = row.unaccepted().count(notice => notice.title.ends_with("midsentence"))
      expect warnings >= unheard.count(cut => cut.0 == row.item.id)
    }
  }
}
