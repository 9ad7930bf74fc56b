import ./clips { Quote }
import ./fixtures { hesitant_story, quote_of, story_from, story_of, winter_story, with_accepted }
import ./project { Project }
import ./pull_list
import ./rundown
import ./transcript

// Each notice's title, after its clip's number and whether it's accepted.
fn marks(made: Project) -> List<Text> {
  rundown.of(made).flat_map(
    row => row.notices.map(
      notice => "{row.number} {if row.is_accepted(notice) { "OK" } else { "!" }} {notice.title}"
    )
  )
}

fn warning_counts(made: Project) -> List<Int> { rundown.of(made).map(row => row.warning_count()) }

fn add_clip(edit made: Project, index: Size, words: Str) {
  quote_id = made.highlight(quote_of(made, words))
  made.insert(index, Item { id: made.unused_id(), content: :clip(quote_id) })
}

test "accepting takes in a clip's warnings and notes, until it's taken back" {
  var made = with_accepted(hesitant_story(), [1])
  expect marks(made) == ["1 OK Starts midsentence", "1 OK Shortened"]
  expect warning_counts(made) == [0] and warning_counts(hesitant_story()) == [1]
  (rows, before) = (rundown.of(made), rundown.of(hesitant_story()))
  expect rundown.running_time(rows).text() == "~0:04"
  expect pull_list.of(rows) == pull_list.of(before)
  made.take_back_acceptance(made.story[0].id)
  expect made == hesitant_story()
}

test "a clip is accepted, and not its quote" {
  made = with_accepted(story_of(["It was", ">So", "It was"]), [1])
  expect warning_counts(made) == [0, 0, 3]
  expect pull_list.of(rundown.of(made))[0].pulls.map(pull => pull.numbers) == [[1, 3]]
}

test "a join stays accepted through narration, labels and new clip numbers" {
  var made = with_accepted(winter_story(), [2])
  expect marks(made) == ["2 OK Distant remarks joined", "3 ! Ends midsentence"]
  made.append(:narration("That winter."))
  made.move_item(made.story[3].id, 0)
  made.set_content(made.story[0].id, :narration("That spring."))
  _ = made.highlight(Quote { ..quote_of(made, "I’m sorry."), labels: ["apology"] })
  expect marks(made) == ["3 OK Distant remarks joined", "4 ! Ends midsentence"]
}

test "a move brings only the new join to check, and moving back brings none" {
  var made = with_accepted(story_of(["It was cold.", "Now I am"]), [2])
  add_clip(edit made, 0, "I will stop soon.")
  made.move_item(made.story[0].id, 1)
  expect marks(made).filter(mark => mark.starts_with("3"))
    == ["3 ! Order reversed", "3 OK Ends midsentence"]
  made.accept(made.story[2].id)
  made.move_item(made.story[1].id, 0)
  expect marks(made).filter(mark => mark.starts_with("3"))
    == ["3 OK Distant remarks joined", "3 OK Ends midsentence"]
}

test "the same warning about another clip is new, though that clip has the same words" {
  source = "Ann: Did I? Yes. Then. Yes."
  var made = with_accepted(story_from([source], ["Did I?"]), [1])
  again = made.highlight(Quote { recording: 1, span: transcript.Span { start: 4, end: 5 } })
  add_clip(edit made, 0, "Yes.")
  made.accept(made.story[1].id)
  expect marks(made) == ["2 OK Order reversed"]
  made.remove_item(made.story[0].id)
  made.insert(0, Item { id: made.unused_id(), content: :clip(again) })
  expect marks(made) == ["2 ! Order reversed"]
}

test "each further use of a clip's words is reported" {
  var made = with_accepted(story_of(["Sit down.", ">So", "Sit down."]), [1])
  add_clip(edit made, 3, "Sit down.")
  expect marks(made)[..2] == ["1 OK Words reused", "1 ! Words reused"]
}

test "a clip that takes a removed one's place isn't accepted" {
  var made = with_accepted(winter_story(), [3])
  made.remove_item(made.story[2].id)
  add_clip(edit made, 2, "Then we left")
  expect marks(made) == ["2 ! Distant remarks joined", "3 ! Ends midsentence"]
}

test "a cut that's uncovered at a clip's edge is new, though one at its strike was accepted" {
  lines = ["We lost", `the {boat. Then} the`, "sea rose."]
  var made = with_accepted(story_from(["Ann: We lost the boat. Then the sea rose."], lines), [2])
  expect marks(made) == ["2 OK Starts midsentence", "2 OK Ends midsentence", "2 OK Shortened"]
  for index in [2, 0] { made.remove_item(made.story[index].id) }
  expect marks(made) == ["1 ! Starts midsentence", "1 ! Ends midsentence", "1 OK Shortened"]
}

test "a reversal is new once the narration in it goes" {
  var made = with_accepted(story_of(["It was cold.", ">So", "I started young."]), [3])
  expect marks(made) == ["3 OK Order reversed"]
  made.set_content(made.story[1].id, :narration(""))
  expect marks(made) == ["3 ! Order reversed"]
  made.set_content(made.story[1].id, :narration("But"))
  expect marks(made) == ["3 OK Order reversed"]
}
