import ./fixtures { story_from }
import ./pull_list
import ./rundown

const long_answer = "We left before dawn and by the time we reached the point the wind had turned and there was nothing that any of us could do."

const in_cues = """
  WEBVTT

  00:00:10.000 --> 00:00:22.000
  <v Ann>{long_answer}</v>

  00:00:11.000 --> 00:00:12.000
  <v Tom>Mm-hm.</v>

  00:00:22.000 --> 00:00:25.000
  <v Ann>So we swam home.</v>
  """

const in_ranges = """
  [0:10 - 0:22] Ann: {long_answer}
  [0:11 - 0:12] Tom: Mm-hm.
  [0:22 - 0:25] Ann: So we swam home.
  """

// The clip's length, and its times as the pull list gives them.
fn timing(source: Str, marked: Str) -> Text {
  [pull] = pull_list.of(rundown.of(story_from([source], [marked])))[0].pulls else panic("it's one")
  clip = pull.clip
  "{clip.length().text()}, {clip.start.text()} to {clip.end.text()}, {pull.bounds_text()}"
}

test "a cue or a range keeps its times when someone talks over it" {
  source = each(in_cues, in_ranges)
  expect timing(source, long_answer) == "0:12, 0:10 to 0:22, between 0:10 and 0:22"
  expect rundown.of(story_from([source], [long_answer]))[0].notices == []
  expect timing(source, long_answer.cut_text(" and there").0)
    == "~0:07, 0:10 to ~0:17, between 0:10 and 0:22"
  expect timing(source, "Mm-hm.") == "0:01, 0:11 to 0:12, between 0:11 and 0:12"
  expect timing(source, "{long_answer} Mm-hm.") == "0:12, 0:10 to 0:22, between 0:10 and 0:22"
}

test "one speaker's cue still ends when their next begins" {
  source = "0:00 --> 0:05\nAnn: We lost the boat.\n\n0:02 --> 0:07\nIt was dark."
  expect timing(source, "We lost the boat.") == "0:02, 0:00 to 0:02, between 0:00 and 0:02"
}
