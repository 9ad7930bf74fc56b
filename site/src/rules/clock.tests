test "stamps are read in the forms that transcripts use" {
  expect read("3:07") == 187
  expect read("125:00") == 7500
  expect read("01:03:07") == 3787
  expect read("00:00:04,499") == 4
  expect read("00:04.5") == 5
  expect read("01:03:07:24") == 3787
}

test "a number that isn't written like a stamp isn't a time" {
  expect read(each("", "7", "3:7", "3:60", "1:60:00", "-1:00", "3:07pm", "3:07.", ":07")) is none
}

test "a time reads back as it was written" (seconds: Seconds) {
  if seconds < 100 * 3600 { expect read(write(seconds)) == seconds }
}

test "only an estimate has a tilde" {
  expect Time { seconds: 3787, is_estimate: true }.text() == "~1:03:07"
  expect Time { seconds: 7, is_estimate: false }.text() == "0:07"
}
