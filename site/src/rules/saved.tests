import ../sample/sample
import ./fixtures { story_of }

test "a project reads back as it was saved" {
  expect from_file(to_file(sample.story())) == sample.story()
  expect from_file(to_file(Project())) == Project()
}

test "a file whose parts don't fit is refused" {
  file = to_file(story_of(["Sit down."]))
  expect from_file(file) is not none
  expect from_file(file.replace("Sit down.", "")) is none
  expect from_file(file.replace("[1:06]", "[0:06]")) is none
  expect from_file(file.replace(`"clip":3`, `"clip":9`)) is none
  expect from_file(each("", "\{}", "[1]")) is none
}
