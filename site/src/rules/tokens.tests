import ./editions { latest_edition }

fn shown(line: Str, expects_stamp: Bool = false) -> Text {
  var habits = Habits { stamp_opens_line: expects_stamp }
  of_line(line, edit habits, latest_edition)
    .map(token => match token {
      :stamp(seconds) => "@{seconds}"
      :range(start, end) => "@{start}-{end}"
      :speaker(name) => "<{name}>"
      :word(text, _) => text
    })
    .join(" ")
}

test "a stamp may come before or after the name" {
  expect shown(each("[1:05] Ann Lee: Hi.", "1:05 Ann Lee: Hi.", "00:01:05 - ANN LEE: Hi."))
    == "@65 <ANN LEE> Hi."
  expect shown(each("Ann Lee: [1:05] Hi.", "Ann Lee (01:05): Hi.", "Ann Lee: 01:05 Hi."))
    == "<ANN LEE> @65 Hi."
  expect shown(each("Speaker 2  1:05", "Speaker 2 [1:05]")) == "<SPEAKER 2> @65"
  expect shown(each("1:05", "(01:05):")) == "@65"
}

test "names have titles, particles and accents" {
  expect shown("Dr. Éva de Vries: Ja.") == "<DR. ÉVA DE VRIES> Ja."
}

test "a bracketed stamp counts anywhere" {
  expect shown("Café.[3:10]Then (3:15) we [laughs] left") == "Café. @190 Then @195 we [laughs] left"
}

test "a range has a start and an end" {
  expect shown(each("[00:07.000 --> 00:12.000]  Hi.", "(0:07 - 0:12) Hi.")) == "@7-12 Hi."
  expect shown(each("0:07 - 0:12", " 00:07–00:12 ", "\u{feff}00:07\u{a0}-\t00:12")) == "@7-12"
  expect shown("[ 0:07 ] Hi.") == "@7 Hi."
  expect shown("[0:07 - laughter]") == "[0:07 - laughter]"
}

test "spoken times and colons stay as words" {
  line = each(
    "We left at 4:30",
    "4:30 was the first sailing.",
    "At 4:30",
    "4:30 - 5:00 was the rush.",
    "It ran 4:30 - 5:00",
    "She said: no.",
    "Yes. Tom: him.",
  )
  expect shown(line) == line
  expect shown("14:30 and then", expects_stamp: true) == "@870 and then"
}

test "any line can be read" (line: Text, so_far: Habits, edition: Edition) {
  var habits = so_far
  _ = of_line(line, edit habits, edition)
}
