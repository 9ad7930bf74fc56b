import ./reading

table Name   | text: Str {
  plain      | "Tom"
  lower_case | "tom"
  initials   | "J.R."
  suffix     | "Tom Lee Jr."
  particle   | "Tom du Pré"
  role       | "TOM LEE, HOST"
  numbered   | "Speaker #2"
  long       | "Dr. Tom Al Lee Baker"
}

table Heading | pattern: Str {
  plain       | "\n#: "
  touching    | "\n#:"
  spaced      | "\n# : "
  aside       | "\n# (on the phone): "
  timed       | "\n# 0:02: "
  stamped     | "\n# [0:02]: "
  dashed      | "\n- #: "
  chevrons    | "\n>> #: "
  bold        | "\n**#:** "
  bracketed   | "\n[#]: "
  run_on      | " [0:02] #: "
}

test "however a turn is headed, its words aren't given to the last speaker without a warning" {
  (top, heading) = (each("", "0:01 --> 0:09\n"), each(Heading.all).pattern)
  source = "{top}Ann: I saw it.{heading.replace("#", each(Name.all).text)}Yes I sank it."
  is_missed = reading.read(source).words.last()?.speaker == "ANN"
  expect of(source).map(found => found.line_number)
    == if is_missed { [source.lines().size] } else { [] }
}

test "ordinary speech with a colon isn't taken for a name" {
  line = each("She said: no.", "At 4:30 we left.", "Here is the thing: no.", ": so")
  expect of("Ann: Look: so.\n{line}") == []
}
