// Saved quotes count words, so an edition has to go on finding the same words, and refusing the
// same transcripts. If a test here fails, don't change what it expects. Put the change to the
// reader under a new Edition, and give that its own fingerprints.
import codec
import sha256
import ./reading

// All that the reader treats specially, with near misses. `_` is a space. Never add to these, since
// the fingerprints depend on them.
const marks = """
  we Ann Lee: tom: Éva élan O'Neil D’Arcy Jo-Ann R2 2 1984 x_y A_B_C A_B_C_D Speaker_2: 李: so. Why?
  al bin da de del der la van von du le of About After Around At Before By Until Since From Okay
  Mr. Mrs. Ms. Dr. Prof. Rev. St. Mt. Capt. Sgt. Lt. Gen. Gov. Sen. Rep. Vs. E.g. I.e. Jr. J. I. J.R.
  . , ; : ? ! ... ?! … " ' * & / | - -- --- – — -> --> → => >> ♪ [ ] ( ) [laughs] (she/her): um
  0:05 00:05 4:30 12:00 125:00 1250:00 1:00:05 100:00:05 0:00:05:12 0:00:05:60 0:5 0:60 0:05.5
  0:05,250 0:05.2500 0:05. 4:30pm [0:05] (0:05) [_0:05_] [0:05) \{0:05} [0:05]: [4:30] [0:05_-_0:09]
  [0:09_-_0:05] (0:05-->0:09) 0:05_-_0:09 0:05_-->_0:09 <i> </i> <v_Jo> <v.loud_Jo> </v> < > <3 <_5
  <00:05.000> <c.red> &amp; align:start X1:40 WEBVTT NOTE STYLE REGION
  """

const spaces: List<Text> = ["\t", "\u{a0}", "\u{feff}", "\u{3000}", "\u{200b}", "\r", "\r\n"]

// Each mark is tried in place of the `#`.
const frames: List<Text> = [
  "#", "# so", "so # so", "so#so", "#: so", "# Lee: so", "Ann # Lee: so", "Ann #: so", "Ann: # so",
  "Ann #", "# 4:30", "# Ann: so", "[0:05] # so", "[0:05 # 0:09] so", "0:05 # 0:09", "# so > so",
  "0:05 --> 0:09 #", "so\n\n#\nso", "so\n\n#\n0:05 --> 0:09\nso", "so\n\n#\n\n0:05 --> 0:09\nso",
]

// What comes before and after the text that's tried.
table Setting  | before: Str                 | after: Str {
  prose        | ""                          | "\nend"
  bare_stamps  | "00:00 so\nAnn: 00:01 so\n" | "\nend"
  cue          | "1\n0:00 --> 0:10\n"        | "\nend"
  labeled_cues | "WEBVTT\n\n0:00 --> 0:01\nal: so\n\n0:01 --> 0:10\n" | "\n\n0:10 --> 0:11\nbo: end"
}

fn samples() -> List<Text> {
  all = marks.words().list().map(mark => mark.replace("_", " ")) + spaces
  var made = frames.flat_map(frame => all.map(mark => frame.replace("#", mark)))

  // These don't come from `random`, whose numbers could change with Stet.
  var seed = 1
  for _ in 0..3000 {
    var text = ""
    for _ in 0..7 {
      seed = seed * 48271 % 2147483647
      text.add(all[seed / 8 % all.size])
      text.add(["", " ", " ", " ", " ", ": ", "\n", "\n\n"][seed % 8])
    }

    made.push(text)
  }

  made
}

fn counted(source: Str, edition: Edition) -> Text {
  tape = reading.read(source, edition: edition) catch _ { return "refused" }
  tape.words.map(word => word.text).join("|")
}

fn fingerprint(edition: Edition, setting: Setting) -> Text {
  readings = samples().map(text => counted(setting.before + text + setting.after, edition))
  codec.hex(sha256.sha256(readings.join("\n"))[..6])
}

table recorded_fingerprint(edition: Edition, setting: Setting) -> Str {
  :first  | :prose        => "e87c545ce3a7"
  :first  | :bare_stamps  => "bf7e90f3609f"
  :first  | :cue          => "4a945427fb1f"
  :first  | :labeled_cues => "4cf41c85b92b"
  :second | :prose        => "0b2d92943d01"
  :second | :bare_stamps  => "b130bc4bc94c"
  :second | :cue          => "1d916dc9c5de"
  :second | :labeled_cues => "eac53dc5522b"
  :third  | :prose        => "31f626c8bd51"
  :third  | :bare_stamps  => "ed74f85b23f2"
  :third  | :cue          => "a82fbddcc853"
  :third  | :labeled_cues => "ce77b9f81991"
  :fourth | :prose        => "bff050e2f75a"
  :fourth | :bare_stamps  => "96b641456667"
  :fourth | :cue          => "6b3981da294f"
  :fourth | :labeled_cues => "37d5f582ba15"
  :fifth  | :prose        => "bff050e2f75a"
  :fifth  | :bare_stamps  => "96b641456667"
  :fifth  | :cue          => "eaeeebb233b3"
  :fifth  | :labeled_cues => "08c3f1ae5249"
}

test "an edition finds the same words as it always has, in thousands of odd transcripts" {
  for edition in Edition.all {
    for setting in Setting.all {
      expect (edition, setting, fingerprint(edition, setting))
        == (edition, setting, recorded_fingerprint(edition, setting))
    }
  }
}
