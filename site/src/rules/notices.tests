import ./fixtures { story_from }

fn notices_on(source: Str, lines: [Str]) -> List<List<Notice>> {
  all = story_from([source], lines).parts()
  List.filled_by(all.size, index => of_part(all, index))
}

fn findings(source: Str, lines: [Str]) -> List<List<Text>> {
  notices_on(source, lines).map(found => found.map(notice => "{notice.title}. {notice.detail}"))
}

fn warnings(source: Str, lines: [Str]) -> List<List<Text>> {
  notices_on(source, lines)
    .map(found => found.filter(notice => notice.is_warning()).map(notice => notice.title))
}

const old_boat = "Ann: We lost the boat. It was old. We swam home."

test "struck words aren't reused, but playing them later is a reversal" {
  expect warnings(old_boat, [`We lost the boat. {It was old.} We swam home.`, ">So", "It was old."])
    == [[], [], ["Order reversed"]]
  expect warnings(old_boat, ["We lost the boat. It was old. We swam home.", ">So", "It was old."])
    == [["Words reused"], [], ["Order reversed", "Words reused"]]
}

test "a notice of reuse quotes and counts just the words that both clips keep" {
  lines = [`We lost the boat. {It was old.} We swam home.`, ">So", "boat. It was old. We swam"]
  expect findings(old_boat, lines)[2]
    .has("Words reused. Clip 1 also has “boat. // We swam” (3 words).")
}

test "a speaker who's struck out neither makes a reversal nor hides one" {
  source = "Tom: Why?\nAnn: We left.\nTom: Mm.\nAnn: It rained.\nTom: I see."
  lines = ["I see.", ">So", `We left. {Mm.} It rained.`, ">So", "Why?"]
  expect not warnings(source, lines)[2].has("Order reversed")
  expect findings(source, lines)[4]
    == ["Order reversed. TOM said this before the end of clip 1, which plays first."]
}

test "loose timing goes by the kept words and their own time" {
  expect findings("[0:00] One. [0:01] Um. [0:20] Two. [0:21]", [`One. {Um.} Two.`])[0]
    .all(finding => not finding.starts_with("Loose"))
  expect findings("[0:00] One. [0:06] Um. Um. [0:07] Two. [0:14]", [`One. {Um. Um.} Two.`])[0]
    .any(finding => finding.starts_with("Loose"))
}
