// Puts each flag into words, for the page and for the exported script.
import ./clips { Clip, Strike }
import ./clock
import ./cuts { Cut }
import ./flags { Flag, Join }
import ./parts { Part }
import ./transcript { Span, Word }

// A note isn't counted among the warnings.
pub type Severity = note | caution | serious

pub data Notice { flag: Flag, severity: Severity, title: Text, detail: Text }

pub fn Notice.is_warning(self) -> Bool { @severity != :note }

// Whether it's about how the clip follows what came before, and not about the clip itself.
pub fn Notice.is_at_join(self) -> Bool { @flag is :join(_, _) | :out_of_order(_, _) }

pub fn of_part(parts: [Part], index: Size) -> List<Notice> {
  claim result.map(notice => notice.flag) == flags.of_part(parts, index)
  claim every notice in result {
    notice.is_warning()
      == (notice.flag is not (:join(:shortened, _) | :strike(:shortened, _) | :loose_timing))
  }

  flags.of_part(parts, index).map(flag => {
    (severity, title) = heading(flag)
    Notice { flag, severity, title, detail: detail(flag, parts, index) }
  })
}

fn heading(flag: Flag) -> (Severity, Text) {
  match flag {
    :join(kind, _) | :strike(kind, _) => join_heading(kind)
    :negation_struck(_) => (:caution, "Meaning may change")
    :out_of_order(_, _) => (:caution, "Order reversed")
    :reused(_, _) => (:caution, "Words reused")
    :starts_midsentence(_) => (:caution, "Starts midsentence")
    :ends_midsentence(_) => (:caution, "Ends midsentence")
    :loose_timing => (:note, "Loose timing")
  }
}

fn join_heading(kind: Join) -> (Severity, Text) {
  match kind {
    :reversed => (:serious, "Order reversed")
    :distant => (:serious, "Distant remarks joined")
    :other_recording => (:serious, "Two recordings joined")
    :other_answer => (:caution, "Someone else spoke in between")
    :shortened => (:note, "Shortened")
  }
}

fn detail(flag: Flag, parts: [Part], index: Size) -> Text {
  clip = clip_at(parts, index)
  match flag {
    :join(kind, earlier) => join_detail(kind, clip_at(parts, earlier), clip, "clip {earlier + 1}")
    :out_of_order(speaker, earlier) =>
      "{speaker} said this before the end of clip {earlier + 1}, which plays first."
    :reused(_, other) => {
      shared = clip.quote.kept_with(clip_at(parts, other).quote)
      count = shared.sum(span => span.size()).with_noun("word", "words")
      "Clip {other + 1} also has “{excerpts(clip, shared)}” ({count})."
    }
    :starts_midsentence(cut) => {
      word = word_at(parts, cut)
      "{sentence_of(word, clip.words[0])} begins before “{word.text}”"
    }
    :ends_midsentence(cut) => {
      word = word_at(parts, cut)
      "{sentence_of(word, clip.words[clip.words.size - 1])} isn’t over at “{word.text}”"
    }
    :strike(kind, which) => strike_detail(kind, clip.strikes[which])
    :negation_struck(which) => {
      strike = clip.strikes[which]
      at = flags.negation_in(strike) else panic("only a negation is flagged")
      "Without “{strike.words[at].text}” this may say something else."
    }
    :loose_timing => "That’s a long time for these words. Another stamp nearby would help."
  }
}

fn word_at(parts: [Part], cut: Cut) -> read Word { clip_at(parts, cut.part).words[cut.word] }

// It says whose sentence was cut, if someone else is speaking at the clip's edge.
fn sentence_of(word: Word, edge: Word) -> Text {
  if word.speaker == edge.speaker { "The sentence" } else { "{word.speaker}’s sentence" }
}

fn join_detail(kind: Join, first: Clip, second: Clip, first_name: Str) -> Text {
  match kind {
    :reversed => "This was said before the end of {first_name}, but plays straight after it."
    :other_recording =>
      "This sounds continuous with {first_name}, which is from {first.recording_name}."
    :distant => "This sounds continuous with {first_name}, but skips {gap(first, second)}."
    :other_answer => "The join skips {gap(first, second)}, so this may answer another question."
    :shortened => "The join skips {gap(first, second)}."
  }
}

fn strike_detail(kind: Join, strike: Strike) -> Text {
  skipped = "{strike.skipped().text()} of tape: “{transcript.text_of(strike.words)}”"
  match kind {
    :distant => "This sounds continuous, but a strike skips {skipped}"
    :other_answer => "What follows may answer another question, since a strike skips {skipped}"
    else => "A strike skips {skipped}"
  }
}

fn gap(first: Clip, second: Clip) -> Text {
  words = second.quote.span.start - first.quote.span.end
  "{clock.between(first.end, second.start).text()} of tape ({words.with_noun("word", "words")})"
}

// A long passage is given by its first and last words, as on a cue sheet.
pub fn excerpt(words: [Word], each_end: Int = 6) -> Text {
  if words.size <= 2 * each_end + 2 { return transcript.text_of(words) }
  "{transcript.text_of(words[..each_end])} … {transcript.text_of(words[words.size - each_end..])}"
}

// Each piece is shortened by itself, so that no strike's mark is lost.
pub fn excerpts(clip: Clip, pieces: [Span]) -> Text {
  pieces.map(piece => excerpt(clip.words_in(piece))).join(" // ")
}

pub fn clip_at(parts: [Part], index: Size) -> read Clip {
  :clip(clip) = parts[index] else panic("only clips are flagged")
  clip
}
