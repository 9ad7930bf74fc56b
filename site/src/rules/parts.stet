// The parts that a listener hears, one after another.
import unicode
import ./clips { Clip }
import ./clock { Seconds, Time }
import ./stamps

// A shorter sound could pass for a breath.
pub const shortest_break = 3

pub data Sound { description: Text = "", seconds: Seconds = 5 }

pub type Part = clip(Clip) | narration(Text) | sound(Sound)

pub fn Part.length(self) -> Time {
  claim match self {
    :clip(clip) => result == clip.length()
    :narration(_) => result.is_estimate or result.seconds == 0
    :sound(sound) => result.seconds == sound.seconds and not result.is_estimate
  }

  match self {
    :clip(clip) => clip.length()
    :narration(text) => {
      count = unicode.words(text).size
      Time { seconds: max(stamps.speaking_time(count), min(count, 1)), is_estimate: count > 0 }
    }
    :sound(sound) => Time { seconds: sound.seconds, is_estimate: false }
  }
}

// Two clips are still joined if all that's between them is blank narration or a moment of sound.
pub fn Part.is_heard(self) -> Bool {
  claim if self is :clip(_) { result }
  claim if self is :narration(text) { result == (unicode.trim(text).size > 0) }
  claim if self is :sound(sound) { result == (sound.seconds >= 3) }

  match self {
    :clip(_) => true
    :narration(text) => not unicode.trim(text).is_empty()
    :sound(sound) => sound.seconds >= shortest_break
  }
}

pub fn total(times: [Time]) -> Time {
  claim result.seconds == times.sum(time => time.seconds)
  claim result.is_estimate == any time in times { time.is_estimate }

  Time {
    seconds: times.sum(time => time.seconds),
    is_estimate: times.any(time => time.is_estimate),
  }
}
