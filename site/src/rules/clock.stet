// Times on a recording, as they're read and written.

// A stamp has at most two digits for its hours.
pub type Seconds = Int where 0 <= it <= 100 * 3600

// A moment or a length. It's an estimate unless it comes straight from the stamps.
pub data Time { seconds: Int, is_estimate: Bool }

// Every time that's shown or exported is written by this, so an estimate always has its mark.
pub fn Time.text(self, with_hours: Bool = false) -> Text {
  claim result.starts_with("~") == @is_estimate
  claim result.ends_with(write(@seconds, with_hours))

  if @is_estimate { "~{write(@seconds, with_hours)}" } else { write(@seconds, with_hours) }
}

// No time is between two clips if the second talks over the first.
pub fn between(from: Time, to: Time) -> Time {
  Time {
    seconds: max(to.seconds - from.seconds, 0),
    is_estimate: from.is_estimate or to.is_estimate,
  }
}

// Writes 3:07, or 1:03:07 from an hour on. A spreadsheet needs 0:03:07, or it reads three hours.
pub fn write(seconds: Int, with_hours: Bool = false) -> Text {
  (hours, minutes, rest) = (seconds / 3600, seconds / 60 % 60, (seconds % 60).zero_pad(2))
  if with_hours or hours > 0 { "{hours}:{minutes.zero_pad(2)}:{rest}" } else { "{minutes}:{rest}" }
}

// Reads 3:07, 01:03:07, 01:03:07.600 or 01:03:07:12. A fraction is rounded to the nearest second,
// and a count of frames is dropped.
pub fn read(text: Str) -> Seconds? {
  (whole, fraction) = text.cut_in(ascii_set(".,"))
  seconds = match whole.split(':').list() {
    [minutes, rest] => (try number(minutes, 3)) * 60 + (try sixtieths(rest))
    [hours, minutes, rest] => try from_hours(hours, minutes, rest)
    [hours, minutes, rest, frames] if sixtieths(frames) is not none =>
      try from_hours(hours, minutes, rest)
    else => return none
  }

  Seconds.of(seconds + (try rounded(fraction else "0")))
}

fn from_hours(hours: Str, minutes: Str, seconds: Str) -> Int? {
  (try number(hours, 2)) * 3600 + (try sixtieths(minutes)) * 60 + (try sixtieths(seconds))
}

fn number(digits: Str, most_digits: Int) -> Int? {
  if digits.size <= most_digits { digits.parse_digits(10) } else { none }
}

fn sixtieths(digits: Str) -> Int? {
  value = try number(digits, 2)
  if digits.size == 2 and value < 60 { value } else { none }
}

fn rounded(fraction: Str) -> Int? {
  _ = try number(fraction, 3)
  if fraction >= "5" { 1 } else { 0 }
}
