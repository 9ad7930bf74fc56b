// A transcript's timestamps, and the times that are estimated from them.
import ./clock { Seconds, Time }
import ./periods { Period }

// The pace of narration, and of speech that has no stamp on one side.
pub const words_a_minute = 150

// A position is a gap between words, numbered by how many words come before it.
pub data Stamp {
  position: Size,
  seconds: Seconds,
  // How long the words before it go on, if it's where someone begins to talk over them.
  talked_over_until: Seconds? = none,
  // How many words come before it on its line, if it's the first stamp there. No time depends on
  // this. It's only for corrections, which know a take by the stamp on its line.
  lead: Size = 0,
} where talked_over_until is not some(until) or seconds < until

// The time for the words before it.
pub fn Stamp.closing(self) -> Seconds { @talked_over_until else @seconds }

// The stamps as they're shown, where the end of any words that are talked over is one too.
pub fn with_ends(stamps: [Stamp]) -> List<Stamp> {
  var found = List<Stamp>()
  for stamp in stamps {
    if stamp.talked_over_until is some(seconds) {
      found.push(Stamp { position: stamp.position, seconds })
    }

    found.push(stamp)
  }

  found
}

// Two stamps in one gap mark a silence. A clip ends at the first of them, and starts at the last.
pub type Edge = start | end

pub type Stamps { pub readonly all: List<Stamp> }
  // Time never runs backward.
  claim every later in 0..@all.size {
    every earlier in 0..later { is_in_order(@all[earlier], @all[later]) }
  }

fn is_in_order(earlier: Stamp, later: Stamp) -> Bool {
  earlier.position <= later.position and earlier.seconds <= later.seconds
}

pub fn Stamps.new() -> Stamps { Stamps { all: [] } }

// Returns false if the stamp is earlier than one that's there already.
pub fn Stamps.add(edit self, stamp: Stamp) -> Bool {
  claim result == (every other in old @all { is_in_order(other, stamp) })
  claim @all == if result { old @all + [stamp] } else { old @all }

  if @all.last() is some(last) and not is_in_order(last, stamp) { return false }
  @all.push(stamp)
  true
}

// Lets the words before a stamp go on past it, unless another stamp has ended them.
pub fn Stamps.talk_over(edit self, index: Size, until: Seconds) {
  require 0 < index < @all.size

  stamp = @all[index]
  if @all[index - 1].position < stamp.position and stamp.seconds < until {
    @all[index] = Stamp { ..stamp, talked_over_until: until }
  }
}

pub fn Stamps.time_at(self, position: Size, edge: Edge) -> Time {
  // A time is marked as an estimate unless it's that of a stamp in this very gap.
  claim result.is_estimate == (every stamp in @all { stamp.position != position })
  claim result.is_estimate or any stamp in @all {
    stamp.position == position
      and result.seconds == if edge == :start { stamp.seconds } else { stamp.closing() }
  }

  // It's never before an earlier stamp or before the recording began. Nor is it after a later
  // stamp, unless its words are talked over, and then it isn't after their own end.
  claim every stamp in @all {
    if stamp.position < position { stamp.seconds <= result.seconds }
  }

  spec later =
    @all.filter(stamp => stamp.position > position or (stamp.position == position and edge == :end))
  claim every stamp in later {
    result.seconds <= (later[0].talked_over_until else stamp.seconds)
  }

  claim result.seconds >= 0

  // No clip takes in a silence before it, such as the one from a range's end to the next start.
  claim every stamp in @all {
    if stamp.position == position and edge == :start { stamp.seconds <= result.seconds }
  }

  (before, after) = (@at_or_before(position), @at_or_after(position))
  nearest = if edge == :start { before } else { after }
  if nearest is some(stamp) and stamp.position == position {
    seconds = if edge == :start { stamp.seconds } else { stamp.closing() }
    return Time { seconds, is_estimate: false }
  }

  Time { seconds: estimate(position, before, after), is_estimate: true }
}

// When the word at this position is said.
pub fn Stamps.of_word(self, position: Size) -> Period {
  claim result.start == @time_at(position, :start) and result.end == @time_at(position + 1, :end)

  next: Size = position + 1
  proof @time_runs_forward(position, next)
  Period { start: @time_at(position, :start), end: @time_at(next, :end) }
}

pub fn Stamps.of_words(self, positions: [Size]) -> List<Period> {
  claim result.size == positions.size
  claim every at, position in positions { result[at] == @of_word(position) }

  positions.map(position => @of_word(position))
}

// So no word ends before it starts.
proof fn Stamps.time_runs_forward(self, from: Size, to: Size) {
  require to == from + 1
  claim @time_at(from, :start).seconds <= @time_at(to, :end).seconds

  // A stamp beside the word parts the two times. With none, both come from the same pair of stamps.
  if every stamp in @all { stamp.position < from or stamp.position > to } {
    prove @at_or_before(from) == @at_or_before(to)
    prove @at_or_after(from) == @at_or_after(to)
    estimates_grow(from, to, @at_or_before(from), @at_or_after(to))
  }
}

proof fn estimates_grow(from: Size, to: Size, before: Stamp?, after: Stamp?) {
  require from < to
  require if before is some(stamp) { stamp.position < from }
  require if after is some(stamp) { to < stamp.position }
  require if before is some(first) and after is some(last) { first.seconds <= last.seconds }
  claim if estimate(from, before, after) returns sooner
      and estimate(to, before, after) returns later {
    sooner <= later
  }

  last = after else return
  if before is some(first) {
    // Between two stamps, the words share their difference.
    (seconds, words) = (last.closing() - first.seconds, last.position - first.position)
    shares_grow(seconds, from - first.position, to - first.position, words)
  } else {
    shares_grow(min(last.seconds, speaking_time(last.position)), from, to, last.position)
  }
}

proof fn shares_grow(seconds: Seconds, less: Size, more: Size, whole: Size) {
  require less < more < whole
  claim (seconds * less + whole / 2) / whole <= (seconds * more + whole / 2) / whole
}

pub fn Stamps.at_or_before(self, position: Size) -> Stamp? {
  claim result == @all.last_where(stamp => stamp.position <= position)

  count = @all.partition_point(stamp => stamp.position <= position)
  if count > 0 { @all[count - 1] } else { none }
}

pub fn Stamps.at_or_after(self, position: Size) -> Stamp? {
  claim result == @all.first_where(stamp => stamp.position >= position)

  @all.get(@all.partition_point(stamp => stamp.position < position))
}

// The earliest time by which the stamps say that all of these words are over.
pub fn Stamps.closing_of(self, positions: [Size]) -> Seconds? {
  claim if result is some(seconds) {
    every position in positions { @time_at(position + 1, :end).seconds <= seconds }
  }

  var latest: Seconds = 0
  for position in positions {
    latest = max(latest, (try @at_or_after(position + 1)).closing())
  }

  latest
}

// The words between two stamps share the time evenly.
fn estimate(position: Size, before: Stamp?, after: Stamp?) -> Int {
  match (before, after) {
    (some(from), some(to)) => from.seconds
      + share(to.closing() - from.seconds, position - from.position, to.position - from.position)
    (some(from), none) => from.seconds + speaking_time(position - from.position)
    (none, some(to)) => {
      lead_in = min(to.seconds, speaking_time(to.position))
      to.seconds - lead_in + share(lead_in, position, to.position)
    }
    (none, none) => speaking_time(position)
  }
}

// Rounds to the nearest second.
fn share(seconds: Int, part: Int, whole: Int) -> Int {
  require seconds >= 0 and 0 <= part < whole
  claim 0 <= result <= seconds

  (seconds * part + whole / 2) / whole
}

pub fn speaking_time(word_count: Int) -> Int {
  (word_count * 60 + words_a_minute / 2) / words_a_minute
}
