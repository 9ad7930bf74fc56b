// A transcript's timestamps, and the times that are estimated from them.
import ./clock { Seconds, Time }

// The pace of narration, and of speech that has no stamp on one side.
pub const words_a_minute = 150

// A position is a gap between words, numbered by how many words come before it.
pub data Stamp { position: Size, seconds: Seconds }

// Two stamps in one gap mark a silence. A clip ends at the first of them, and starts at the last.
pub type Edge = start | end

pub type Stamps { pub readonly all: List<Stamp> }
  // Time never runs backward.
  claim every later in 0..@all.size {
    every earlier in 0..later { is_in_order(@all[earlier], @all[later]) }
  }

fn is_in_order(earlier: Stamp, later: Stamp) -> Bool {
  earlier.position <= later.position and earlier.seconds <= later.seconds
}

pub fn Stamps.new() -> Stamps { Stamps { all: [] } }

// Returns false if the stamp is earlier than one that's there already.
pub fn Stamps.add(edit self, stamp: Stamp) -> Bool {
  claim result == (every other in old @all { is_in_order(other, stamp) })
  claim @all == if result { old @all + [stamp] } else { old @all }

  if @all.last() is some(last) and not is_in_order(last, stamp) { return false }
  @all.push(stamp)
  true
}

pub fn Stamps.time_at(self, position: Size, edge: Edge) -> Time {
  // A time is marked as an estimate unless it's that of a stamp in this very gap.
  claim result.is_estimate == (every stamp in @all { stamp.position != position })
  claim result.is_estimate or any stamp in @all {
    stamp.position == position and stamp.seconds == result.seconds
  }

  // It's never before an earlier stamp, after a later one, or before the recording began.
  claim every stamp in @all {
    if stamp.position < position { stamp.seconds <= result.seconds }
  }

  claim every stamp in @all {
    if stamp.position > position { result.seconds <= stamp.seconds }
  }

  claim result.seconds >= 0

  // No clip takes in a silence beside it, such as the one from a range's end to the next start.
  claim every stamp in @all {
    if stamp.position == position {
      if edge == :start { stamp.seconds <= result.seconds } else { result.seconds <= stamp.seconds }
    }
  }

  (before, after) = (@at_or_before(position), @at_or_after(position))
  nearest = if edge == :start { before } else { after }
  if nearest is some(stamp) and stamp.position == position {
    return Time { seconds: stamp.seconds, is_estimate: false }
  }

  Time { seconds: estimate(position, before, after), is_estimate: true }
}

// So no clip ends before it starts.
pub proof fn Stamps.time_runs_forward(self, from: Size, to: Size) {
  require from < to
  claim @time_at(from, :start).seconds <= @time_at(to, :end).seconds

  // Any stamp on the way parts the two times. With none, both come from the same pair of stamps.
  if every stamp in @all { stamp.position < from or stamp.position > to } {
    prove @at_or_before(from) == @at_or_before(to)
    prove @at_or_after(from) == @at_or_after(to)
    estimates_grow(from, to, @at_or_before(from), @at_or_after(to))
  }
}

proof fn estimates_grow(from: Size, to: Size, before: Stamp?, after: Stamp?) {
  require from < to
  require if before is some(stamp) { stamp.position < from }
  require if after is some(stamp) { to < stamp.position }
  require if before is some(first) and after is some(last) { first.seconds <= last.seconds }
  claim if estimate(from, before, after) returns sooner
      and estimate(to, before, after) returns later {
    sooner <= later
  }

  last = after else return
  if before is some(first) {
    // Between two stamps, the words share their difference.
    (seconds, words) = (last.seconds - first.seconds, last.position - first.position)
    shares_grow(seconds, from - first.position, to - first.position, words)
  } else {
    shares_grow(min(last.seconds, speaking_time(last.position)), from, to, last.position)
  }
}

proof fn shares_grow(seconds: Seconds, less: Size, more: Size, whole: Size) {
  require less < more < whole
  claim (seconds * less + whole / 2) / whole <= (seconds * more + whole / 2) / whole
}

pub fn Stamps.at_or_before(self, position: Size) -> Stamp? {
  @all.last_where(stamp => stamp.position <= position)
}

pub fn Stamps.at_or_after(self, position: Size) -> Stamp? {
  @all.first_where(stamp => stamp.position >= position)
}

// The words between two stamps share the time evenly.
fn estimate(position: Size, before: Stamp?, after: Stamp?) -> Int {
  match (before, after) {
    (some(from), some(to)) => from.seconds
      + share(to.seconds - from.seconds, position - from.position, to.position - from.position)
    (some(from), none) => from.seconds + speaking_time(position - from.position)
    (none, some(to)) => {
      lead_in = min(to.seconds, speaking_time(to.position))
      to.seconds - lead_in + share(lead_in, position, to.position)
    }
    (none, none) => speaking_time(position)
  }
}

// Rounds to the nearest second.
fn share(seconds: Int, part: Int, whole: Int) -> Int {
  require seconds >= 0 and 0 <= part < whole
  claim 0 <= result <= seconds

  (seconds * part + whole / 2) / whole
}

pub fn speaking_time(word_count: Int) -> Int {
  (word_count * 60 + words_a_minute / 2) / words_a_minute
}
