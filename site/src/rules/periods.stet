// Stretches of a recording. They overlap, and can be out of order, where people talk at once.
import ./clock { Time }

pub data Period { start: Time, end: Time } where start.seconds <= end.seconds

// From the earliest start to the latest end. A tie goes to the first start, and to the last end.
pub fn extent(periods: [Period]) -> Period {
  require not periods.is_empty()
  claim result.is_extent_of(periods)

  var start = periods[0].start, end = periods[0].end
  for period in periods {
    if period.start.seconds < start.seconds { start = period.start }
    if period.end.seconds >= end.seconds { end = period.end }
  }

  Period { start, end }
}

pub spec fn Period.is_extent_of(self, periods: [Period]) -> Bool {
  (any period in periods { period.start == @start })
    and (any period in periods { period.end == @end })
    and every period in periods {
      @start.seconds <= period.start.seconds and period.end.seconds <= @end.seconds
    }
}

// From when all of `before` is over, until any of `after` is next heard.
pub fn gap_between(before: [Period], after: [Period]) -> Period {
  require not before.is_empty()
  claim result.is_gap_between(before, after)

  start = extent(before).end
  var next: Time? = none
  for period in after {
    if period.start.seconds < start.seconds {
      if start.seconds < period.end.seconds { return Period { start, end: start } }
    } else if next is not some(end) or period.start.seconds < end.seconds {
      next = period.start
    }
  }

  Period { start, end: next else start }
}

// The harm is a cut through something that should be heard.
pub spec fn Period.is_gap_between(self, before: [Period], after: [Period]) -> Bool {
  (any period in before { period.end == @start })
    and (every period in before { period.end.seconds <= @start.seconds })
    and (@end == @start or any period in after { period.start == @end })
    and every period in after {
      if period.start.seconds >= @start.seconds {
        @end.seconds <= period.start.seconds
      } else {
        period.end.seconds <= @start.seconds or @end == @start
      }
    }
}

// A second that several of them share counts once.
pub fn seconds_in(periods: [Period]) -> Int {
  claim result == seconds_heard(periods)

  in_order = periods.sorted_by(period => period.start.seconds)
  var total = 0, reached = 0
  for at, period in in_order {
    invariant reached >= 0 and total == seconds_before(periods, reached)
    invariant every done in in_order[..at] { done.end.seconds <= reached }

    start = max(period.start.seconds, reached)
    proof silence_adds_nothing(periods, reached, start)
    reached = max(period.end.seconds, start)
    proof sound_counts_in_full(periods, start, reached)
    total += reached - start
  }

  total
}

// Counts each second of the recording that's in any of the periods.
pub spec fn seconds_heard(periods: [Period]) -> Int { seconds_before(periods, last_end(periods)) }

spec fn last_end(periods: [Period]) -> Int {
  claim every period in periods { period.end.seconds <= result }

  periods.map(period => period.end.seconds).max() else 0
}

spec fn is_heard(periods: [Period], second: Int) -> Bool {
  any period in periods { period.start.seconds <= second < period.end.seconds }
}

spec fn seconds_before(periods: [Period], end: Int) -> Int {
  claim result >= 0
  decreases end

  if end <= 0 { return 0 }
  seconds_before(periods, end - 1) + if is_heard(periods, end - 1) { 1 } else { 0 }
}

proof fn silence_adds_nothing(periods: [Period], from: Int, to: Int) {
  require from <= to and every second in from..to { not is_heard(periods, second) }
  claim seconds_before(periods, to) == seconds_before(periods, from)
  decreases to - from

  if from < to { silence_adds_nothing(periods, from, to - 1) }
}

proof fn sound_counts_in_full(periods: [Period], from: Int, to: Int) {
  require 0 <= from <= to and every second in from..to { is_heard(periods, second) }
  claim seconds_before(periods, to) == seconds_before(periods, from) + to - from
  decreases to - from

  if from < to { sound_counts_in_full(periods, from, to - 1) }
}

pub spec fn Period.is_within(self, other: Period) -> Bool {
  other.start.seconds <= @start.seconds and @end.seconds <= other.end.seconds
}

pub proof fn less_takes_no_longer(less: [Period], more: [Period]) {
  require every period in less {
    any whole in more { period.is_within(whole) }
  }

  claim seconds_heard(less) <= seconds_heard(more)
}
