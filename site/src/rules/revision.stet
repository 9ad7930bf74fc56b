// Follows words through a correction to their transcript, so that quotes stay on them.
import diff
import ./transcript { Span, Word }

pub type Revision {
  before: List<Text>,
  after: List<Text>,
  // For each of the old words, the new ones that stand for it, or none if it was deleted.
  places: List<Span?>,
}

pub fn Revision.new(old_words: [Word], new_words: [Word]) -> Revision {
  (before, after) = (old_words.map(word => word.text), new_words.map(word => word.text))
  var places = List<Span?>(), next = 0
  for change in diff.items(before, after) {
    :same(was_at, is_at) = change else continue
    places += spread(was_at - places.size, next, is_at)
    places.push(Span { start: is_at, end: is_at + 1 })
    next = is_at + 1
  }

  places += spread(before.size - places.size, next, after.size)
  Revision { before, after, places }
}

// Shares out the new words from `start` to `end` among the old ones that they replaced.
fn spread(old_count: Int, start: Int, end: Int) -> List<Span?> {
  new_count = end - start
  List.filled_by(old_count, index => {
    if new_count == 0 { return none }
    some(Span {
      start: start + index * new_count / old_count,
      end: start + ((index + 1) * new_count).ceil_div(old_count),
    })
  })
}

// Returns none if all of the span's words were deleted.
pub fn Revision.follow(self, span: Span) -> Span? {
  kept = @places[span.start..span.end].filter_map(place => place)
  (start, end, size) = ((try kept.first()).start, (try kept.last()).end, span.size())

  // If a sentence that was added beside the span begins or ends with the same word, the comparison
  // may have paired the wrong two. So look for the span unchanged at either end first.
  for from in [start, end - size] {
    if 0 <= from <= @after.size - size
        and @after[from..from + size] == @before[span.start..span.end] {
      return Span { start: from, end: from + size }
    }
  }

  Span { start, end }
}
