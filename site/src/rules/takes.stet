// Tells two takes of the same words apart by their stamps, when a transcript is corrected.
import ./revision { Pair, same_items }
import ./transcript { Span, Transcript }

// A word, and a number for each of two stamps. `own` is for the one that it's written with, and
// `next` for the one after it. The numbers grow with time.
data Stamped { text: Text, own: Int, next: Int }

type Clue = own | next

fn Stamped.stamp(self, clue: Clue) -> Int {
  if clue == :own { @own } else { @next }
}

pub type Takes {
  before: List<Stamped>,
  after: List<Stamped>,
  old_stamps: Set<Int>,
  new_stamps: Set<Int>,
}

pub fn Takes.new(old_tape: Transcript, new_tape: Transcript) -> Takes {
  (before, after) = (stamped_words(old_tape), stamped_words(new_tape))
  (old_stamps, new_stamps) =
    (Set.of(before.map(word => word.own)), Set.of(after.map(word => word.own)))
  Takes { before, after, old_stamps, new_stamps }
}

// A word is written with the last stamp before it, unless its line has only a later one.
fn stamped_words(tape: Transcript) -> List<Stamped> {
  var found = tape.words.map(word => Stamped { text: word.text, own: -1, next: Int.max_value() })
  var from = 0
  for index, stamp in tape.stamps.all {
    to = tape.stamps.all.get(index + 1)?.position else found.size
    for at in from..stamp.position { found[at].next = stamp.seconds }
    for at in stamp.position - stamp.lead..stamp.position { found[at].own = 2 * stamp.seconds }
    for at in stamp.position..to { found[at].own = 2 * stamp.seconds + 1 }
    from = stamp.position
  }

  found
}

// Keeps the pairs whose words have the same stamp, and looks again at what's between them.
pub fn Takes.mended(self, pairs: [Pair]) -> List<Pair> {
  var found = List<Pair>(), doubtful = List<Pair>(), from: Pair = (0, 0)
  for (was_at, is_at) in pairs {
    if @before[was_at].own != @after[is_at].own {
      doubtful.push((was_at, is_at))
      continue
    }

    found += @better_pairs(doubtful, from, (was_at, is_at))
    found.push((was_at, is_at))
    doubtful.clear()
    from = (was_at + 1, is_at + 1)
  }

  found + @better_pairs(doubtful, from, (@before.size, @after.size))
}

// It may be the stamps that were corrected. So they're followed only where a word has changed too,
// and then only if they account for more.
fn Takes.better_pairs(self, by_text: [Pair], from: Pair, to: Pair) -> List<Pair> {
  if by_text.is_empty() or by_text.size == max(to.0 - from.0, to.1 - from.1) { return by_text }
  by_stamps = @paired_by(Clue.all, from, to)
  if @likeness(by_stamps) > @likeness(by_text) { by_stamps } else { by_text }
}

// A word's own stamp counts for as much as the word, and the next stamp for half of that.
fn Takes.likeness(self, pairs: [Pair]) -> Int {
  pairs.sum(((was_at, is_at)) => {
    (was, now) = (@before[was_at], @after[is_at])
    2 + (if was.own == now.own { 2 } else { 0 }) + (if was.next == now.next { 1 } else { 0 })
  })
}

// Pairs words that share the first clue's stamp. Any that are left go by the next clue, and at last
// by their text alone.
fn Takes.paired_by(self, clues: [Clue], from: Pair, to: Pair) -> List<Pair> {
  clue = clues.first() else return @same_words(from, to)
  var found = List<Pair>(), done = from
  for (was_at, is_at) in @under_same_stamps(clue, from, to) {
    found += @paired_by(clues[1..], done, (was_at, is_at))
    found.push((was_at, is_at))
    done = (was_at + 1, is_at + 1)
  }

  found + @paired_by(clues[1..], done, to)
}

fn Takes.under_same_stamps(self, clue: Clue, from: Pair, to: Pair) -> List<Pair> {
  var found = List<Pair>(), start = from
  while start.0 < to.0 and start.1 < to.1 {
    stamp = min(@before[start.0].stamp(clue), @after[start.1].stamp(clue))
    var end = start
    while end.0 < to.0 and @before[end.0].stamp(clue) == stamp { end.0 += 1 }
    while end.1 < to.1 and @after[end.1].stamp(clue) == stamp { end.1 += 1 }
    found += @same_words(start, end)
    start = end
  }

  found
}

fn Takes.same_words(self, from: Pair, to: Pair) -> List<Pair> {
  if from.0 == to.0 or from.1 == to.1 { return [] }
  same_items(
    @before[from.0..to.0].map(word => word.text),
    @after[from.1..to.1].map(word => word.text),
  ).map(((was_at, is_at)) => (from.0 + was_at, from.1 + is_at))
}

// For each old word, whether it was deleted along with its stamp and all the others that had it.
pub fn Takes.deleted_whole(self, pairs: [Pair]) -> List<Bool> {
  paired = Set.of(pairs.map(((was_at, _)) => @before[was_at].own))
  @before.map(word => not @new_stamps.has(word.own) and not paired.has(word.own))
}

// Whether these new words are all under stamps that were there before.
pub fn Takes.has_old_stamps(self, start: Int, end: Int) -> Bool {
  @after[start..end].all(word => @old_stamps.has(word.own))
}

// A span may move only to words that have its stamps, or ones that were typed in place of those.
pub fn Takes.allows(self, from: Span, to: Span) -> Bool {
  from.positions().all(at => {
    (was, now) = (@before[at].own, @after[at - from.start + to.start].own)
    was == now or not (@new_stamps.has(was) or @old_stamps.has(now))
  })
}
