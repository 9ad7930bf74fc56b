// Tells two takes of the same words apart by their stamps, when a transcript is corrected.
import ./clock { Seconds }
import ./pairing { Pair, Texts }
import ./stamps { Stamps }
import ./transcript { Span }

// Where a word is on the tape, as far as one stamp tells. The words on either side of a stamp are
// different takes, so the side counts too. Places sort in tape order.
data Place { seconds: Int, is_after: Bool }

Place is Ordered

fn up_to(seconds: Seconds) -> Place { Place { seconds, is_after: false } }

fn on_from(seconds: Seconds) -> Place { Place { seconds, is_after: true } }

// These stand in for a word that has no stamp on that side, and sort outside every real one.
const start_of_tape = Place { seconds: -1, is_after: true }
const end_of_tape = Place { seconds: Int.max_value(), is_after: false }

// A word's place by the stamp that it's written with, and by the one after it.
data Stamped { own: Place, next: Place }

type Clue = own | next

fn Stamped.place(self, clue: Clue) -> Place {
  if clue == :own { @own } else { @next }
}

pub type Takes {
  words: Texts,
  before: List<Stamped>,
  after: List<Stamped>,
  // Every word's own place.
  old_places: Set<Place>,
  new_places: Set<Place>,
}

pub fn Takes.new(words: Texts, old_stamps: Stamps, new_stamps: Stamps) -> Takes {
  (before, after) = (stamped(words.before.size, old_stamps), stamped(words.after.size, new_stamps))
  (old_places, new_places) =
    (Set.of(before.map(word => word.own)), Set.of(after.map(word => word.own)))
  Takes { words, before, after, old_places, new_places }
}

// A word is written with the last stamp before it, unless its line has only a later one.
fn stamped(word_count: Size, stamps: Stamps) -> List<Stamped> {
  var found = List.filled(word_count, Stamped { own: start_of_tape, next: end_of_tape }), from = 0
  for index, stamp in stamps.all {
    to = stamps.all.get(index + 1)?.position else word_count
    for at in from..stamp.position { found[at].next = up_to(stamp.seconds) }
    for at in stamp.position - stamp.lead..stamp.position { found[at].own = up_to(stamp.seconds) }
    for at in stamp.position..to { found[at].own = on_from(stamp.seconds) }
    from = stamp.position
  }

  found
}

// Keeps the pairs whose words have the same stamp, and looks again at what's between them.
pub fn Takes.mended(self, pairs: [Pair]) -> List<Pair> {
  var found = List<Pair>(), doubtful = List<Pair>(), from: Pair = (0, 0)
  for (was_at, is_at) in pairs {
    if @before[was_at].own != @after[is_at].own {
      doubtful.push((was_at, is_at))
      continue
    }

    found += @better_pairs(doubtful, from, (was_at, is_at))
    found.push((was_at, is_at))
    doubtful.clear()
    from = (was_at + 1, is_at + 1)
  }

  found + @better_pairs(doubtful, from, @words.end())
}

// It may be the stamps that were corrected. So they're followed only where a word has changed too,
// and then only if they account for more.
fn Takes.better_pairs(self, by_text: [Pair], from: Pair, to: Pair) -> List<Pair> {
  if by_text.is_empty() or by_text.size == max(to.0 - from.0, to.1 - from.1) { return by_text }
  by_stamps = @paired_by(Clue.all, from, to)
  if @likeness(by_stamps) > @likeness(by_text) { by_stamps } else { by_text }
}

// A word's own stamp counts for as much as the word, and the next stamp for half of that.
fn Takes.likeness(self, pairs: [Pair]) -> Int {
  pairs.sum(((was_at, is_at)) => {
    (was, now) = (@before[was_at], @after[is_at])
    2 + (if was.own == now.own { 2 } else { 0 }) + (if was.next == now.next { 1 } else { 0 })
  })
}

// Pairs words that share the first clue's stamp. Any that are left go by the next clue, and at last
// by their text alone.
fn Takes.paired_by(self, clues: [Clue], from: Pair, to: Pair) -> List<Pair> {
  clue = clues.first() else return @words.same_between(from, to)
  var found = List<Pair>(), done = from
  for (was_at, is_at) in @under_same_stamps(clue, from, to) {
    found += @paired_by(clues[1..], done, (was_at, is_at))
    found.push((was_at, is_at))
    done = (was_at + 1, is_at + 1)
  }

  found + @paired_by(clues[1..], done, to)
}

fn Takes.under_same_stamps(self, clue: Clue, from: Pair, to: Pair) -> List<Pair> {
  var found = List<Pair>(), start = from
  while start.0 < to.0 and start.1 < to.1 {
    place = min(@before[start.0].place(clue), @after[start.1].place(clue))
    var end = start
    while end.0 < to.0 and @before[end.0].place(clue) == place { end.0 += 1 }
    while end.1 < to.1 and @after[end.1].place(clue) == place { end.1 += 1 }
    found += @words.same_between(start, end)
    start = end
  }

  found
}

// For each old word, whether it was deleted along with its stamp and all the others that had it.
pub fn Takes.deleted_whole(self, pairs: [Pair]) -> List<Bool> {
  paired = Set.of(pairs.map(((was_at, _)) => @before[was_at].own))
  @before.map(word => not @new_places.has(word.own) and not paired.has(word.own))
}

// Whether these new words are all under stamps that were there before.
pub fn Takes.has_old_stamps(self, start: Int, end: Int) -> Bool {
  @after[start..end].all(word => @old_places.has(word.own))
}

// A span may move only to words that have its stamps, or ones that were typed in place of those.
pub fn Takes.allows(self, from: Span, to: Span) -> Bool {
  from.positions().all(at => {
    (was, now) = (@before[at].own, @after[at - from.start + to.start].own)
    was == now or not (@new_places.has(was) or @old_places.has(now))
  })
}
