// Pairs what's the same before and after a correction, going by its text alone.
import diff

// A position among the old texts, and one among the new.
pub type Pair = (Int, Int)

// The words, or the sentences, of a transcript before and after it's corrected.
pub data Texts { before: List<Text>, after: List<Text> }

// The pair of positions just past the last of each.
pub fn Texts.end(self) -> Pair { (@before.size, @after.size) }

pub fn Texts.same_between(self, from: Pair, to: Pair) -> List<Pair> {
  if from.0 == to.0 or from.1 == to.1 { return [] }
  diff.items(@before[from.0..to.0], @after[from.1..to.1]).filter_map(change => {
    :same(was_at, is_at) = change else return none
    some((from.0 + was_at, from.1 + is_at))
  })
}
