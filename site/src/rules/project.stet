// All of a producer's work on one story.
import ./clips { Clip, Quote, Recording }
import ./clock { Seconds }
import ./corrections { ChangedQuote, QuotedWord, said_in }
import ./findings { Finding }
import ./flags
import ./names { Names }
import ./parts { Part, Sound }
import ./reading
import ./revision { Revision }
import ./transcript { Span, Transcript }

pub type Content = clip(quote: Int) | narration(Text) | sound(Sound)

// `accepted` may have findings that don't hold just now, and would again if a move were undone.
pub data Item { key id: Int, content: Content, accepted: Set<Finding> = Set() }

pub type Project {
  pub title: Text = "",
  pub target: Seconds? = none,
  // A recording is large and seldom changes, so the steps of Undo share it.
  pub readonly recordings: Map<Int, Frozen<Recording>> = Map(),
  pub readonly quotes: Map<Int, Quote> = Map(),
  pub readonly story: List<Item> = [],
}
  // No quote outlives its words, and no clip outlives its quote.
  claim every _, quote in @quotes { has_words_for(@recordings, quote) }
  claim every item in @story { has_quote_for(@quotes, item.content) }

fn has_words_for(recordings: Map<Int, Frozen<Recording>>, quote: Quote) -> Bool {
  recordings.get(quote.recording) is some(recording) and quote.span.end <= recording.size()
}

fn has_quote_for(quotes: Map<Int, Quote>, content: Content) -> Bool {
  if content is :clip(id) { quotes.has(id) } else { true }
}

pub fn Project.new() -> Project { Project {} }

// A removed clip's id isn't used again while a finding has it, or a new clip could pass for that
// one.
pub fn Project.unused_id(self) -> Int {
  in_findings = @story.flat_map(item => item.accepted.filter_map(finding => finding.other))
  ((@recordings.keys() + @quotes.keys() + @story.map(item => item.id) + in_findings).max() else 0)
    + 1
}

// Two recordings with one name couldn't be told apart in the list of clips to pull.
pub fn Project.unused_name(self, wanted: Str, recording_id: Int) -> Text {
  base = if wanted.is_empty() { "Recording" } else { wanted }
  var name: Text = base, number = 1
  while @recordings.any((id, other) => id != recording_id and other.name == name) {
    number += 1
    name = "{base} ({number})"
  }

  name
}

// Returns false if the id is taken.
pub fn Project.add_recording(edit self, id: Int, take recording: Recording) -> ignorable Bool {
  if @recordings.has(id) { return false }
  @recordings[id] = Frozen.of(recording)
  true
}

// The names of the other recordings that have just these words. Reuse is only found within one
// recording, so a copy would hide it.
pub fn Project.copies_of(self, tape: Transcript, own_id: Int?) -> List<Text> {
  claim every id, other in @recordings {
    if id != own_id and texts_in(other.transcript) == texts_in(tape) { result.has(other.name) }
  }

  wording = tape.wording()
  var found = List<Text>()
  for id, other in @recordings {
    if id != own_id and other.transcript.wording() == wording { found.push(other.name) }
  }

  found
}

spec fn texts_in(tape: Transcript) -> [Text] { tape.words.map(word => word.text) }

// What `revise_recording` would do to the words of the recording's quotes.
pub fn Project.changed_quotes(self, id: Int, corrected: Transcript) -> List<ChangedQuote> {
  claim every change in result { change.before != change.after }
  claim every _, quote in @quotes {
    if quote.recording == id {
      tape = @recordings[id].transcript
      is_same_or_in(
        result,
        said_in(tape, quote),
        said_in(corrected, Revision(tape, corrected).follow_quote(quote)),
      )
    }
  }

  tape = (@recordings.get(id) else return []).transcript
  corrections.changes_in(corrections.outcomes(@quotes, id, tape, corrected))
}

spec fn is_same_or_in(changes: [ChangedQuote], before: [QuotedWord], after: [QuotedWord]) -> Bool {
  before == after or any change in changes { change.before == before and change.after == after }
}

// It's empty if there's no such quote.
spec fn Project.quoted(self, quote_id: Int) -> [QuotedWord] {
  quote = @quotes.get(quote_id) else return []
  said_in(@recordings[quote.recording].transcript, quote)
}

// Its quotes follow their words. One with no kept word left goes, along with its clips.
pub fn Project.revise_recording(edit self, id: Int, take recording: Recording) {
  require @recordings.has(id)

  // The harm is a quote that says something else, or is gone, and she was never shown that.
  claim if (old self).changed_quotes(id, (old recording).transcript) returns shown {
    every quote_id, _ in old @quotes {
      is_same_or_in(shown, (old self).quoted(quote_id), @quoted(quote_id))
    }
  }

  // Nothing but a quote's place and strikes change, and only in this recording.
  claim every quote_id, quote in old @quotes {
    if quote.recording != id { @quotes.get(quote_id) == quote }
  }

  claim every quote_id, quote in @quotes {
    (old @quotes).get(quote_id) is some(before) and quote.differs_only_in_words_from(before)
  }

  // Acceptance goes from just the quotes whose words change.
  spec tape = (old @recordings)[id].transcript
  spec corrected = (old recording).transcript
  claim if corrections.outcomes(old @quotes, id, tape, corrected) returns outcomes
      and corrections.changed_ids(outcomes) returns changed {
    @story == without_acceptance_of(changed, old @story)
      .filter(item => has_quote_for(@quotes, item.content))
  }

  // The harm is an OK on words that nobody has listened to.
  claim every quote_id, _ in @quotes {
    if (old self).quoted(quote_id) != @quoted(quote_id) { has_no_acceptance_of(quote_id, @story) }
  }

  outcomes = corrections.outcomes(@quotes, id, @recordings[id].transcript, recording.transcript)
  @recordings[id] = Frozen.of(recording)
  @quotes = corrections.moved_by(outcomes, @quotes)
  if not @quotes.all((_, quote) => has_words_for(@recordings, quote)) {
    panic("a revision only leads to words that exist")
  }

  @story = without_acceptance_of(corrections.changed_ids(outcomes), @story)
    .filter(item => has_quote_for(@quotes, item.content))

  // Both harms are ruled out because each quote that now reads differently has its change.
  prove every quote_id, _ in old @quotes {
    (before, after) = ((old self).quoted(quote_id), @quoted(quote_id))
    before == after
      or (outcomes.get(quote_id)?.change is some(change)
        and change.before == before
        and change.after == after)
  }
}

// Nobody has listened to these quotes as they now are. So their clips lose what was accepted, and
// other clips lose what was accepted about them.
fn without_acceptance_of(quote_ids: [Int], story: [Item]) -> List<Item> {
  claim result.size == story.size and every at, item in story {
    result[at].id == item.id and result[at].content == item.content
  }

  claim every id in quote_ids { has_no_acceptance_of(id, result) }
  claim every at, item in story {
    every finding: Finding {
      result[at].accepted.has(finding)
        == (item.accepted.has(finding) and not any clip in story {
          clip.content is :clip(id)
            and quote_ids.has(id)
            and (clip.id == item.id or finding.other == clip.id)
        })
    }
  }

  changed =
    story.filter(item => item.content is :clip(id) and quote_ids.has(id)).map(item => item.id)
  story.map(item => Item {
    ..item,
    accepted: item.accepted.filter(
      finding => not changed.any(id => id == item.id or finding.other == id)
    ),
  })
}

spec fn has_no_acceptance_of(quote_id: Int, story: [Item]) -> Bool {
  every clip in story {
    if clip.content == :clip(quote_id) {
      every item in story {
        every finding in item.accepted { item.id != clip.id and finding.other != clip.id }
      }
    }
  }
}

// `given` takes the place of any names that were given before.
pub fn Project.rename_speakers(edit self, id: Int, given: Names) {
  require @recordings.has(id)
  claim @recordings[id].transcript.is_renaming_of((old @recordings)[id].transcript, given)
  claim every other, recording in old @recordings {
    if other != id { @recordings.get(other) == recording }
  }

  // The harm is a clip that says something else, or is cut somewhere else.
  claim @quotes == old @quotes and @story == old @story
  claim every quote_id, _ in @quotes { @clip(quote_id).is_same_cut_as((old self).clip(quote_id)) }

  recording = @recordings[id].value
  transcript = names.renamed(copy recording.transcript, given)
  @recordings[id] = Frozen.of(Recording { ..recording, transcript })
}

// Its quotes and their clips go with it.
pub fn Project.remove_recording(edit self, id: Int) {
  @quotes.retain((_, quote) => quote.recording != id)
  @story = @story.filter(item => has_quote_for(@quotes, item.content))
  @recordings.retain((other, _) => other != id)
}

// Adds a quote or replaces one. Returns false if its recording doesn't have those words.
pub fn Project.set_quote(edit self, id: Int, quote: Quote) -> ignorable Bool {
  claim result == has_words_for(@recordings, quote)
  claim if result { @quotes.get(id) == quote } else { identical(self, old self) }

  // The harm is an OK on words that nobody has listened to, or one that's lost to a label.
  claim if result and (old @quotes).get(id) is some(before) {
    if before.recording == quote.recording
        and before.span == quote.span
        and before.strikes == quote.strikes {
      @story == old @story
    } else {
      has_no_acceptance_of(id, @story)
    }
  }

  if not has_words_for(@recordings, quote) { return false }
  if @quotes.get(id) is some(before) and not before.has_same_words_as(quote) {
    @story = without_acceptance_of([id], @story)
  }

  @quotes[id] = quote
  true
}

// Returns the quote's id. Words that are highlighted again stay one quote, with any new labels. But
// a quote that has been tightened no longer has just those words.
pub fn Project.highlight(edit self, quote: Quote) -> Int {
  require has_words_for(@recordings, quote)
  claim @quotes.get(result) is some(kept)
    and kept.recording == quote.recording
    and kept.span == quote.span
    and kept.strikes == quote.strikes

  for id, other in copy @quotes {
    if other.has_same_words_as(quote) {
      labels = other.labels + quote.labels.filter(label => not other.labels.has(label))
      @set_quote(id, Quote { ..other, labels })
      return id
    }
  }

  id = @unused_id()
  @set_quote(id, quote)
  id
}

pub fn Project.remove_quote(edit self, id: Int) {
  @story.retain(item => item.content != :clip(id))
  @quotes.retain((other, _) => other != id)
}

// Returns false if the item's id is taken, or it's a clip of a quote that isn't there.
pub fn Project.insert(edit self, index: Size, take item: Item) -> ignorable Bool {
  require index <= @story.size

  if not has_quote_for(@quotes, item.content) or @index_of(item.id) is not none { return false }
  @story.insert(index, item)
  true
}

pub fn Project.append(edit self, take content: Content) {
  @insert(@story.size, Item { id: @unused_id(), content })
}

pub fn Project.set_content(edit self, id: Int, take content: Content) {
  index = @index_of(id) else return
  if has_quote_for(@quotes, content) { @story[index].content = content }
}

pub fn Project.remove_item(edit self, id: Int) { @story.retain(item => item.id != id) }

// `to` is how many other items will come before it.
pub fn Project.move_item(edit self, id: Int, to: Size) {
  claim is_permutation(@story, old @story)

  item = @story.remove(@index_of(id) else return)
  @story.insert(min(to, @story.size), item)
}

// Accepts the notices that the clip has now, and no later ones.
pub fn Project.accept(edit self, id: Int) {
  claim @differs_only_in_acceptance_of(id, old self)
  claim if (old self).index_of(id) is some(index) {
    (story, all) = (old @story, (old self).parts())
    every finding: Finding {
      @story[index].accepted.has(finding)
        == (story[index].accepted.has(finding) or any flag in flags.of_part(all, index) {
          findings.of(flag, old self, all, index) == finding
        })
    }
  }

  index = @index_of(id) else return
  all = @parts()
  found = flags.of_part(all, index).map(flag => findings.of(flag, self, all, index))
  @story[index].accepted.extend(found)
}

// The harm is a story that plays differently, or another clip that's accepted along with this one.
spec fn Project.differs_only_in_acceptance_of(self, id: Int, before: Project) -> Bool {
  @title == before.title
    and @target == before.target
    and identical(@recordings, before.recordings)
    and identical(@quotes, before.quotes)
    and @story.size == before.story.size
    and every at, item in before.story {
      @story[at].id == item.id
        and @story[at].content == item.content
        and if item.id != id { @story[at].accepted == item.accepted }
    }
}

pub fn Project.take_back_acceptance(edit self, id: Int) {
  claim @differs_only_in_acceptance_of(id, old self)
  claim if (old self).index_of(id) is some(index) { @story[index].accepted.is_empty() }

  index = @index_of(id) else return
  @story[index].accepted = Set()
}

// Puts back what was accepted on a part of a story that's being opened.
pub fn Project.restore_acceptance(edit self, index: Size, take accepted: Set<Finding>) {
  require index < @story.size
  claim @differs_only_in_acceptance_of((old @story)[index].id, old self)
  claim @story[index].accepted == old accepted

  @story[index].accepted = accepted
}

pub fn Project.index_of(self, id: Int) -> Size? { @story.find_where(item => item.id == id) }

// Where a quote is used in the story, counting from 1.
pub fn Project.clip_numbers(self, quote_id: Int) -> List<Int> {
  var numbers = List<Int>()
  for index, item in @story {
    if item.content == :clip(quote_id) { numbers.push(index + 1) }
  }

  numbers
}

pub fn Project.clip(self, quote_id: Int) -> Clip {
  require @quotes.has(quote_id)
  claim @is_clip_of(result, quote_id)

  quote = @quotes[quote_id]
  @recordings[quote.recording].cut(quote)
}

spec fn Project.is_clip_of(self, clip: Clip, quote_id: Int) -> Bool {
  @quotes.get(quote_id) is some(quote)
    and @recordings.get(quote.recording) is some(recording)
    and clip.is_cut_from(recording.value, quote)
}

pub fn Project.parts(self) -> List<Part> {
  claim result.size == @story.size
  claim every index in 0..@story.size {
    match @story[index].content {
      :clip(id) => result[index] is :clip(clip) and @is_clip_of(clip, id)
      :narration(text) => result[index] == :narration(text)
      :sound(sound) => result[index] == :sound(sound)
    }
  }

  @story.map(item => match item.content {
    :clip(id) => Part.clip(@clip(id))
    :narration(text) => Part.narration(text)
    :sound(sound) => Part.sound(sound)
  })
}
