// The layouts that earlier pages saved. From version 2 on they look alike, since each later one
// added a field with a default to a record inside. Its number went up so that an earlier page would
// refuse the story, and not save it again without that field.
import json { Json }
import ../clips { Quote }
import ../clock { Seconds }
import ../editions { Edition }
import ../saved { SavedItem, SavedRecording }

// Version 4 added `Quote.strikes`.
pub data SavedV4 {
  edition: Edition,
  title: Text,
  target: Seconds?,
  recordings: List<SavedRecording>,
  quotes: Map<Int, Quote>,
  story: List<SavedItem>,
}

pub SavedV4 is Json {
  version = 4
  fn upgrade(take old: SavedV3) -> SavedV4 {
    SavedV4 {
      edition: old.edition,
      title: old.title,
      target: old.target,
      recordings: old.recordings,
      quotes: old.quotes,
      story: old.story,
    }
  }
}

// Version 3 added `SavedRecording.names`.
pub data SavedV3 {
  edition: Edition,
  title: Text,
  target: Seconds?,
  recordings: List<SavedRecording>,
  quotes: Map<Int, Quote>,
  story: List<SavedItem>,
}

pub SavedV3 is Json {
  version = 3
  fn upgrade(take old: SavedV2) -> SavedV3 {
    SavedV3 {
      edition: old.edition,
      title: old.title,
      target: old.target,
      recordings: old.recordings,
      quotes: old.quotes,
      story: old.story,
    }
  }
}

// Version 2 added `edition`. Until then there was only the first.
pub data SavedV2 {
  edition: Edition,
  title: Text,
  target: Seconds?,
  recordings: List<SavedRecording>,
  quotes: Map<Int, Quote>,
  story: List<SavedItem>,
}

pub SavedV2 is Json {
  version = 2
  fn upgrade(take old: SavedV1) -> SavedV2 {
    SavedV2 {
      edition: :first,
      title: old.title,
      target: old.target,
      recordings: old.recordings,
      quotes: old.quotes,
      story: old.story,
    }
  }
}

// Version 1 was the first page's.
pub data SavedV1 {
  title: Text,
  target: Seconds?,
  recordings: List<SavedRecording>,
  quotes: Map<Int, Quote>,
  story: List<SavedItem>,
}

pub SavedV1 is Json
