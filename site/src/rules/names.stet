// The names that a producer gives to a recording's speakers, in place of those that are written.
pub type Name = Text where not it.is_empty()

// Its keys are names as they're written in the transcript.
pub type Names = Map<Text, Name>

pub fn called(names: Names, written: Text) -> Text { names.get(written) else written }
