// The rules for what counts as a word. Saved quotes count words, so an edition never changes.
// editions.tests holds each one to that. Every way in which they differ is named here.
pub type Edition = first | second | third | fourth | fifth

pub const latest_edition = Edition.fifth

// The first edition takes a range in brackets for a stamp at its start, and knows only "-" and
// "-->" between its times. A range alone on a line is speech.
pub fn Edition.ignores_ranges(self) -> Bool { self == :first }

// The first edition takes no cue's label for a name, unless it would be one on any other line.
pub fn Edition.ignores_labels(self) -> Bool { self == :first }

// The first edition judges each time after a name by itself. So 10:15 is speech there, though the
// turn before it began with the stamp 09:50.
pub fn Edition.forgets_stamps_after_names(self) -> Bool { self == :first }

// These editions read only the lines straight under a cue's times, take anything in angle brackets
// for a tag, and know a voice only where "<v " opens a line.
pub fn Edition.skims_subtitles(self) -> Bool { self is :first | :second }

// These editions leave an escape such as &amp;, and all but the case of a name, as they were typed.
pub fn Edition.reads_as_typed(self) -> Bool { self is :first | :second | :third }

// These editions look for a name after a voice's tag, and take a cue's number for a word unless a
// blank line comes before it.
pub fn Edition.misreads_cues(self) -> Bool { self is :first | :second | :third | :fourth }
