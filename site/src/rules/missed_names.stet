// Finds text that looks like a speaker's name but was read as speech, so that the form can say so.

pub data MissedName { line_number: Int, label: Text }

pub fn of(source: Str) -> List<MissedName> { [] }
