// The part of a transcript's form where its speakers are renamed.
