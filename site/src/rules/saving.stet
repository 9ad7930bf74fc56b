// The states of saving, and how a tab goes from one to another. keeper.stet does the saving.

// What a tab has that the browser doesn't.
pub type Backlog =
  | empty
  // There are changes that weren't saved, since that failed or since the browser holds a story that
  // can't be read. `seen` is the text that it held then. The next change tries again.
  | waiting(seen: Text?)
  // There are such changes, and another tab has since saved this text. Nothing is saved over it
  // until she says so.
  | rivaled(by: Text)

// Takes in the text that the browser holds now.
pub fn Backlog.after_seeing(self, stored: Text?) -> Backlog {
  // One harm is changes that pass for saved.
  claim (result == :empty) == (self == :empty)

  // The other is a save over another tab's story, which this one has never shown.
  claim every text: Text {
    (result == :rivaled(text)) == (stored == text and self != :empty and self != :waiting(text))
  }

  match (self, stored) {
    (:empty, _) => :empty
    (:waiting(seen), _) if seen == stored => self
    (_, some(text)) => :rivaled(text)
    (_, none) => :waiting(none)
  }
}

// All that she can be told. `is_unreadable` is about the story that the browser holds.
pub table Status | is_unsaved: Bool | is_unreadable: Bool {
  saved          | false            | false
  unreadable     | false            | true
  save_failed    | true             | false
  held_back      | true             | true
  must_choose    | true             | false
}

pub table status(backlog: Backlog, can_read_stored: Bool) -> Status {
  :empty      | true  => :saved
  :empty      | false => :unreadable
  :waiting(_) | true  => :save_failed
  :waiting(_) | false => :held_back
  :rivaled(_) | true  => :must_choose
  :rivaled(_) | false => :held_back
}
