# Reviews

Bugs 1, 2, 3, 6 and 7 have since been fixed, as have the cue numbers that were read as words.
README.md gives the rest as known limits.

## 2027-01-08, at 437832c

I drove the built page in Chromium. I tried accepting and then adding, removing, striking, renaming
and correcting; Undo, a reload, two tabs, a full browser, and a saved file whole and cut short; 19
layouts and encodings of transcript; ten wholesale corrections of a two-hour one; and the exports.
I also ran 17 sessions of 120 random steps. Nothing panicked. With 16 hours of tape and 150 clips of
six strikes each, the page opened in about 1.5 s.

### Bugs, worst first

**1. An accepted cut hides a new one, and the top says "No warnings".**

    [0:00] Ann: I would never,
    Tom: Sorry, go on.
    Ann: take the money. [0:06]

Add "go on." to the story, and accept its "Starts midsentence". Then add "take the money."

- *Right:* a warning that counts, since Ann's sentence has lost "I would never," and nobody has
  accepted that. SPEC.md flags cuts made in midsentence, and README.md says that a notice about
  another cut is new.
- *Seen:* "No warnings", and neither clip offers Accept. The script's only notice is `OK Starts
  midsentence. The sentence begins before “go”`. Without clip 1, "take the money." is flagged.

It also happens when a clip is removed, and at either end of a sentence:

    [0:00] Ann: I took the money,
    Tom: You took it, right? Okay.
    Ann: back to the bank. [0:08]

Clip 1 is "I took … Okay." with "right?" struck, and clip 2 is "back to the bank." Accept clip 1,
and remove clip 2. Ann now stops at "I took the money," and the top says "No warnings".

**2. When subtitles overlap, a clip gets a wrong end and length, shown as exact.**

    WEBVTT

    00:00:10.000 --> 00:00:22.000
    <v Ann>We left before dawn and by the time we reached the point the wind had turned and there was nothing that any of us could do.</v>

    00:00:11.000 --> 00:00:12.000
    <v Tom>Mm-hm.</v>

    00:00:22.000 --> 00:00:25.000
    <v Ann>So we swam home.</v>

Add Ann's first sentence to the story.

- *Right:* 0:10 to 0:22, as the file says, or at least an end that's marked as an estimate. WebVTT
  lets cues overlap, as they do when one person talks over another.
- *Seen:* the 26 words are `0:10 to 0:11` and the running time is `0:01`, with no `~` and no notice.
  The pull list and the CSV say that they're "between 0:10 and 0:11", so the pull would lose 11 of
  their 12 seconds. Overlapping ranges such as `[0:10 - 0:22]` do the same. README.md says that such
  a range loses its end, but doesn't say so of cues.

**3. Deleting a first take from a transcript damages the quote of the second.**

    [0:00] Tom: What happened?
    [0:10] Ann: We lost the boat.
    [0:13] Tom: Wait, a truck.
    [0:16] Ann: Shall I start again?
    [0:18] Tom: Please.
    [5:00] Ann: We lost the boat. It was dark. [5:05]

Make a clip, and then correct the transcript by deleting lines 2 to 5.

- *Right:* a clip of the last line is unchanged, since that line wasn't touched. A clip of line 2
  goes, and the form lists it. README.md allows a guess only if one person said a thing "twice
  running". Here Ann says something else in between, and the stamps tell the takes apart.
- *Seen:* a clip of the last line becomes "It was dark.", and a clip of just its first sentence is
  deleted. The form lists those, but can only save or cancel. A clip of line 2 moves from 0:10 to
  5:00, and the form lists nothing. If it was accepted, as "lost the boat." can be, it's still
  accepted, on tape that nobody has listened to.

**4. Valid subtitles are refused if a spoken time wraps onto its own line.**

    1
    00:00:01,000 --> 00:00:04,000
    The alarm went at
    4:30

    2
    00:10:00,000 --> 00:10:04,000
    in the morning.

- *Right:* it's read with "4:30" as a word. README.md says that a time without brackets inside a
  sentence is taken to be spoken.
- *Seen:* it can't be saved: "On line 2, the time goes back from 4:30 to 0:04." Line 2 has nothing
  to correct.

**5. A notice about a changed clip stays accepted.**

    [0:00] Ann: Honestly I would never,
    Tom: Mm-hm.
    Ann: take the money. [0:06]

The clips are "Honestly I would never," and "Mm-hm." Accept clip 2, whose notice is "ANN’s sentence
isn’t over at “never,”". Then strike "would" in clip 1.

- *Right:* the warning comes back. README.md says that other clips' notices about a changed clip do,
  and this one is about clip 1's words.
- *Seen:* it's still `OK`, and the top says "No warnings".

### For the owner to decide

These may be deliberate, and README.md gives most of them. I saw each, and each could hurt.

- **Unfair edits with no warning.** Striking "hardly ever" from "I hardly ever took it." gets only
  the note "Shortened". So does a join that skips "Not the money, the bus.", since only a strike is
  checked for "not". "Did you take it?", narration, and another question's "Yes." get nothing.
- **Reversals across narration** aren't flagged between undated recordings, or between "Ann Lee" and
  "Lee". SPEC.md says "always flagged". Narration of just "." is enough to clear a distant join.
- **Missed cuts.** "Bob took the money." isn't flagged after "I would never say," and a "Mm-hm.",
  even with the "Mm-hm." in the clip. Nor is "We lived at No." cut from "No. 5 Harbour Road", or "I
  would never..." at the end of a turn.
- **False cuts.** In "We went to plan B. Then we left." a clip of either sentence is called cut.
- **One notice for two cuts.** In bug 1, Ann's cut isn't named even with nothing accepted.
- **Misread text.** `Okay [12:40]` makes a speaker OKAY, `Tom [12:50] Hello` goes to the last
  speaker, and `Ann: 10:15` stays speech. A name alone on a line under a range stays speech too, and
  the form doesn't point it out. An SRT file with no blank lines has its cues' numbers as words.
- **Rounding.** A cue from 1.6 to 4.4 s is 0:02 to 0:04 with no `~`, which clips it at both ends.
- **Reuse** isn't reported between two copies of a transcript that differ by a punctuation mark.
- **Renaming can end an acceptance.** If a clip has both "Ann Lee" and then "Lee", and Lee's
  reversal across narration is accepted, giving them one name brings that warning back.

## 2027-01-08, a second look, at 45f37c1

I drove the built page in Chromium, where the first review hadn't. I tried reordering by mouse and
keyboard, Ctrl+Z in fields and forms, repeated Escape, half-typed labels, odd dates, targets and
lengths of sound, Find, opening one file over another, Back after another tab's change, and a full
browser with two tabs. I also tried about 40 small transcripts, the CSV with formulas in it,
printouts of up to 210 clips, and a phone's width. Nothing panicked, and no printout lost a clip.
With three hours of tape and 120 clips, a key takes about 0.15 s in narration and 0.3 s in the
transcript's form. The code hasn't changed since bugs 1 to 5, so the numbers go on from there.

### Bugs, worst first

**6. A tab that couldn't save later erases what another tab saved.**

Open one story in tabs A and B, with the browser's storage nearly full. (I padded it to within 4 KB
of its limit, which is about 5 MB.) In A, add a transcript that doesn't fit, so that A says it
couldn't save. In B, add narration, which does fit and is saved. Go back to A, and press Undo.

- *Right:* the narration is kept, or she's told before it goes. README.md allows a change to be lost
  only if two tabs make theirs "at the same moment", and here any time can pass between them.
- *Seen:* A never shows the narration. After Undo, it's gone from B and from the browser. Neither
  tab has a message, and B's Undo is disabled, so there's no way back.

**7. An aside or a quotation mark at the edge of a turn hides a cut in midsentence.**

    [0:00] Ann: I took the money, but— [crosstalk]
    Tom: Right. [0:06]

Add all of Ann's line to the story. Or add all of the last line of this:

    [0:00] Ann: I never said,
    Tom: Mm-hm.
    Ann: "take the money." [0:06]

- *Right:* "Ends midsentence" for the first, and "Starts midsentence" for the second. SPEC.md flags
  such cuts. README.md says that a sentence broken off with a dash counts as cut, and that one runs
  on if its speaker's next turn begins in lower case.
- *Seen:* no notice, and "No warnings". Without `[crosstalk]`, the first is flagged. The cut is also
  missed if the last line is `[sighs] take the money.`, or if `I never said, [coughs]` goes on with
  `I took the money.` Without `[coughs]`, that's flagged too.

**8. Speech after a stamp at a range's end takes no time, and that's shown as exact.**

    [0:10 - 0:20] Ann: We left.
    [0:20] Tom: And what did you do when the wind turned and the boat went over?
    [0:45] Ann: We swam. [0:47]

Add Tom's question to the story.

- *Right:* 0:20 to 0:45, the stamps on either side of it. README.md does say that a range lasts
  until a stamp "later than its end", but no owner would want this answer from that rule. Unlike in
  bug 2, nothing overlaps.
- *Seen:* the 14 words are `0:20 to 0:20`, with no `~` and no notice, and count for a second. The
  pull list says that they're "between 0:20 and 0:20".

**9. A file that's opened over a discarded one keeps that one's name and speakers.**

In "Add a transcript", open mayor.txt, which has `[0:00] Speaker 1: I am the mayor. [0:04]`, and
name the speaker Mayor Diaz. Then open baker.txt, which has `[0:00] Speaker 1: I bake bread.
[0:04]`. At "Discard what you’ve entered?", press Discard. Save, and add the line to the story.

- *Right:* SPEAKER 1 says it, in the recording "baker". She discarded what she'd entered, and it was
  the page that took the name "mayor" from the first file.
- *Seen:* the form's fields keep both names. The script and the pull list have `MAYOR DIAZ: I bake
  bread.` under "mayor", so the wrong person is quoted and the wrong recording is pulled.

**10. From ten hours on, the pull list's sheet hides the seconds of an estimate.**

    [10:58:00] Ann: We left before dawn. It was dark out. We swam. [10:59:00]

Add "It was dark out." and open the Pull list, in a window 1400 pixels wide. Stamps like these come
from a recorder that's set to the time of day.

- *Right:* In is `~10:58:24`, and Out is `~10:58:48`.
- *Seen:* both are `~10:58…`, with room to spare beside them. The printout has them whole.

**11. Find misses words that follow a dash or a hyphen.**

    [0:00] Ann: It was a well-known boat—not mine. [0:20]

- *Right:* `not mine` and `known` are each found, since they're there letter for letter.
- *Seen:* both get "0 found", and so does `well known`.

### For the owner to decide

These may be deliberate. I saw each, and each could hurt.

- **An answer put to another question, back to back.** Tom asks "Did you take the money? Sorry,
  first, is your name Ann?" and Ann says "Yes." Joining the first question to her answer gets only
  the note "Shortened", since no whole turn is skipped. If the "Yes." comes from another recording,
  there's no notice at all. The top says "No warnings" both times.
- **A log of highlights hides a distant join.** With `[0:10] Ann: I took it.` and then `[5:00] Ann:
  Well, I’m sorry.`, the first clip is taken to last until 5:00, with no `~`. It gets the note
  "Loose timing", and joining the two gets nothing.
- **A time in round brackets is a stamp, even inside a sentence.** `She read from John (3:16) and
  wept.` loses "(3:16)" and is timed by it. Subtitles with `He ran it in (3:59) flat.` are refused
  if the next cue is earlier than that.
- **More missed cuts.** "500 people were hurt." isn't flagged after "It was nowhere near," and a
  "Mm-hm." Nor is "It cost approx." cut from "It cost approx. 500 dollars."
- **Names that the form doesn't point out.** In `Ann: We left. Tom: Why?` on one line, Ann is given
  "Tom: Why?" and nothing says so.
- **"Let it finish" lengthens every clip of its quote,** without the warning that "Trim or label"
  gives. Selecting the same words a second time is enough for two clips to share a quote.
- **A sound's length** goes back to what it was, with no message, if it's typed as `1:30` or `2.5`.
  The target's field accepts `4:30`, and explains what it refuses.
