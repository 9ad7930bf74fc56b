# Reviews

## 2027-01-08, at 437832c

I drove the built page in Chromium. I tried accepting and then adding, removing, striking, renaming
and correcting; Undo, a reload, two tabs, a full browser, and a saved file whole and cut short; 19
layouts and encodings of transcript; ten wholesale corrections of a two-hour one; and the exports.
I also ran 17 sessions of 120 random steps. Nothing panicked. With 16 hours of tape and 150 clips of
six strikes each, the page opened in about 1.5 s.

### Bugs, worst first

**1. An accepted cut hides a new one, and the top says "No warnings".**

    [0:00] Ann: I would never,
    Tom: Sorry, go on.
    Ann: take the money. [0:06]

Add "go on." to the story, and accept its "Starts midsentence". Then add "take the money."

- *Right:* a warning that counts, since Ann's sentence has lost "I would never," and nobody has
  accepted that. SPEC.md flags cuts made in midsentence, and README.md says that a notice about
  another cut is new.
- *Seen:* "No warnings", and neither clip offers Accept. The script's only notice is `OK Starts
  midsentence. The sentence begins before “go”`. Without clip 1, "take the money." is flagged.

It also happens when a clip is removed, and at either end of a sentence:

    [0:00] Ann: I took the money,
    Tom: You took it, right? Okay.
    Ann: back to the bank. [0:08]

Clip 1 is "I took … Okay." with "right?" struck, and clip 2 is "back to the bank." Accept clip 1,
and remove clip 2. Ann now stops at "I took the money," and the top says "No warnings".

**2. When subtitles overlap, a clip gets a wrong end and length, shown as exact.**

    WEBVTT

    00:00:10.000 --> 00:00:22.000
    <v Ann>We left before dawn and by the time we reached the point the wind had turned and there was nothing that any of us could do.</v>

    00:00:11.000 --> 00:00:12.000
    <v Tom>Mm-hm.</v>

    00:00:22.000 --> 00:00:25.000
    <v Ann>So we swam home.</v>

Add Ann's first sentence to the story.

- *Right:* 0:10 to 0:22, as the file says, or at least an end that's marked as an estimate. WebVTT
  lets cues overlap, as they do when one person talks over another.
- *Seen:* the 26 words are `0:10 to 0:11` and the running time is `0:01`, with no `~` and no notice.
  The pull list and the CSV say that they're "between 0:10 and 0:11", so the pull would lose 11 of
  their 12 seconds. Overlapping ranges such as `[0:10 - 0:22]` do the same. README.md says that such
  a range loses its end, but doesn't say so of cues.

**3. Deleting a first take from a transcript damages the quote of the second.**

    [0:00] Tom: What happened?
    [0:10] Ann: We lost the boat.
    [0:13] Tom: Wait, a truck.
    [0:16] Ann: Shall I start again?
    [0:18] Tom: Please.
    [5:00] Ann: We lost the boat. It was dark. [5:05]

Make a clip, and then correct the transcript by deleting lines 2 to 5.

- *Right:* a clip of the last line is unchanged, since that line wasn't touched. A clip of line 2
  goes, and the form lists it. README.md allows a guess only if one person said a thing "twice
  running". Here Ann says something else in between, and the stamps tell the takes apart.
- *Seen:* a clip of the last line becomes "It was dark.", and a clip of just its first sentence is
  deleted. The form lists those, but can only save or cancel. A clip of line 2 moves from 0:10 to
  5:00, and the form lists nothing. If it was accepted, as "lost the boat." can be, it's still
  accepted, on tape that nobody has listened to.

**4. Valid subtitles are refused if a spoken time wraps onto its own line.**

    1
    00:00:01,000 --> 00:00:04,000
    The alarm went at
    4:30

    2
    00:10:00,000 --> 00:10:04,000
    in the morning.

- *Right:* it's read with "4:30" as a word. README.md says that a time without brackets inside a
  sentence is taken to be spoken.
- *Seen:* it can't be saved: "On line 2, the time goes back from 4:30 to 0:04." Line 2 has nothing
  to correct.

**5. A notice about a changed clip stays accepted.**

    [0:00] Ann: Honestly I would never,
    Tom: Mm-hm.
    Ann: take the money. [0:06]

The clips are "Honestly I would never," and "Mm-hm." Accept clip 2, whose notice is "ANN’s sentence
isn’t over at “never,”". Then strike "would" in clip 1.

- *Right:* the warning comes back. README.md says that other clips' notices about a changed clip do,
  and this one is about clip 1's words.
- *Seen:* it's still `OK`, and the top says "No warnings".

### For the owner to decide

These may be deliberate, and README.md gives most of them. I saw each, and each could hurt.

- **Unfair edits with no warning.** Striking "hardly ever" from "I hardly ever took it." gets only
  the note "Shortened". So does a join that skips "Not the money, the bus.", since only a strike is
  checked for "not". "Did you take it?", narration, and another question's "Yes." get nothing.
- **Reversals across narration** aren't flagged between undated recordings, or between "Ann Lee" and
  "Lee". SPEC.md says "always flagged". Narration of just "." is enough to clear a distant join.
- **Missed cuts.** "Bob took the money." isn't flagged after "I would never say," and a "Mm-hm.",
  even with the "Mm-hm." in the clip. Nor is "We lived at No." cut from "No. 5 Harbour Road", or "I
  would never..." at the end of a turn.
- **False cuts.** In "We went to plan B. Then we left." a clip of either sentence is called cut.
- **One notice for two cuts.** In bug 1, Ann's cut isn't named even with nothing accepted.
- **Misread text.** `Okay [12:40]` makes a speaker OKAY, `Tom [12:50] Hello` goes to the last
  speaker, and `Ann: 10:15` stays speech. A name alone on a line under a range stays speech too, and
  the form doesn't point it out. An SRT file with no blank lines has its cues' numbers as words.
- **Rounding.** A cue from 1.6 to 4.4 s is 0:02 to 0:04 with no `~`, which clips it at both ends.
- **Reuse** isn't reported between two copies of a transcript that differ by a punctuation mark.
- **Renaming can end an acceptance.** If a clip has both "Ann Lee" and then "Lee", and Lee's
  reversal across narration is accepted, giving them one name brings that warning back.
