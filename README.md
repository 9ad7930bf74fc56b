# Paper Edit

Paper Edit is a page for shaping a radio story on paper, before you open an audio editor. You pick
quotes from timed transcripts and order them between narration and sound. It shows the running time,
warns you at every awkward join, and exports a script and a list of clips to pull. It has no server,
so your transcripts stay in your browser.

To start it, run this in the project's folder, and open http://127.0.0.1:8080.

    stet run --watch

That needs Node 22.15 or later. The page is written in Stet, whose pages are experimental, and it
has only been tried in Chromium.

## Making a first story

1. The page opens on an invented story. Press **Start your own**, and then **Add a transcript**.
2. Name the recording `ann.wav`, paste this transcript, and press **Save**.

   ```
   [0:00] Tom: What happened that night?
   [0:02] Ann: We lost the boat. It was dark, and nobody saw the rocks. [0:08]
   [4:10] Tom: Would you go out again?
   [4:12] Ann: I went out the next morning. [4:15]
   ```

3. Type `The Boat` as the title, at the top of the page.
4. Press **Add narration**, and type `Ann has fished here for thirty years.`
5. In the transcript, drag across "We lost the boat." and press **Add to story**.
6. Do the same with "I went out the next morning."
7. Open **Script**, and press **Download**. The file has this in it.

   ```
   THE BOAT
   Running time ~0:08. Times with a ~ are estimates.

   1. [0:00] NARRATION (~0:03)
   Ann has fished here for thirty years.

   2. [~0:03] TAPE (~0:02) ann.wav, 0:02 to ~0:04
   ANN: We lost the boat.

   3. [~0:05] TAPE (0:03) ann.wav, 4:12 to 4:15
   ANN: I went out the next morning.
     ! Distant remarks joined. This sounds continuous with clip 2, but skips ~4:08 of tape (13 words).
   ```

The first clip's end has a `~` because there's no stamp just there. The line with `!` warns that two
remarks from four minutes apart will sound like one. Back in **Story**, you can put narration
between them, or listen to the join and press **Accept**. You can also reorder the story by its
handles, and tighten a clip in **Trim or label**. **Pull list** says what to cut from each
recording.

## What is proved, and what is only tested

These are the main things that are proved, for every transcript and every story.

- A clip has exactly the selected words that aren't struck, in order, and every strike is marked.
- A time has a `~` just when it's an estimate, and it never falls outside the stamps around it. The
  one exception is that words which are talked over run on to their own end.
- A speaker who goes back in a recording, or to one with an earlier date, is flagged. So is every
  join that skips words, every cut sentence and every word that's used twice from one recording.
- A clip is flagged only for something that it does, so a clean edit gets no warning.
- Striking never makes a clip longer, and renaming a speaker changes no word or time.
- Changing a clip's words ends its acceptance. Every quote whose words a correction would change is
  found for the form to list.
- The script's text has every part and every notice, and the pull list has every clip.
- Reading keeps the written words in order, apart from what it takes for a stamp, a name or the
  layout of subtitles.

These things are only tested.

- The proofs go by the stamps, speakers, sentences, overlaps and negations that the page finds.
  Finding those is tested, and is partly a guess.
- Where an estimate falls, how long narration takes and that a strike's times cut no kept word are
  tested. So are the wording of notices and times, and the layout of the exports.
- That a quote stays on its own words through a correction is tested. That it lands on words that
  exist is checked on every correction.
- That a notice stays accepted while it's the same is tested. That a new one isn't accepted is
  proved only if it differs in its kind, its strike, its other clip or the word that's cut.
- All that's drawn is tested, as are the forms, selecting, saving, opening old stories and Undo.

"Known limits", below the rules, has the wrong answers that are left.

## The rules

### Reading a transcript

You can paste a transcript, or open a text, SRT or VTT file. Begin each turn with `Name:`, and put
stamps such as `[12:40]` wherever you have them. Words are what's between spaces, and each goes to
whoever was last named. All that a line can lose is its stamps, a mark after one, and a name or
label that opens it. Subtitles can also lose the layout that's described below.

**Stamps**

- A transcript whose stamps run backward is refused, with the line to correct. So is a range that
  ends at an earlier second than it starts.
- A time without brackets inside a sentence is taken to be spoken. A bare `10:15` that opens a line
  of speech is spoken too, until a stamp has opened one.
- A time without brackets straight after `Name:` is a stamp if nobody would say it that way, as with
  `09:50` or `1:09:50`. From then on, every time in that place is one. That's a guess. If the stamps
  begin at `Ann: 10:15`, they're taken for speech. And once they've begun, `Ann: 4:30 was early` has
  a stamp. A stamp in brackets after the name mends either.
- A *range* is two times in brackets with a dash or an arrow between them, as in `[0:07 --> 0:12]`,
  or alone on a line with a dash. It covers the words after it, until the next range, a stamp later
  than its end, or the end of the text. Its end is a stamp after those words.

**Names**

- A name is up to four capitalized words, so `tom baker:` is speech, unless it's a label in
  subtitles.
- A line of just a name and a time, such as `Ann Lee 0:12`, begins a turn. That's a guess, and
  `Okay [12:40]` alone on a line gets a speaker OKAY. A full stop after the word mends it. `Look:`
  at the start of a line is a name too. Such words aren't in any clip, and only the form's list of
  speakers shows that.
- The form points out a line that looks as if it begins a turn but was read as speech, such as
  `TOM (laughing):`, `Tom:Yes` or `- TOM:`. Until it's corrected, its words are the last speaker's.
  It does so for `J.R.:` too, but not for `Tom [0:12] Hello`.

**Subtitles**

- Text with a line such as `0:07 --> 0:12` is read as subtitles, and each such line begins a *cue*.
  Words on that line, or outside any cue, are speech.
- A block that begins WEBVTT, NOTE, STYLE or REGION is left out, as are settings such as
  `align:start`, and a cue's name. That's a line outside any cue, straight above the times, if it
  ends in a digit or the file begins WEBVTT. A bare number may have blank lines below it.
- With no blank line between cues, a bare number straight above a cue's times is that cue's number
  if it's one more than the previous cue's. Otherwise it's a word, and that cue has no number. So
  once the numbering skips, the numbers are words until one has a blank line before it.
- A cue's *label* is the text on its first line before the first colon that's followed by a space,
  apart from tags and stamps. If more than half of the cues have one, and at least two do, each
  label is a name, however it's spelled. That's a guess, and there a cue that begins `she said: no`
  gets a speaker SHE SAID.
- `<v Ann>` names a speaker wherever it is, and what follows on its line is her speech and never a
  name or label. A time there is a stamp only if it's in brackets, or comes first and nobody would
  say it that way.
- Angle brackets are a tag, and are left out, if they hold a time, one word as in `<i>` or
  `<laughs>`, a voice, a language, or an attribute as in `<font color=red>`. So `x < 5 and y > 3` is
  speech. An escape such as `&amp;` or `&#233;` is read as its character.

### Speakers

- A speaker is known only by name, apart from capitals and how an accent, an apostrophe or a space
  was typed. "Ann Lee" and "Lee" are two people, and "Speaker 1" is the same person in every
  recording, until you rename them. The form says that two may be one person if one name is a single
  word that begins or ends the other. It never merges them itself.
- The transcript's form lists its speakers. Then or later, you can give one any name that isn't
  blank, in that recording alone. It's then as if each of their turns had that name, except that no
  word, strike or time changes. So a lone `...` that opens a turn stays a word, though it would have
  joined the one before if the two names had been written alike.
- The transcript's text keeps its own names. A given name goes with the written one, so it covers
  turns that a correction adds, but not a turn whose name you retype. Two speakers who were given
  one name are listed and renamed as one, and **Separate them** gives back their written names.

### Quotes, clips and strikes

A *quote* is a selection of words, with any labels and a note. A *clip* is one use of a quote in the
story, whose other *parts* are narration and sound.

- You select words by dragging, by clicking the first and the last, or with Shift and the arrow
  keys. You can then label them, and highlight them for later or add them straight to the story.
- **Trim or label** moves a quote's edges, and strikes or restores words inside it. That changes all
  of its clips. Select words there in the same ways, and press Strike or Restore. Space does either,
  and Delete strikes.
- Struck words side by side are one *strike*. The rest are *kept*, and each unbroken stretch of them
  is a *piece*. Only kept words count for reuse, reversals, joins, loose timing and a clip's
  speakers.
- On saving, struck words at either edge are trimmed off and forgotten. A quote with no kept word
  can't be saved.
- Selecting a tightened quote's words again in the transcript makes a second quote, with nothing
  struck, since a new clip has exactly the words that were selected.
- The story and the list of quotes cross out struck words. The transcript highlights the whole
  quote.
- No quote points outside its transcript, and no clip outlives its quote. Reordering the story never
  loses or repeats a part.

### Times

- Times are whole seconds. A cue that begins at 1.6 seconds is shown as 0:02 with no `~`, so cutting
  just there would lose the start of a word.
- A word's start or end is an estimate, with a `~`, unless there's a stamp at that very place. Words
  between two stamps share the time evenly. Narration, and speech beyond the first or last stamp,
  run at 150 words a minute.
- A clip, or a piece of one, runs from its kept words' earliest start to their latest end. It leaves
  out the silence between two stamps at its edge.
- A clip's length is the time that its pieces cover, and at least a second. It's an estimate if any
  of their times is, or if they cover none. Striking or trimming more words never makes it longer.
- The running time adds up the parts' lengths, and is an estimate if any of them is.
- A strike's times are the tape that can be cut. That's from when all the kept words before it are
  over, until a kept word is next heard.
- A clip gets the note "Loose timing" if it has over ten more seconds than words.

**When people talk at once**

- A cue or a range keeps its own start and end when someone else's begins during it, and its words
  share that time.
- Nobody talks over themselves. A cue or range ends early at the start of a later one in which any
  of its speakers talks, as in rolling captions, even with other people's in between. A plain stamp
  before that speaker's next words does the same. This goes by the names that are written.
- A second that two pieces share counts once. But two clips each count in full in the running time,
  even if they share tape.
- Striking a "Mm-hm." that's said under kept words skips 0:00, and it will still be on the tape. A
  join to a clip that overlaps the last skips 0:00 too.
- If a piece has the end of a long answer and then an early "Mm-hm.", it covers what's between them.
  So a strike there doesn't shorten the clip.

### Joins, and what a strike hides

A *notice* is a warning or a note on a clip. "Shortened" and "Loose timing" are notes, and all the
others are warnings.

- Two clips are *joined* unless narration with words in it, three seconds of sound or another clip
  comes between them. Joins go by the transcript's order of words, even where people talk at once.
- A strike, or a join that goes forward in one recording, is "Distant remarks joined" if it skips 30
  seconds or 75 words. A shorter skip is "Someone else spoke in between" if it leaves out a whole
  turn, and otherwise "Shortened". But a strike of a whole turn is only "Shortened" if the kept
  words on both sides are in one sentence. A strike's notice quotes its words.
- One speaker who's joined across two recordings is always flagged.
- A strike also gets "Meaning may change" if it has no, not, never, none, nobody, nothing, neither,
  nor, cannot or a word that ends in n't, whatever its capitals, its apostrophe and the punctuation
  around it. That's a guess, from those English words alone. It misses "hardly", "without",
  "nowhere", "dont", "shouldn't've", any other language, and a hedge such as "I think". And it warns
  of a harmless "no, no," or "no-brainer". So a strike with no warning may be unfair.
- An answer isn't checked against its question across narration. "Did you take it?", some narration
  and a "Yes." that answered something else get no warning.
- A story gets no warning if its clips have only whole sentences with nothing struck, each used
  once, in the order that they were said, and each join is either unbroken tape with a pause of
  under 30 seconds, or different people on different recordings.

### Order and reuse

- If a speaker's next clip goes back to something earlier in the transcript, it gets "Order
  reversed", even across narration or other voices. A clip is compared with its speaker's previous
  one, so a cold open is flagged once, and not at every later clip.
- A join within one recording gets that warning too if it goes back past the last word that was
  heard, whatever the names and stamps say.
- Going back to a recording with an earlier date is a reversal. Recordings have no order unless they
  have different dates, so without those, going back across narration isn't flagged.
- A word of a recording that two clips keep gets "Words reused" on both. That doesn't reach across
  two copies of a transcript.
- So the form warns if another recording has exactly the same words in the same order, whatever its
  stamps and names, though you can still save it. A copy that differs by a word isn't noticed, even
  if it's only by a capital or a comma.

### Sentences and cuts

**Where a sentence ends**

- Sentences go by punctuation, with English abbreviations. One such as `U.S.` ends a sentence only
  before a common first word, such as `Then`.
- An *aside* is anything in square or round brackets, such as `[laughs]`. It stands alone unless
  it's inside a sentence, or lower case follows it. Its words are still words of a clip.
- The end of a turn ends a sentence, unless it has a comma, a semicolon or a dash. A sentence with
  no full stop also runs on past other speakers, if its speaker's next turn begins in lower case or
  with a dash or dots.
- After a turn that ends in a comma, the sentence also goes on if that speaker's next begins with
  `I`, alone or before an apostrophe. That's a guess. It's made however much was said in between, so
  a new sentence that begins with `I` can get a false warning. And one that goes on with any other
  capital, as with a name or `I-I`, or with `I` after a dash or dots, is taken for a new sentence.
- Those two rules are applied as if no aside or quotation mark were at the edge of either turn. An
  aside is still part of a sentence that runs through it. But a full stop after one, as in
  `but— [crosstalk].`, ends the sentence.

**When a sentence is cut**

- A *run* is unbroken tape, whether it's one clip or several that are joined. A strike doesn't end
  a run.
- If a run has kept words of a sentence but not its first word, its first clip "Starts midsentence".
  If it lacks the sentence's last word, its last clip "Ends midsentence". That's so even if the run
  starts or stops on someone else's "Mm-hm." If the missing word is struck in the run, the warning
  goes on the clip that strikes it instead.
- Each cut end of each sentence gets one notice, which quotes the nearest word that's heard. So a
  clip may have several.
- A sentence that's broken off for good, as with `I was—`, counts as cut. Tape that has it is
  flagged unless it runs on to more of that speaker's words, which have to be kept. An aside in a
  later turn of theirs is enough.
- Where the cut is at the clip's own edge, and that turn has more of the sentence, **Start at its
  beginning** or **Let it finish** adds it to the quote.

### Accepting a clip

A clip that has a notice, counting those on the join into it, offers **Accept**. That accepts the
notices that it has just then, on that clip alone and not on its quote's others. Neither that nor
taking it back changes anything else in the story.

- Accepted notices fold into one line, which opens to show them and **Take back acceptance**. They
  leave the count of warnings and the timeline.
- An acceptance lasts through moving parts, narration, labels, notes, new names for speakers or
  recordings, and corrections that leave the clip's words alone. It's saved, and Undo takes it back.
  A notice that goes away and comes back, as when a clip is moved and moved back, is still accepted.
- A new notice isn't accepted, since nobody has listened to it. It shows and counts as usual, the
  others stay folded, and the clip offers Accept again. A notice is new if it's of another kind, or
  is about another clip, speaker, strike or cut, even a clip that was added in a removed one's
  place. So is "Distant remarks joined" once a correction changes the time that it skips, and a
  reversal once it gains or loses something in between.
- Changing a clip's words takes its acceptance back, whether by a trim, a strike or a correction to
  its kept or struck words. Another clip's join, reversal or reuse with it comes back too.

### Correcting a transcript

- Before you save a correction, the form lists every quote whose kept or struck words would change,
  or that would go. It doesn't list a quote whose speaker or times change. Labels, notes and other
  recordings' quotes are left alone.
- Quotes follow whole sentences first, and then words. Moving a passage counts as deleting it, or
  what it was moved past. Correcting only stamps moves no quote, and nor does saving the form with
  its text unchanged.
- Strikes stay on their words. A word that a correction adds or retypes is kept, unless it's between
  two words of one strike. Struck words that are left at an edge are trimmed off, and a quote with
  no kept word goes. If one of two like words side by side is deleted, it's a guess which. It's
  usually taken to be the struck one.
- Where stamps tell two *takes* of the same words apart, a quote stays on its own take, or goes with
  it. A take is known by the stamp on its line, or else by those before and after it. Where they
  don't, it's a guess which was deleted, as when both lie between the same two stamps, or the one
  that's left has its stamp changed in the same correction. A quote may then move to the other take,
  unlisted and still accepted.

### The script and the pull list

- You can export either as text or a printout, and the pull list as CSV too. Both give a clip's kept
  words, with `//` at each strike.
- The script has the running time and every part in order, with its start and length. It gives each
  clip's recording, times, speakers and words, and all of its notices. An accepted notice has `OK`
  in place of `!`, or on the sheet "OK" and no red.
- The pull list has every clip of the story and no other, under its recording and in tape order,
  with its times and the stamps that it's sure to lie between. A clip is one pull, with each
  strike's times and words under it, or in the CSV's last column.
- The pull list has no notices. On the page, a long piece shows only its first and last words.

### Saving

- The browser keeps one story. **File** saves it to a file, and opens one again.
- The page asks before you leave it, or close a form by Escape or Cancel, with anything unsaved in
  that form.
- If the browser holds a story that this page can't read, nothing is saved over it until you press
  the button that downloads it.
- Tabs share the story. If two change it at the same moment, one of the changes is lost. A form
  that's open says so if another tab changes its transcript or quote.
- If another tab saves while this one has changes that it couldn't save, this one says so, and saves
  nothing until you choose which story to keep. Until then it keeps its own, which File can save.
  Undo doesn't bring back the one that you give up. If you keep this tab's and it still doesn't fit,
  it replaces the other at the next save that does.

**Stories from an earlier page**

- A story that was saved under earlier rules for reading is read again, and each quote stays on its
  spoken words. It gains any that those rules had lost between its first word and its last. A quote
  of nothing but a stamp, a name or a cue's number goes, with its clips.
- An accepted notice stays accepted if it's still the same. A cut that an earlier page didn't show
  is new.
- A transcript that today's rules would refuse is read by the newest that accept it until it's
  corrected, and the form names the line.
- An earlier page can't open a story that this one has saved, since it would misplace its quotes.

## Known limits

These are wrong answers that the page still gives, beside the guesses above. In each transcript
here, ` / ` stands for a new line.

**Times**

- Speech after a stamp at a range's very end is taken to be in that range. In
  `[0:10 - 0:20] Ann: We left. / [0:20] Tom: And what then? / [0:45] Ann: We swam.`, Tom's question
  is 0:20 to 0:20 with no `~`, and not 0:20 to 0:45.
- A plain stamp inside someone's range isn't taken for talking over it. In
  `[0:10 - 0:22] Ann: We left before dawn. / [0:11] Tom: Mm-hm.`, Ann's words end at 0:11, and not
  at 0:22.
- In a log of highlights, a line is taken to last until the next stamp. In
  `[0:10] Ann: I took it. / [5:00] Ann: I’m sorry.`, the first line lasts 4:50, so joining the two
  isn't called distant.

**Refused or misread text**

- Subtitles are refused if a spoken time is alone on a line, with no voice's tag, and doesn't fit
  its cue, as in `0:01 --> 0:04 / The alarm went at / 4:30`.
- They're also refused if a stamp inside a cue is later than the start of the next cue, even if
  that's someone else's, as in
  `0:10 --> 0:22 / Ann: We left [0:15] at dawn. / 0:11 --> 0:12 / Tom: Mm-hm.`
- A time in round brackets is always a stamp, so `She read John (3:16) and wept.` loses "(3:16)".
- A name is taken for speech if it's alone under a range, as in `[0:10 - 0:20] / Ann / We left.`, or
  in the middle of a line, as in `Ann: We left. Tom: Why?` The form points out neither.

**Cuts**

- No cut is found after `No.` or `approx.` before a number. Try a clip of "We lived at No." from
  `We lived at No. 5 Harbour Road.`
- None is found at dots that end a turn for good. Try Ann's line from
  `Ann: I would never... / Tom: Right.`
- None is found where an interrupted sentence goes on with a number. Try the last line of
  `Ann: It was nowhere near, / Tom: Mm-hm. / Ann: 500 people.`
- An initial never ends a sentence within a turn. So in `We went to plan B. Then we left.`, a clip
  of either sentence gets a false warning.

**Joins**

- A join isn't checked for a negation. Joining the first and last sentences of
  `I took it. Not the money, the bus. I’m sorry.` gets only "Shortened".
- An answer that's joined to another question gets no warning if no whole turn is skipped. In
  `Tom: Did you take it? Sorry, are you Ann? / Ann: Yes.`, joining the first question to "Yes." gets
  only "Shortened". If the "Yes." is from another recording, there's no notice at all.
- Narration of just "." is enough to part two clips, and so to clear a distant join.

**Accepting**

- A cut's notice stays accepted when the word that it quotes is in another clip, and that clip's
  other words change. From `Ann: I would never, / Tom: Mm-hm. / Ann: take the money.`, make a clip
  of each of the first two lines, and accept clip 2. Then strike "would" in clip 1. The warning on
  clip 2 doesn't come back.
- So if a correction to that neighbor puts another cut at the very same word, it's taken for the
  accepted one. In place of striking, correct that transcript to
  `Ann: I would. / Jo: Bob said never, / Tom: Mm-hm. / Ann: Take the money.` It's now Jo's sentence
  that's cut, and the notice is still accepted.
- Giving two speakers one name can bring back an accepted reversal. From
  `Ann Lee: We left. / Lee: It rained. We swam.`, add "We swam.", some narration, and
  "We left. It rained." Accept clip 3, and then rename LEE to Ann Lee.

**Forms**

- A file that's opened over a discarded one keeps that one's name and speakers' names. In **Add a
  transcript**, open a file that has `Speaker 1: I am the mayor.`, and name the speaker. Then open
  one that has `Speaker 1: I bake bread.`, and press Discard. The mayor now bakes bread, under the
  first file's name.
- **Let it finish** lengthens every clip of its quote without saying so. Add the same half of a
  sentence to the story twice, and press it on either clip.
- A sound's length that isn't whole seconds, such as `1:30` or `2.5`, is dropped with no message.

**Showing and finding**

- From ten hours on, the pull list on screen cuts off an estimate's seconds, though the printout has
  them. A clip of "It was dark." from `[10:58:00] Ann: We left. It was dark. We swam. [10:59:00]`
  shows `~10:58…`.
- Find misses words that follow a dash or a hyphen with no space. In
  `It was a well-known boat—not mine.`, it finds neither `known` nor `not mine`.

## The code

    stet prove --thorough && stet test --thorough --scripts    # checks everything
    stet release                                               # writes the site to site/dist

It's all in site/src. The folder rules/ has no vars or views, and holds the claims.

| To learn about | Begin with, in rules/ |
|-|-|
| Times, clips and the story | stamps.stet, clips.stet and project.stet |
| Notices | promises.stet, which says what flags.stet has to find |
| Reading | reading.stet, and fidelity.stet for what a line can lose |
| Corrections | corrections.stet, which follows quotes by revision.stet and takes.stet |
| Saving | saved.stet for the file, saving.stet for a tab's states, and old_saves/ for earlier pages' files |

Outside it, desk.stet holds the open story, and keeper.stet keeps that in the browser. place.stet
holds what's showing, and marker.stet the transcript's selection. The folder views/ draws them.

Saved quotes count words, so each *edition* of the rules for reading has to stay as it is. To change
what's a word, add one in editions.stet. editions.tests has a fingerprint of the words that each
finds in some 24,000 odd transcripts, and rules/golden has files as the page saved them.

These tests matter most, and their shared helpers are in helpers.tests and rules/fixtures.tests.

- model.tests works out the exports and what's accepted for drawn stories, by a plain model of the
  rules above. Page tests find each kind of notice, and every time, in the story and the script.
- reading.tests and cues.tests write interviews and subtitles in many forms, and read them back.
- sentences.tests cuts drawn sentences at every word, and overlaps.tests times drawn crosstalk.
- revision.tests follows every possible quote through drawn corrections, and names.tests compares
  renaming with retyping.
- findings.tests has what an acceptance outlasts and what ends it.
- desk.tests checks a tab against a model, through failed saves and another tab's.
- app.tests follows "Making a first story", and compares the script with the one that's shown there.

The page uses Stet's look, icons, uploads, sortable, panes, data_table, diff_view and undo, and its
dialogs, toasts, tabs, menus, tooltips, shortcuts and MultiSelect. The quotes are a plain list and
not a data_table, since they're passages to read and have no columns to compare. Nothing here is a
tree, a picture or code, so tree_view, zoomable and code_view have no use. Words are selected by the
page's own keys and not by list_keys, which has no stretches or sentences.
