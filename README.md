# Paper Edit

A page for shaping a radio story on paper, before you open an audio editor. Pick quotes from timed
transcripts, order them between narration and sound, and see the running time and a warning at every
awkward join. It has no server, and your transcripts stay in your browser.

It's written in Stet, whose pages are experimental. It has only been tried in Chromium.

    stet run --watch    # serves it at http://127.0.0.1:8080, and needs Node 22.15 or later
    stet release        # writes the site to site/dist
    stet prove --thorough && stet test --thorough --scripts

## Using it

It opens on an invented story with some faults left in. Press **Start your own**, and then:

1. **Add a transcript.** Paste it, or open a text, SRT or VTT file. Begin each turn with `Name:`,
   and put stamps such as `[12:40]` wherever you have them. The form lists its speakers, and you
   can give any of them another name, then or later.
2. **Select a line** by dragging, by clicking its first and last words, or with Shift and the arrow
   keys. Label it, and highlight it for later or add it straight to the story.
3. **Tighten it** in "Trim or label". Select words there in the same ways, and press Strike or
   Restore. Space does either, and Delete strikes.
4. **Order the story** by the handles, and write narration between the clips.
5. **Accept** a clip once you've listened to it, to fold its notices away and clear its warnings.
6. **Export** the Script and the Pull list, as text, a printout or (for the pull list) CSV.

The browser keeps one story. **File** saves it to a file, and opens one again. The page asks before
you leave it, or close a form by Escape or Cancel, with anything unsaved in that form.

## Striking words

**Trim or label** strikes and restores words inside a quote, which changes all of its clips. Struck
words side by side are one *strike*. The rest are *kept*, and each unbroken stretch of them is a
*piece*. On saving, struck words at either edge are trimmed off and forgotten. A quote with no kept
word can't be saved.

- **Times.** A piece has the start and end that a clip of its words would. A clip's length is the
  time that its pieces cover, and at least a second. It's an estimate if any of their times is, or
  if they cover none.
- **Notices.** Each strike gets one that quotes its words. It's "Distant remarks joined" if it skips
  30 seconds or 75 words. Otherwise it's "Someone else spoke in between" if it takes a whole turn,
  unless the kept words on both sides are in one sentence. Otherwise it's the note "Shortened".
- **"Meaning may change"** is also given if a strike has no, not, never, none, nobody, nothing,
  neither, nor, cannot or a word that ends in n't, whatever its capitals, its apostrophe and the
  punctuation around it. That's a guess, from those English words alone. It misses "hardly",
  "without", "nowhere", "dont", "shouldn't've", any other language, and a hedge such as "I think".
  And it warns of a harmless "no, no," or "no-brainer". So a strike with no warning may be unfair.
- **Sentences.** A strike doesn't end a run of tape. A run that has kept words of a sentence but not
  its first word "Starts midsentence", and one without its last word "Ends midsentence". If that
  word is struck in the run, the warning goes on the clip that strikes it. Each cut end of each
  sentence gets its own notice, so a clip may have several.
- **Only kept words count** for reuse, reversals, joins, loose timing and a clip's speakers.
- **What shows.** The story and the list of quotes cross out struck words. The script and the pull
  list give the kept words, with `//` at each strike. A clip is one pull, with each strike's times
  and words under it, or in the CSV's last column. The transcript highlights the whole quote.
- **Corrections.** Strikes stay on their words. A word that a correction adds or retypes is kept,
  unless it's between two words of one strike. Struck words that are left at an edge are trimmed
  off, and a quote with no kept word goes. The form lists every quote whose kept or struck words
  would change. If one of two like words side by side is deleted, it's a guess which. It's usually
  taken to be the struck one.
- Selecting a tightened quote's words again in the transcript makes a second quote, with nothing
  struck, since a new clip has exactly the words that were selected.

## When people talk at once

A cue or a range keeps its own start and end when someone else's begins during it, and its words
share that time. A clip runs from its kept words' earliest start to their latest end.

- **Nobody talks over themselves.** A cue or range ends early at the start of a later one in which
  any of its speakers talks, as in rolling captions, even with other people's in between. A plain
  stamp before that speaker's next words does the same. This goes by the names that are written,
  since renaming changes no time.
- **Strikes.** A second that two pieces share counts once. A strike's times are the tape that can be
  cut: from when all the kept words before it are over, until a kept word is next heard. So striking
  a "Mm-hm." that's said under kept words skips 0:00, and it will still be on the tape.
- A piece lasts from its earliest word to its latest. So if it has the end of a long answer and then
  an early "Mm-hm.", it covers what's between them, and a strike there doesn't shorten the clip.
- **Order and joins** go by the transcript's order of words. Two clips each count in full in the
  running time, even if they share tape, and a join to a clip that overlaps the last skips 0:00.

## Accepting a clip

A clip that has a notice, counting those on the join into it, offers **Accept**. That accepts the
notices that it has just then, on that clip alone and not on its quote's others.

- **What shows.** In the story they fold into one line, which opens to show them and **Take back
  acceptance**. They leave the count of warnings and the timeline. The script still has them all,
  with `OK` in place of `!`, or on the sheet with "OK" and no red. The pull list doesn't change.
- **It lasts** through moving parts, narration, labels, notes, new names for speakers or recordings,
  and corrections that leave the clip's words alone. It's saved, and Undo takes it back. A notice
  that goes away and comes back, as when a clip is moved and moved back, is still accepted.
- **A new notice isn't accepted,** since nobody has listened to it. It shows and counts as usual,
  the others stay folded, and the clip offers Accept again. A notice is new if it's of another kind,
  or is about another clip, strike or cut. So is "Distant remarks joined" once a correction changes
  the time that it skips, and a reversal once it gains or loses something in between.
- **Changing a clip's words takes its acceptance back,** whether by a trim, a strike or a correction
  to its kept or struck words. Other clips' notices that are about that clip come back too.

## The rules that it keeps

These are proved, for every transcript and every story, except where one says that a part is only
tested. Three gaps are shared:

- The rules go by the speakers, stamps and sentences that the page finds in a transcript. Finding
  those is partly a guess (see "Where the brief was silent"), and is only tested. A speaker is known
  only by name, so one person has to be given one name.
- It's proved which notices a clip gets. Their wording, with the words and times that they quote, is
  only tested.
- No proof covers what's drawn, the gestures that select, saving or Undo.

"Known limits" has the wrong answers that are left.

- **Reading.** The words are what's written, in order, and each goes to whoever was last named. All
  that a line can lose is its stamps, a mark after one, and a name or label that opens it. Subtitles
  can also lose tags, a header or note, a line above a cue's times, and what's on the line of times.
  Telling which text is one of those is only tested, as are splitting a line at its spaces and
  reading an escape such as `&amp;`. Nothing after a voice's tag on its line is lost as a name.
- **Times.** A word's start or end is an estimate unless there's a stamp at that very place. It's
  never before an earlier stamp or after a later one, except that words which are talked over run on
  as far as their own end. A clip runs from its kept words' earliest start to their latest end,
  within the stamps that the pull list gives, and leaves out the silence between two stamps at its
  edge. A time has a `~` just when it's an estimate, and the running time is one if any part's
  length is. Finding which cues are talked over and until when is only tested, as are where an
  estimate falls between two stamps and how a time's digits are written.
- **Reversals.** If a speaker's next clip goes back to something earlier in the same recording, it's
  flagged, even across narration or other voices. So is one that goes back to a recording with an
  earlier date.
- **Renaming.** Giving speakers new names changes no quote's words or strikes, no clip's times and
  no other recording. Each word goes to its speaker's new name, if there is one. Reading the new
  names from the form is only tested, and so is that saving the form with its text unchanged moves
  no quote.
- **Splices.** Two clips from one recording that play back to back get a warning or a note if the
  join skips any word, or goes back past the last one heard, whatever the names and stamps say. A
  join is called distant just when it skips ahead by 30 seconds or 75 words. A shorter skip is a
  warning just when it leaves out a whole turn. One speaker joined across two recordings is flagged.
- **Cuts.** A *run* is unbroken tape, whether it's one clip or several that are joined. If a run
  plays part of a sentence that began before it, its first clip is flagged. If it stops while anyone
  is in midsentence, its last clip is. That's so even if it starts or stops on someone else's
  "Mm-hm." If the sentence's first or last word is struck in the run, the clip that strikes it is
  flagged instead. Each cut end of each sentence has a notice about that sentence. That it has only
  one, which quotes the nearest word that's heard, is only tested.
- **No false alarms.** A clip is flagged only for something that it does. A story gets no warning if
  its clips have only whole sentences with nothing struck, each used once, in the order that they
  were said, and each join is either unbroken tape with a pause of under 30 seconds, or different
  people on different recordings.
- **Words.** A clip has exactly the words from the first one selected to the last that aren't
  struck, in order. No quote points outside its transcript or has a strike at its edge, and no clip
  outlives its quote. Reordering the story never loses or repeats a part.
- **Strikes.** Any word that's missing from inside a clip is in a strike. Each strike gets the
  notice that "Striking words" gives it, and a `//` among the words that are exported. A clip's
  length is the seconds that its pieces cover, or one if that's more, and striking or trimming more
  words never makes it longer. That a strike's times cut no kept word is only tested. A strike gets
  "Meaning may change" just when it has a negation. Telling which words are negations is only
  tested.
- **Reuse.** A word of a recording that two clips keep is reported on both. That doesn't reach
  across two copies of a transcript, but every recording with the same words is found for the form's
  warning. That no other recording is named there is only tested.
- **The story and the script.** Each part has its length, its start and all of its notices. All but
  "Shortened" and "Loose timing" count as warnings, unless they're accepted. The script's text has
  every part in order, with the running time and each clip's recording, times, speakers, words and
  notices. How long narration takes, and the script's text for narration and sound, are only tested.
- **Accepting.** Accept takes in the notices that the clip has then. Neither that nor taking it back
  changes a recording, a quote, the story's parts and their order, or another clip's acceptance. A
  notice has `OK` in the script's text if it's accepted, and otherwise `!`.
- **A new notice isn't accepted.** That's proved for a notice of another kind or about another
  strike, for a join, a reversal or a reuse with another clip, and for a cut at another word of the
  same transcript. It's only tested for one about another speaker or time, or about a clip that was
  added in a removed one's place.
- **Changed words end an acceptance.** Once a trim, a strike or a correction changes a clip's words,
  nothing is accepted on it, and nor is another clip's join, reversal or reuse with it. But a notice
  on another clip about a sentence that's cut in this one can stay accepted. Labels, notes and a
  correction that changes no quote's words erase no acceptance. That a notice still shows as
  accepted after those, a move or a renaming is only tested.
- **The pull list.** It has every clip of the story and no other, under its recording and in tape
  order. Its text and the CSV's cells have the times and words of each clip and each strike. Writing
  the cells out as CSV is only tested, and so are the printed clip numbers and stamps. It has no
  warnings, and on the page a long piece shows only its first and last words.
- **Corrections.** If correcting a transcript changes a quote's kept or struck words, or removes the
  quote, that's found for the form to list. Labels, notes and other recordings' quotes are left
  alone. That a quote lands on words that exist is checked on every correction. That it and its
  strikes stay at the same place on the tape is only tested, and is a guess where no stamp tells two
  takes apart.

The tests that matter most:

- model.tests works out the script, the pull list and the CSV for drawn interviews and stories, with
  and without strikes, by a plain model of this page's rules. Page tests find each kind of notice,
  and every time, on the story and on the script's sheet. The model also says which notices are
  accepted as drawn stories are reordered, added to, tightened and labeled.
- findings.tests has what an acceptance outlasts and what ends it, and draws crosstalk in which
  every cut looks alike. notice.tests accepts by pointer and keyboard, and through Undo, a reload, a
  file and a second tab.
- sentences.tests cuts drawn sentences at every word, through interruptions and abbreviations, and
  plays each short stretch of them as one clip and as several, and with words struck. It also
  compares drawn turns with and without asides and quotation marks at their edges.
- overlaps.tests draws people talking over each other, and times every clip from its own cues.
- striker.tests strikes and restores by pointer and keyboard, and through Undo, a reload and a file.
- names.tests renames the speakers of drawn exchanges, and compares that with retyping each turn.
- desk.tests has two tabs, forms left open or closed unsaved, a full browser and saves that can't be
  read. It checks a tab against a model through drawn changes, failed saves and another tab's.
- revision.tests follows every possible quote, and drawn strikes, through drawn corrections, and as
  stamped takes of the same words come and go.
- reading.tests and cues.tests write interviews and subtitles in many forms, and read them back.
- Saved quotes count words, so each *edition* of the rules for reading has to stay as it is.
  editions.tests has a fingerprint of the words that each one finds in some 24,000 odd transcripts,
  and rules/golden has files as the page saved them. To change what's a word, add an edition.

## Where the brief was silent

- Times are whole seconds. Words between two stamps share the time evenly. Narration, and speech
  beyond the first or last stamp, run at 150 words a minute. A clip counts for at least a second.
  A cue that begins at 1.6 seconds is shown as 0:02 with no `~`, so cutting just there would lose
  the start of a word.
- A transcript whose stamps run backward is refused, with the line to correct. A time without
  brackets inside a sentence is taken to be spoken.
- A time without brackets straight after `Name:` is a stamp if nobody would say it that way, as with
  `09:50` or `1:09:50`. From then on, every time in that place is one. That's a guess. If the stamps
  begin at `Ann: 10:15`, they're taken for speech. And once they've begun, `Ann: 4:30 was early` has
  a stamp, and is refused if that runs backward. A stamp in brackets after the name mends either.
  Likewise, a bare `10:15` that opens a line of speech is spoken until a stamp has opened one.
- A range is two times in brackets with a dash or an arrow between them, as in `[0:07 --> 0:12]`, or
  alone on a line with a dash. It covers the words after it, until the next range, a stamp later
  than its end, or the end of the text. Its end is a stamp after those words, unless its speaker's
  next range has begun by then. One that ends at an earlier second than it starts is refused, with
  its line.
- Two clips are joined unless narration with words in it, three seconds of sound or another clip
  comes between them. They're distant if the join skips 30 seconds or 75 words. A shorter cut gets a
  note, or a warning if someone else spoke in it. Every warning goes in the script, accepted or not.
- An answer isn't checked against its question across narration. "Did you take it?", some narration
  and a "Yes." that answered something else get no warning.
- A clip is compared with its speaker's previous one, so a cold open is flagged once, and not at
  every later clip.
- A speaker is known by name, apart from capitals and how an accent, an apostrophe or a space was
  typed. "Ann Lee" and "Lee" are two people, and "Speaker 1" is the same person in every recording,
  until you rename them. The form says that two may be one person if one name is a single word that
  begins or ends the other. It never merges them itself.
- A speaker can be given any name that isn't blank, in that recording alone. It's then as if each of
  their turns had that name, except that no word or time changes. So a lone `...` that opens a turn
  stays a word, though it would have joined the one before if the two names had been written alike.
- The transcript's text keeps its own names. A given name goes with the written one, so it covers
  turns that a correction adds, but not a turn whose name you retype. Two speakers who were given
  one name are listed and renamed as one, and **Separate them** gives back their written names.
- A cue's label is the text on its first line before the first colon that's followed by a space,
  apart from tags and stamps. If more than half of the cues have one, and at least two do, each
  label is a name, however it's spelled. That's a guess. There, a cue that begins `she said: no`
  gets a speaker SHE SAID. Anywhere else a name is up to four capitalized words, so `tom baker:` is
  speech.
- The form points out a line that looks as if it begins a turn but was read as speech, such as
  `TOM (laughing):`, `Tom:Yes` or `- TOM:`. Until it's corrected, its words are the last speaker's.
  It does so for `J.R.:` too, but not for `Tom [0:12] Hello`.
- A line of just a name and a time, such as `Ann Lee 0:12`, begins a turn. That's a guess too, and
  `Okay [12:40]` alone on a line gets a speaker OKAY. A full stop after the word mends it. `Look:`
  at the start of a line is a name too. Such words aren't in any clip, and only the form's list of
  speakers shows that.
- Text with a line such as `0:07 --> 0:12` is read as subtitles. Words on that line, or outside any
  cue, are speech. What's left out is a block that begins WEBVTT, NOTE, STYLE or REGION, settings
  such as `align:start`, and a cue's name. That's a line outside any cue, straight above the times,
  if it ends in a digit or the file begins WEBVTT. A bare number may have blank lines below it.
- With no blank line between cues, a bare number straight above a cue's times is that cue's number
  if it's one more than the previous cue's. Otherwise it's a word, and that cue has no number. So
  once the numbering skips, the numbers are words until one has a blank line before it.
- In subtitles, `<v Ann>` names a speaker wherever it is, and what follows on its line is her speech
  and never a name or label. A time there is a stamp only if it's in brackets, or comes first and
  nobody would say it that way.
- Angle brackets are a tag if they hold a time, one word as in `<i>` or `<laughs>`, a voice, a
  language, or an attribute as in `<font color=red>`. So `x < 5 and y > 3` is speech. An escape such
  as `&amp;` or `&#233;` is read as its character.
- Recordings have no order unless they have different dates, so going back from one to another
  across narration isn't flagged without them. One speaker joined across two recordings is flagged
  either way.
- The form warns if another recording has exactly the same words in the same order, whatever its
  stamps and names, but you can still save it. A copy that differs by a word isn't noticed, even if
  it's only by a capital or a comma. Either way, words used from both aren't reported as reused.
- Sentences go by punctuation, with English abbreviations. One such as `U.S.` ends a sentence only
  before a common first word, such as `Then`. An aside such as `[laughs]` stands alone unless it's
  inside a sentence, or lower case follows it. Words are what's between spaces.
- The end of a turn ends a sentence, unless it has a comma, a semicolon or a dash. A sentence with
  no full stop also runs on past other speakers, if its speaker's next turn begins in lower case or
  with a dash or dots.
- Whether a turn's last sentence is over, or goes on in its speaker's next turn, is judged as if no
  aside or quotation mark were at the edge of either. An aside is anything in square or round
  brackets. They're still words of a clip, and part of a sentence that runs through them. But a full
  stop after one, as in `but— [crosstalk].`, ends the sentence.
- After a turn that ends in a comma, the sentence also goes on if that speaker's next begins with
  `I`, alone or before an apostrophe. That's a guess. It's made however much was said in between, so
  a new sentence that begins with `I` can get a false warning. And one that goes on with any other
  capital, as with a name or `I-I`, or with `I` after a dash or dots, is taken for a new sentence.
- A sentence that's broken off for good, as with `I was—`, counts as cut. Tape that has it is
  flagged unless it runs on to more of that speaker's words, which have to be kept. An aside in a
  later turn of theirs is enough.
- Trimming a quote changes each of its clips. Correcting a transcript first shows any quotes whose
  words would change. Quotes follow whole sentences first, and then words. Moving a passage counts
  as deleting it, or what it was moved past, and the form shows that. It doesn't list a quote whose
  speaker or times change.
- Where stamps tell two takes of the same words apart, a quote stays on its own take, or goes with
  it and is listed. A take is known by the stamp on its line, or else by those before and after it.
  Where they don't, it's a guess which was deleted, as when both lie between the same two stamps, or
  the one that's left has its stamp changed in the same correction. A quote may then move to the
  other take, unlisted and still accepted. Correcting only stamps moves no quote.
- A story that was saved under earlier rules for reading is read again, and each quote stays on its
  spoken words. It gains any that those rules had lost between its first word and its last. A quote
  of nothing but a stamp, a name or a cue's number goes, with its clips. An accepted notice stays
  accepted if it's still the same, and a cut that an earlier page didn't show is new. A transcript
  that today's rules would refuse is read by the newest that accept it until it's corrected, and the
  form names the line.
- An earlier page can't open a story that this one has saved, since it would misplace its quotes.
- If the browser holds a story that this page can't read, nothing is saved over it until you press
  the button that downloads it.
- Tabs share the story. If two change it at the same moment, one of the changes is lost. A form
  that's open says so if another tab changes its transcript or quote.
- If another tab saves while this one has changes that it couldn't save, this one says so, and saves
  nothing until you choose which story to keep. Until then it keeps its own, which File can save.
  Undo doesn't bring back the one that you give up. If you keep this tab's and it still doesn't fit,
  it replaces the other at the next save that does.

## Known limits

These are wrong answers that the page still gives, beside the guesses above. REVIEWS.md has an input
for most of them.

- **Times.** Speech after a stamp at a range's very end, as with `[0:10 - 0:20]` and then `[0:20]`,
  is taken to be in that range, and gets no time and no `~`. A plain stamp inside a range isn't
  taken for talking over it, so `[0:11] Tom:` ends the words before it. In a log of highlights, a
  line is taken to last until the next stamp, which can hide a distant join.
- **Refusals.** Subtitles are refused if a spoken time such as `4:30` is alone on a line, with no
  voice's tag, and doesn't fit its cue. So is a cue with a stamp inside it that's later than the
  start of the next cue, even if that's someone else's.
- **Misread text.** A time in round brackets is always a stamp, even in `John (3:16)`. A name alone
  on a line under a range is speech, as is `Tom:` in the middle of a line, and the form doesn't say.
- **Cuts.** None is found after `No.` or `approx.` before a number, at dots that end a turn for
  good, or where an interrupted sentence goes on with a number. `plan B.` never ends a sentence
  within a turn, so it gets false warnings.
- **Joins.** Only a strike is checked for a negation, and a join that skips one isn't. An answer
  that's joined to another question gets no warning if no whole turn is skipped, or if it's from
  another recording. Narration of just "." is enough to part two clips.
- **Accepting.** A cut's notice stays accepted when the words that it quotes are in another clip,
  and that clip's other words change. So if a correction puts another cut sentence in that one's
  place, at the very same word, it's taken for the accepted one. Giving two speakers one name can
  bring back an accepted reversal.
- **Forms.** A file that's opened over a discarded one keeps that one's name and speakers' names.
  "Let it finish" lengthens every clip of its quote without saying so. A sound's length that isn't
  whole seconds is dropped with no message.
- **Showing.** From ten hours on, the pull list on screen cuts off an estimate's seconds, though the
  printout has them. Find misses words that follow a dash or a hyphen with no space.

## The code

In site/src, rules/ has no vars or views, and holds the claims. Begin with stamps.stet, clips.stet,
project.stet and promises.stet, and for reading with lines.stet and fidelity.stet. desk.stet holds
the open story, place.stet what's showing, and marker.stet the selection. views/ draws them.

It uses Stet's look, icons, uploads, sortable, panes, data_table, diff_view and undo, and its
dialogs, toasts, tabs, menus, tooltips, shortcuts and MultiSelect. The quotes are a plain list and
not a data_table, since they're passages to read and have no columns to compare. Nothing here is a
tree, a picture or code, so tree_view, zoomable and code_view have no use. Words are selected by the
page's own keys and not by list_keys, which has no stretches or sentences.
