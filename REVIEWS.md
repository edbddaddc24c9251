# Reviews

The four bugs below have since been fixed, and the owner has settled the questions. README.md and
NOTES.md say what holds today.

## 2027-01-08, at 04188d0

Two bugs, and neither is in the choice of which bars become `%`. Each piece in backquotes, in a list
of them after "Input", is a line of the chart.

### Bugs, worst first

1. **A line of chords before the first bar is neither played nor reported, if a colon happens to be in it.**
   - Input: `Key: Am`, `Am G F E7 (0:15)`, `| F | E7 |`. The same goes for a repeat that's typed with
     other strokes on line 2, as `/: Am / G :/` or `‖: Am G :‖`, even under `[Intro]`.
   - Right answer: a mistake at 2:1, as `Am G F E7` gets without the timing. By rule 7 of NOTES.md, a
     line of chords is played and transposed, or reported. README.md exempts fields, but nobody typed
     these as `Name: value`, and its limits don't warn that any colon makes a field.
   - What it did: `chart key Cm` exits with 0 and prints `Key: Cm`, `Am G F E7 (0:15)`, `| Ab | G7 |`. So
     the opening chords stay in the old key, and aren't among the bars.

2. **Similes respell the key, so that it no longer matches the chords.** The pitches are still right.
   - Input: `Key: Dbm`, `| Dbm | Dbm | Gbm | Ab7 |`.
   - Right answer: `Key: Dbm`, `| Dbm | % | Gbm | Ab7 |`. The ticket and README.md both say that this
     rewrite "respells nothing", and the ticket says that fields are kept. NOTES.md does have a key with
     no signature written as its twin, but transposing and numbering rewrite the chords to match.
   - What it did: `chart similes` prints `Key: C#m`, `| Dbm | % | Gbm | Ab7 |`, which is a sharp key over
     flat chords. Likewise `Key: G#` becomes `Key: Ab`, over `| G# | % | C# | D# |`.

### For the owner to decide

Each of these follows a rule or a limit in README.md or NOTES.md, and gives no warning.

- `[Chorus 2 times]` and `[Chorus (4 times)]` are played once. README.md says that words aren't read,
  but also that a count "has to be in figures", which these are. Report them?
- Two headings in a row make the first a call. If there's a verse above, `[Verse]` and then
  `Piano: | G |` plays that whole verse again before the G.
- In numbers, endings that lack their full stops are chords. `|: 1 | 4 |1 5 :|2 1 |` plays the bar `1 5`
  on both passes, and `|: 1 | 4 :| 3` plays two passes and a bar of 3. In letters, that 3 is reported.
- Similes put `%` straight after a `|:`, as in `| C |: % | F :|`. The library plays C on both passes,
  but a player who comes round from F may play F. They also put `%` under a label that's typed as a
  comment, such as `# Chorus`, where players come in.
- The ticket says that similes keep rows and bar lines. But `|: C :| x3 | C | C |` comes back as two
  rows, and `||:` and `:||` as `|:` and `:|`, as they do in the other rewrites.
- `| C7♭9 | C7b9 |` gets no `%`, though `B♭` and `Bb` are the same.
- `[DS]`, `[DC]` and `[D. S.]` are only names, so those jumps are neither followed nor reported.
- The limits that README.md already lists can still hurt. `Intro: Am`, `Intro: Am – G`, `[Intro: Am G]`
  and `[Key of Bm]` stay in the old key. `Chorus: x2` repeats nothing, a bar under `[1st]` is played on
  every pass, and the line `#4dim 5` is a comment.

For the archive's programmer: rewriting in place, as `Chart_with_similes(&chart, &chart)`, ends the
process with "an edited argument overlaps another". README.md doesn't say that the two must differ.

### What was tried, and found right

All of it went through the released C library.

- 10,000 charts built from a known order of play, with repeats, shuffled endings, calls, counts, typed
  `%`, many equal bars and each kind of line end. A separate model checked their bars, sections,
  positions and similes, a second rewrite, their pitches in a random one of the 30 keys, and the trip
  through numbers.
- 30,000 damaged copies of those, and the sample cut at every byte and joined to itself. None crashed.
  The 2,415 damaged copies that were accepted played the same bars with similes.
- About 130 charts by hand, on the edges of rules, and on text that resembles a heading, a field, a
  count or an ending.
- 22 awkward shapes, each at two sizes up to 4.7 MB, such as 200,000 endings or calls. Time grew about
  in step with the size, and the worst took 1.5 s and 0.6 GB.
- Eight threads that rewrote one chart at once, from a caller built with the address sanitizer. That
  caller also tried null text, and `max_bars` at the count, one below it and at both extremes.

## 2027-01-08, at c8258fd

A second look, where the review above didn't go. It found two more bugs, both in reading. The code is
the same, so the two above still stand. Here ⍽ is a no-break space, U+00A0, which pasted text often has.

### Bugs, worst first

1. **An invisible space after the first heading's colon loses its section and its count.**
   - Input: `Key: Am`, `Verse x2:⍽`, `| Am | G |`. An em space in place of ⍽ does the same.
   - Right answer: Am G Am G in section `Verse`, as with a plain space or a tab there, or else a mistake
     on line 2. By rules 8 and 11 of NOTES.md a heading's count is never ignored. NOTES.md also says that
     a field can't be empty, and takes a no-break space for a blank in a name or a count.
   - What it did: `chart bars` exits with 0 and prints two bars, with no section. `Am G:⍽` and `D.S.:⍽`
     pass unreported there too. After the first bar, `Chorus x2:⍽` is reported.

2. **Words such as Bob, Boom and Bomb are taken for chords, and are played and transposed.**
   - Input: `Key: Am`, `| Am | G | Bob`, with a player's cue after the row. Or `| Am | N.C. Boom |`.
   - Right answer: a mistake at the word, 2:12, as `Tony` gets there. NOTES.md says that whatever isn't
     understood in a row is reported. Each is spelled from pieces that NOTES.md allows in a quality, but
     no musician would read one as a chord.
   - What it did: it plays three bars, and `chart key Cm` exits with 0 and prints `| Cm | Bb | Dob |`.
     `N.C. Boom` becomes `N.C. Doom`, or `N.C. 2oom` in numbers.
   - It also refuses good charts. `Title: Boom Boom`, `Key: Am`, `| Am | G |` should have its title copied,
     as README.md says of a field that has any other word. It's refused at 1:8 with "this line has no bar
     lines". So are the titles `A Bomb` and `Boo-Boo`, and the heading `[Boom Boom]` is refused as chords.

### For the owner to decide

Each of these follows a rule or a limit in README.md or NOTES.md. The first eight give no warning.

- In numbers, a timing before a row can add a bar. `Chorus 0:45 | 4 | 5 |` is a section `Chorus 0` with
  three bars, and from C to D it's `| G5 | G | A |`. In letters it's reported, though at the first chord.
- In `Key: Am`, `| 1m | b7 | b6 | 5 |` is Am F# E E, where a typist who counts from the major scale means
  Am G F E. You chose the natural minor scale, but README.md doesn't say so. Report `b3`, `b6` and `b7`
  in a minor key?
- A flat or sharp that's meant for the fifth or the ninth can move the root. From Bb to C, `Bbb5` and `Ebb9`
  become `B5` and `E9`, and not C(b5) and F(b9). From E to G, `E#9` becomes `Ab9`.
- Similes turn `| F | / G | / G |` into `| F | / G | % |`. The second bar begins on F and the third on G,
  so a player who repeats the second goes back to F.
- `[Chorus *2]`, `[Chorus x-2]`, `[Chorus x(2)]` and `[Chorus ✕2]` are played once. `[Chorus 2 x 8]`,
  which may mean two eights, is `Chorus 2` eight times.
- `[Key⍽: Bm]` and `[⍽Key: Bm]` are only names, and stay in the old key. So does a second key line,
  `⍽Key: Bm`, before the first bar.
- A page break or a word processor's soft line break (U+000C, U+000B or U+2028) doesn't end a line. So a
  row that follows a comment across one is part of the comment, and isn't played.
- A `||` that begins a row moves to the end of the row above, even across a heading. An unfilled field,
  such as `Singer:`, becomes the heading `[Singer]`.
- These good charts are refused: one with `Key:⍽Am`, one with a line that's only ⍽, and one that ends in
  the Ctrl-Z of an old DOS file.

For the archive's programmer:

- Don't copy the allocator in hosts/c/library_test.c, which leaves out `allocate_zeros`. With one like it,
  `Chart_with_similes` crashed on a chart of 280,000 bars. With all four functions it's fine.
- `chart bars` prints a tab in a section's name as it is, so `[Verse<tab>2]` shifts that line's columns.

### What was tried, and found right

All of it went through the released C library.

- Every chart of one to four bars, each with or without a `|:`, one of six ending marks, and a `:|` or
  `:| 3x`, which is 3.2 million. A separate model agreed on which 623 are accepted, and on their order and
  positions. Each of the rest was reported at a sign of the kind that its problem names.
- Every string of up to six of twelve signs, chords and line breaks after an open repeat, which is 3.3
  million. The 49,774 that were accepted lost no chord, count or repeat sign when written, and played
  the same bars when read back, with similes or without.
- Every pair of keys of one mode, with all 35 roots and bass notes on three kinds of chord. The pitches
  and the scale's spellings were right, and going by way of numbers gave the same chords.
- Running out of memory at each allocation in turn, and under 5,860 heap limits, while reading,
  rewriting, unfolding and writing. Each run gave the right text or said that it was out of memory.
  Nothing leaked there, or after any refusal above. README.md's sizes for a bar and a heading are about right.
- README.md's C example, the caller piped into itself, a full disk, a folder for a file, and UTF-16.
- About 150 charts by hand, mostly on odd spaces, words that resemble chords, and counts.
