# Reviews

## 2027-01-08, at 04188d0

Two bugs, and neither is in the choice of which bars become `%`. Each piece in backquotes, in a list
of them after "Input", is a line of the chart.

### Bugs, worst first

1. **A line of chords before the first bar is neither played nor reported, if a colon happens to be in it.**
   - Input: `Key: Am`, `Am G F E7 (0:15)`, `| F | E7 |`. The same goes for a repeat that's typed with
     other strokes on line 2, as `/: Am / G :/` or `‖: Am G :‖`, even under `[Intro]`.
   - Right answer: a mistake at 2:1, as `Am G F E7` gets without the timing. By rule 7 of NOTES.md, a
     line of chords is played and transposed, or reported. README.md exempts fields, but nobody typed
     these as `Name: value`, and its limits don't warn that any colon makes a field.
   - What it did: `chart key Cm` exits with 0 and prints `Key: Cm`, `Am G F E7 (0:15)`, `| Ab | G7 |`. So
     the opening chords stay in the old key, and aren't among the bars.

2. **Similes respell the key, so that it no longer matches the chords.** The pitches are still right.
   - Input: `Key: Dbm`, `| Dbm | Dbm | Gbm | Ab7 |`.
   - Right answer: `Key: Dbm`, `| Dbm | % | Gbm | Ab7 |`. The ticket and README.md both say that this
     rewrite "respells nothing", and the ticket says that fields are kept. NOTES.md does have a key with
     no signature written as its twin, but transposing and numbering rewrite the chords to match.
   - What it did: `chart similes` prints `Key: C#m`, `| Dbm | % | Gbm | Ab7 |`, which is a sharp key over
     flat chords. Likewise `Key: G#` becomes `Key: Ab`, over `| G# | % | C# | D# |`.

### For the owner to decide

Each of these follows a rule or a limit in README.md or NOTES.md, and gives no warning.

- `[Chorus 2 times]` and `[Chorus (4 times)]` are played once. README.md says that words aren't read,
  but also that a count "has to be in figures", which these are. Report them?
- Two headings in a row make the first a call. If there's a verse above, `[Verse]` and then
  `Piano: | G |` plays that whole verse again before the G.
- In numbers, endings that lack their full stops are chords. `|: 1 | 4 |1 5 :|2 1 |` plays the bar `1 5`
  on both passes, and `|: 1 | 4 :| 3` plays two passes and a bar of 3. In letters, that 3 is reported.
- Similes put `%` straight after a `|:`, as in `| C |: % | F :|`. The library plays C on both passes,
  but a player who comes round from F may play F. They also put `%` under a label that's typed as a
  comment, such as `# Chorus`, where players come in.
- The ticket says that similes keep rows and bar lines. But `|: C :| x3 | C | C |` comes back as two
  rows, and `||:` and `:||` as `|:` and `:|`, as they do in the other rewrites.
- `| C7♭9 | C7b9 |` gets no `%`, though `B♭` and `Bb` are the same.
- `[DS]`, `[DC]` and `[D. S.]` are only names, so those jumps are neither followed nor reported.
- The limits that README.md already lists can still hurt. `Intro: Am`, `Intro: Am – G`, `[Intro: Am G]`
  and `[Key of Bm]` stay in the old key. `Chorus: x2` repeats nothing, a bar under `[1st]` is played on
  every pass, and the line `#4dim 5` is a comment.

For the archive's programmer: rewriting in place, as `Chart_with_similes(&chart, &chart)`, ends the
process with "an edited argument overlaps another". README.md doesn't say that the two must differ.

### What was tried, and found right

All of it went through the released C library.

- 10,000 charts built from a known order of play, with repeats, shuffled endings, calls, counts, typed
  `%`, many equal bars and each kind of line end. A separate model checked their bars, sections,
  positions and similes, a second rewrite, their pitches in a random one of the 30 keys, and the trip
  through numbers.
- 30,000 damaged copies of those, and the sample cut at every byte and joined to itself. None crashed.
  The 2,415 damaged copies that were accepted played the same bars with similes.
- About 130 charts by hand, on the edges of rules, and on text that resembles a heading, a field, a
  count or an ending.
- 22 awkward shapes, each at two sizes up to 4.7 MB, such as 200,000 endings or calls. Time grew about
  in step with the size, and the worst took 1.5 s and 0.6 GB.
- Eight threads that rewrote one chart at once, from a caller built with the address sanitizer. That
  caller also tried null text, and `max_bars` at the count, one below it and at both extremes.
