# Notes

## Rules that must always hold
1. The bars come out in the order that a band would play them, and no written bar is left out.
2. Transposing moves every root and bass note by the same number of semitones, and changes nothing
   else about a chord.
3. Notes are spelled for the new key: a note of its scale is written as its key signature has it.
4. A rewritten chart, in letters, in numbers or with similes, with its calls and counts, is accepted
   and unfolds to the same bars and sections as the one it came from.
5. An unmatched repeat or an unreachable ending is reported at its line and column.
6. No file, however damaged, brings down the archive program.
7. A line of chords is either played and transposed, or reported at its position. Chords, an ending or
   a key that's typed as a heading is reported. README.md's limits are the only exceptions.
8. A call, or a count in a row or a heading, is either obeyed or reported at its position, and never
   ignored. A call or a heading's count plays just its section's bars, as many times as it asks.
9. Each problem keeps the value that C callers know it by.
10. Reading takes time and memory in step with the text, however many bars its calls play.
11. Rewriting with similes is never refused, however many bars the chart plays, and doing it a second
    time changes nothing. It only turns bars into `%`, never the first of a section or a repeat, or one
    that begins with a beat. It keeps every position, row, sign and line, and renames no note or key.
12. Swapping a plain space for any Unicode space, in a chart or in the key that's asked for, changes no
    answer.

## Other rules
Reading
- Whatever isn't understood in a row is reported at its position, and never skipped.
- Repeats can't be nested, so a `|:` that's still open at the next `|:` is unmatched.
- A `:|` with no `|:` is unmatched, and never means "from the top".
- A key is never guessed. A chart without one can be unfolded, but not transposed or numbered. A second
  `Key:` line is refused, whatever it says. A first that names no key is reported as that, even if it's
  after the first bar.
- Only one mistake is reported. One in the typing comes first, then a call with no section, then one
  in how repeats and endings match, and then a call or a count that doesn't fit the repeats. But a call
  between a repeat sign and its bar hides every other call, so only a mistake in the typing or the
  signs comes before it.
- A heading's name is checked for a badly typed count, a jump, chords and a key, in that order, and then
  its count for being zero or too large. Each is reported at the heading's start.
- A chart that would play 2^63 bars or more, with its calls and counts, is refused.
- A column counts characters from 1, and a tab is one.
- A bar doesn't run on from one line to the next. A blank bar is a mistake, but `:|` and the bar line
  after it count as one, and so do `|| |:`.
- A field after the first bar is a mistake. The name of a field or a heading can't be blank.
- `Name:` is a heading if nothing follows it or the line has a bar line. So a field can't be empty,
  and `Side: A | B` is two bars.
- The letters and digits that decide whether a colon makes a field or a heading may be of any script.
- A byte order mark is ignored wherever it is, and takes no column.
- A tab parts words as a space does. A line separator, such as U+2028 or U+0085, does so in a heading,
  its count or a field, but not in a row. A name keeps either as it was typed.
- In a field, a comma or hyphen that isn't part of a chord counts as a space even at either end, as in
  `Intro: Am - G -`, and a count may have spaces by its x, as in `Intro: Am x 4`. Both are mistakes.
- A chart is all letters or all numbers. A chord's quality has to be made of known pieces, and can't
  begin with a sharp or a flat, so F#b5 has to be typed as F#(b5).
- In telling a word from a chord, a flat is `b` or `♭`, and the letters are A to Z, including a second
  `o`. Δ, ø, º and the hyphen are signs, so `BoΔ` and `Am-` are chords.
- `%` copies the bar that was played just before the `%` is first reached, and keeps it on later
  passes and in calls. So in `|: C | F |1. G :| % |` it's F, and straight after a call it's the call's
  last bar. A rewritten chart keeps the `%`.

Endings
- A repeat's endings have to name each pass once, with no gaps, and each pass but the last needs a
  `:|` to go back by. The highest number is the last pass.
- If there's only one ending, the band goes round once more and skips it.
- A `:|` that would never send the band back, as the second in `|: C |1. F :|2. G :|`, is unmatched.
- A count on an ending's `:|` has to equal the number of passes.
- A heading that looks like an ending is only a mistake once its repeat's `:|` is read. If there's none,
  the `|:` is reported as unmatched. Of several such headings, the first is reported.
- In a heading, a word is whole unless it's part of a longer word or number. So `[Ending1]` looks like
  an ending, and `[21st time]` doesn't.

Calls and counts
- The x of `x 2` may be X or ×. `2 x` and `(x 2)` are other counts, and are refused.
- The name is judged without its count, so `[Am x2]` is a name and `[Am G x2]` is reported as chords.
- In `[Chorus] x2 | C |` the count is in the row, and is reported where it stands.
- `x1` is a count like any other. It's kept in a rewritten chart, and refused on part of a repeat.
- A repeat sign belongs to its bar's section, even if a heading is typed between them. So a section
  holds a whole repeat if it has all of its bars. A call between a sign and its bar is inside the
  repeat.
- If calls and counts make too many bars, they're reported at the heading that takes the total over.

Rewriting
- A major chart goes only to a major key, and a minor one to a minor key.
- Outside the scale, a root is a lowered degree
  (Db Eb Gb Ab Bb, in C), but a diminished chord's is a raised one, and a minor chord's is C#, Eb, F#,
  Ab or Bb. A minor key goes by the same distances above its own note, so in Am a major chord's root
  is Bb, C#, Eb, F# or G#. But a minor chord one semitone above that note has the major chord's root, so
  in Am it's Bbm. A bass note is spelled from its root, as in E/G#. Cb, Fb, E# and B# appear only in
  keys that have them. Numbers outside the scale are spelled by the same rules.
- For spelling, a minor chord with a flat fifth is diminished. A hyphen means minor straight after the
  root, and a flat anywhere else, so C-5 is minor and C(-5) is major.
- A chart in numbers keeps its `Key:` line, so it can be read and transposed like any other.
- The typist's rows are kept, except that a count ends its row. A bar of over 80 characters doesn't
  widen its column.

Similes
- A bar at the start of an ending, or straight after one, gets a `%` only if it's the same as both the
  bar written before it and the bar that it's reached from. So `|: C | G |1. G :|2. G |` gives
  `|: C | G |1. % :|2. % |`, but `|: C | F |1. G :| G |` stays as it is.
- A blank line, a comment, a double line or a `:|` between two bars doesn't stop a `%`. So
  `|: C | F :| F |` gives `|: C | F :| % |`.
- A chord's quality is written as it was typed, so `C7♭9` isn't the same as `C7b9`.
