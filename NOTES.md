# Notes

## Open questions
SPEC.md gives no sample of the archive's charts, so the notation is a guess at common practice.
Whatever isn't understood is reported at its position, and never skipped.

- **Do any charts put one repeat inside another, or use D.C., D.S. or a coda sign?** They're refused.
  A `|:` that's still open at the next `|:` is reported as unmatched.
- **Does a `:|` with no `|:` ever mean "from the top"?** It's reported as unmatched.
- **How does the studio number a minor key?** Here it's by the natural minor scale, so in A minor,
  Am is `1m`, C is `3` and G is `7`. Some players would write `b3` and `b7`, or call Am `6m`.
- **Do any charts lack a key, or change key?** The key is never guessed. A chart without one can be
  unfolded, but not transposed or numbered. A second `Key:` line is refused.

## Rules that must always hold
1. The bars come out in the order that a band would play them, and no written bar is left out.
2. Transposing moves every root and bass note by the same number of semitones, and changes nothing
   else about a chord.
3. Notes are spelled for the new key: a note of its scale is written as its key signature has it.
4. A rewritten chart, in letters or in numbers, unfolds to the same bars as the one it came from.
5. An unmatched repeat or an unreachable ending is reported at its line and column.
6. No file, however damaged, brings down the archive program.
