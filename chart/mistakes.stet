// What a caller is told of a chart that's refused: the problem, and where it is.

// Both count from 1. A column counts characters and not bytes, and a tab is one.
pub data Position { line: Int, column: Int }

// A C caller knows each problem by its place in this table, so a new one goes at the end.
// Callers know the names too. So `empty_section` keeps its name from when any heading with no bars
// was a mistake, though it now means a call that has no section of its name above it.
pub table Problem     | message: Str {
  not_utf8            | "this isn't UTF-8 text"
  no_bars             | "the chart has no bars"
  unknown_line        | "this line has no bar lines, and isn't a heading or a # comment"
  unknown_symbol      | "this isn't a chord or a sign that a chart can have"
  empty_bar           | "this bar is empty; write its chord, % or N.C."
  mixed_notation      | "the chart mixes chord letters and numbers"
  empty_section       | "this heading has no bars, and no section above has its name; correct the name, or write the bars"
  unknown_key         | "this isn't a major or minor key, such as Bb or F#m"
  second_key          | "the chart already has a key"
  late_field          | "a Name: value line has to come before the first bar"
  unclosed_repeat     | "this |: has no :| before the next |: or the end of the chart"
  unopened_repeat     | "this :| has no |: to go back to"
  stray_count         | "a count such as x3 has to come straight after a :|"
  bad_count           | "a repeat can't be played this many times"
  too_many_bars       | "this makes too many played bars to count"
  bad_ending          | "an ending is marked at the start of a bar, as 1. or 1,3. or 1-3."
  empty_repeat        | "a repeat needs a bar before its first ending"
  unreachable_ending  | "this ending isn't reached on a pass that it names"
  wrong_count         | "the count after this :| disagrees with the repeat's endings"
  stray_simile        | "% has to be alone in its bar, with a bar before it to repeat"
  chords_in_heading   | "this is a heading, but its name reads as chords; put them in bars, or rename it"
  key_in_heading      | "a heading can't be a Key: line; that goes before the first bar, with no brackets"
  call_in_repeat      | "a heading with no bars can't be inside a repeat; move it out, or write its bars"
  called_ending       | "the section of this name has an ending, but only part of its repeat; write the bars out here"
  bad_heading_count   | "a heading can have one count, after its name and a space, as in [Chorus x2]"
  zero_count          | "a heading's count can't be zero; make it x1 or more, or take the heading and its bars out"
  count_splits_repeat | "this section has only part of a repeat; take its count off, or give it the whole repeat"
}

pub data Mistake { problem: Problem, at: Position }
