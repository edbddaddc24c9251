# chord_chart

A studio's archive holds typed chord charts, and new singers want to record those songs in other keys.
This library does that job for the archive's C program. It reads one chart, lists its bars in the order
that they're played, and writes a fresh, aligned chart in any key, in numbers, or with `%` for repeated
bars. If the chart has a mistake, it says where. It opens no files and keeps no global state.

## Try it

Run these from the top of the project. They build the library and `chart`, a small C program that calls
it. The first also runs the proofs and the tests, which takes a few minutes, and its report ends with
`release: passed.`

```sh
stet release chord_chart.stet --lib c -o dist/c
cc -O2 -iquote dist/c hosts/c/chart.c dist/c/libchord_chart.a -pthread -o dist/chart
```

This chart has a verse with two endings, and a dub that's played twice.

```console
$ cat samples/slow-train.txt
Title: Slow Train
Key: Am
[Verse]
|: Am | G/B |1. F :|2. Dm E7 ||
[Dub x2]
| Am7 | Am7 |
```

The `key` command puts it into another key.

```console
$ dist/chart key Cm samples/slow-train.txt
Title: Slow Train
Key: Cm
[Verse]
|: Cm  | Bb/D | 1. Ab :| 2. Fm G7 ||
[Dub x2]
|  Cm7 | Cm7  |
```

The `bars` command lists the played bars, each with its section, its line and column, and its chords.

```console
$ dist/chart bars samples/slow-train.txt
1	Verse	4:4	Am
2	Verse	4:9	G/B
3	Verse	4:17	F
4	Verse	4:4	Am
5	Verse	4:9	G/B
6	Verse	4:24	Dm E7
7	Dub	6:3	Am7
8	Dub	6:9	Am7
9	Dub	6:3	Am7
10	Dub	6:9	Am7
```

The `numbers` command writes each chord by its place in the scale, and `similes` writes `%` for a bar
that's the same as the one before it.

```console
$ dist/chart numbers samples/slow-train.txt
Title: Slow Train
Key: Am
[Verse]
|: 1m  | 7/2 | 1. 6 :| 2. 4m 5^7 ||
[Dub x2]
|  1m7 | 1m7 |
$ dist/chart similes samples/slow-train.txt
Title: Slow Train
Key: Am
[Verse]
|: Am  | G/B | 1. F :| 2. Dm E7 ||
[Dub x2]
|  Am7 | %   |
```

## The notation

A chart is UTF-8 text. Each Unicode space (category Zs), such as a no-break space, is read and written
as one plain space. NOTES.md has the finer rules.

| Type | For |
|-|-|
| `Key: Bb`, `Key: F#m`, `Key: A minor` | the key, before the first bar |
| `Title: Slow Train` | any other field, before the first bar |
| `# horns in` | a comment, on a line of its own |
| `[Verse]` or `Verse:` | a section, which runs to the next heading. Bars may follow on the same line |
| `[Verse]` or `Verse:`, with no bars | a call, which plays that section again |
| `[Chorus x2]`, `Chorus x2:`, `[Chorus] x2` | a section or a call that's played twice in all |
| `\| C \| F G \|\|` | bars. A row needs at least one bar line |
| `F#m7b5`, `G7(b9)/B`, `C6/9`, `E♭Δ7` | chords, with a bass note after a slash |
| `1`, `6m7`, `b7`, `4/6`, `5^7` | chords in numbers. `5^7` is a seventh chord on the fifth degree |
| `/` or `.`, `N.C.`, `%` | a beat, no chord, and the bar before over again |
| `\|: C \| F :\|` | a repeat, which is played twice |
| `\|: C \| F :\| x4` | a repeat that's played four times in all |
| `\|: C \|1. F :\|2. G \|` | endings. One can serve several passes, as `1,3.` or `1-3.` |

A line's first colon makes no field or heading if it's directly between two digits, as in
`Am G (0:15)`, or if no letter or digit comes before it, as in `‖: Am G :‖`. Such a line is reported. A
comment or a bracketed heading can have any colon.

What follows a chord's root, up to its bass note, is its quality. One with no digit can't have a flat,
nor the `o` for diminished together with any other letter. So `Bo` and `BoM7` are chords, but `Bob` and
`Boom` are words, which are reported in a row.

### Calls and counts

A call plays the nearest section above it that has its name, with its repeats and endings from their
first pass, but not its count. Names match whatever their capitals, A to Z, and however many spaces are
between their words. A called bar has the position of its written bar, and its section's own name.

A count is typed as `x2`, `2x`, `(x2)` or `×2`, and in a heading also as `x 2`. A heading may have one,
which ends its name after a space, or is all that follows its bracket. A rewritten chart keeps its
calls, and writes each heading's count as `[Chorus x2]`.

A repeat reaches from its `|:` to its last `:|` or its last ending's mark. If a section has only part of
one, a call plays that part once. These are reported at the start of the heading:

- a call with no section of its name above it, or inside a repeat
- a call of a section that has a bar of an ending, but only part of that ending's repeat
- a count on a section that has only part of a repeat
- a count of zero, or one that's typed in any other way

### Similes and keys

Two bars are the same if the library writes them alike, so `B♭ .` is `Bb /`, but `A#` isn't `Bb`. A
typed `%` stays, and counts as the chords that it stands for. A bar keeps its chords if it begins a
section, opens a repeat or begins with a beat. So does a bar where `%` would be played as other chords,
such as the last in `|: C | F |1. G :|2. G |`, which the band reaches from F. Similes work in letters or
in numbers, and need no `Key:` line.

Transposing and numbering write a key that has no signature, such as Dbm, as the one that sounds the
same, C#m. Reading and similes keep a key's letter and its sharps or flats.

## Calling it from C

```c
#include <stdio.h>
#include <string.h>
#include "chord_chart.h"

static chord_chart_Bytes bytes(const char *text) {
  return (chord_chart_Bytes){(const uint8_t *)text, strlen(text)};
}

int main(void) {
  chord_chart_ChartOrMistake chart = chord_chart_Chart_read(bytes("Key: Am\n|: Am | G/B :|"));
  if (chart.kind == chord_chart_ChartOrMistake_failed) {
    chord_chart_Str why = chord_chart_describe_problem(chart.failed.problem);
    printf("line %lld: %.*s\n", (long long)chart.failed.at.line, (int)why.size, why.data);
    return 1;
  }

  chord_chart_ChartOrRefusal moved = chord_chart_Chart_in_key(&chart.ok, bytes("Cm"));
  chord_chart_drop_Chart(&chart.ok);
  if (moved.kind == chord_chart_ChartOrRefusal_failed) return 1;

  chord_chart_Text text = chord_chart_Chart_write(&moved.ok);
  fwrite(text.data, 1, text.size, stdout);  // Key: Cm, and then |: Cm | Bb/D :|
  chord_chart_drop_Text(&text);
  chord_chart_drop_Chart(&moved.ok);
}
```

Each name begins with `chord_chart_`, and dist/c/chord_chart.h has the details.

| Call | Gives | Free it with |
|-|-|-|
| `Chart_read(bytes)` | a chart, or a mistake with its line and column | `drop_Chart` |
| `Chart_unfold(&chart, max_bars)` | the bars in playing order, each with its section, position and chords, or none if there are more than `max_bars` | `drop_PlayedBarList` |
| `Chart_played_count(&chart)` | how many bars that is | |
| `Chart_in_key(&chart, key)`, `Chart_in_numbers(&chart)` | a new chart, or a refusal | `drop_Chart` |
| `Chart_with_similes(&chart, &result)` | a new chart, in `result`. It's never refused | `drop_Chart` |
| `Chart_write(&chart)` | the chart as aligned text | `drop_Text` |
| `Chart_key_name(&chart)`, `Symbol_name(&symbol)` | a name, such as Bb or Cm7/G | `drop_Text` |
| `describe_problem(problem)`, `describe_refusal(refusal)` | a message | |

Text has a size and no zero byte. Played bars point into their chart, so keep it while you use them.
Similes can't be written over the chart that they come from, so `Chart_with_similes(&chart, &chart)`
ends the process. The problem `empty_section` means a call that has no section of its name above it.

Reading and rewriting a chart takes about 1 KB for each written bar, 0.3 KB for each chord or beat,
and 0.5 KB for each heading, however many bars it plays. Running out of memory aborts the process,
unless the call is inside `chord_chart_TRY`, as hosts/c/library_test.c shows. An allocator that's given
to `use_allocator` needs all four of its parts: `allocate`, `allocate_zeros`, `resize` and `release`.

## Limits

**A field, a heading or a comment is copied, and never played or transposed.** To have an intro played,
give it bar lines, as in `Intro: |: Am G :| x4`.

A field's value or a heading's name is reported if it reads as a line of chords, as in `Intro: Am x4`,
`Intro: E7///` or `[A-B]`. That means two or more items, each a letter chord, a beat, `N.C.`, `%` or a
count, of which at least one is a chord. Spaces, commas or hyphens come between items, but a `/` beat
needs none. A heading is also reported if it would be a `Key:` line without its brackets. Other chords
and keys are copied with no warning, and that includes:

- a single chord, as in `[A]` or `Intro: Am`, which can't be told from `Side: B2`
- chords in numbers, as in `[1m 4]` or `Intro: 1, 4`, which can't be told from `Takes: 1, 2`
- chords with any other word or mark, as in `[Intro: Am G]`, `Intro: Am G twice`, `Intro: Am – G` (a
  dash), `Intro: Am; G`, `Intro: Am G...` or `Intro: Am G(x4)`
- a key in other words, as in `[Key of D]` or `[New key: D]`
- a line that wasn't meant for a field, such as `I: Am G :I`

A field gives no directions either, so `Chorus: x2`, `Intro x2: Am` and `Form: Verse, Chorus` repeat
nothing and play nothing.

**A heading's count has to be in figures, with an x.** Any x, X or × before or after a number is taken
for one, with or without spaces between them, and is either obeyed or reported, as `[Chorus-2x]` is. An
x or X that touches another letter is part of a word, so `[Mix 2]` is just a name. So are
`[Chorus twice]`, `[Chorus 2 times]` and `[Chorus *2]`. Such a section is played once, with no warning,
and `[Chorus]` can't call it.

**A heading is never an ending.** One that looks like an ending is reported if it stands between a
repeat's first bar and that repeat's first `:|`. It looks like one if it has a digit and no letter, as
`[1.]` and `1:` do, or has "ending", "1st time" or "first time" as whole words, in capitals or not.
Anywhere else it's just a name, since verses may be numbered that way. `[1st]`, `[2nd time]` and
`[Last time]` are names even in a repeat, so the bars under them are played on every pass.

**Jumps aren't followed,** so write their bars out. One in a row is a mistake, and so is a heading
with 𝄋, 𝄌, D.C., D.S., Da Capo, Dal Segno, al Coda, al Fine or To Coda, in capitals or not. `[Coda]`
and `[DS]` are just names.

**A comment needs no space after its `#`,** so a sharpened number can be taken for one, and the other
way round. A line that begins with `#` is a comment, unless it has a bar line and begins with a
sharpened number, as `##4 | 6m` does. So `#4dim 5` is a comment, and `#2nd time: | F |` is played.

**Some numbers could be read two ways,** and there's no warning. `45` is one chord, a power chord on 4.
So are `2-5`, which is minor, and `4/4`, which has a bass note. `1.` at the start of a bar is an ending,
even in `| 1. . . |`. An ending needs its full stop, or in numbers it's a chord. Minor keys are numbered
by the natural minor scale, so in Am, G is `7`, and `b7` is F#.

**So could some letters.** `Go` and `Ebb` are chords. Sharps and flats straight after a letter belong to
the root, so for Bb with a flat fifth, type `Bb(b5)`.

**Only LF, CR LF and CR end a line.** A page break or a word processor's soft line break doesn't.

**A zero-width character is kept,** unless it's a byte order mark. One such as U+200B isn't a space, so
if it follows the colon of `Verse x2:`, that line is a field. Before the first bar, the section and its
count are then lost with no warning, and its bars are played once, in no section. After the first bar,
the line is reported.

## What's proved

`stet prove` checks the proofs, whose steps are in chart/proofs and music/proofs. The proofs of playing
and rewriting start from the chart as it was read, and not from the text as it was typed. So they say
nothing of chords on a line that was taken for a field, a heading or a comment, or of how the typist
spelled a flat or a beat.

**Playing.** The rules are in chart/band.stet, chart/playable.stet and chart/song.stet.

- The bars come out in the order that a band plays them. Every written bar is played at least once, and
  there are exactly `played_count`.
- A call or a heading's count plays each bar of its section and no other, as many times as it asks. A
  chart that has neither is played by its repeat signs alone.
- Each played bar has the position and the chords of its written bar, and the nearest heading above it.
  A `%` has the chords that were played just before it was first reached. No played bar is blank.
- A chart with no mistake in its typing is refused if it has one of these faults, and accepted if it has
  none:
  - an unmatched repeat
  - an ending that's unreachable, or is on its repeat's first bar
  - a repeat's count that disagrees with its endings
  - a call with no section
  - a call or a heading's count that doesn't fit the repeats
  - too many bars to count
- The fault that's reported is one that the chart has. Unless it's too many bars, it's reported at a
  sign or a heading that has that fault.

**Rewriting.** The rules are in music/rules.stet, chart/similes.stet and rewriting.stet.

- Transposing moves every root and bass note as many semitones as the key moves, and numbering keeps
  every pitch. Neither changes anything else about a chord or a bar, or the order of play.
- After transposing, a note of the new key's scale is spelled as its key signature has it, and after
  numbering it's a bare number. Any other is spelled as NOTES.md says for its kind of chord, with no
  double sharp or flat, however it was typed.
- Similes put a `%` in just the bars that the notation above describes, and change nothing else. The
  chart unfolds to the same chords, sections and positions, and a second rewrite changes nothing.
- Whatever `write` gives, `read` accepts. The text reads back with the same key, fields, comments,
  headings, calls, counts, bars, repeats and endings, and unfolds to the same chords and sections.
- `key_name` gives the key that `write` puts on the `Key:` line. A key is read with the letter and the
  sharps or flats that its name begins with.

**Safety.** No chart makes the library panic, and reading one always ends. Every proof assumes that
memory doesn't run out. The rules above describe the answer of a call that returns, and say nothing of
how long that takes. None of them is left to a check at run time.

## What's only tested

`stet test --scripts` runs the tests.

- **Reading what a typist typed.** The proofs show that the library reads its own writing rightly, but
  not other ways to type a chart or a key, such as `|:C|F:|3x`, `B♭` or `A minor`. Nor do they show that
  a position is the right line and column. Generated charts test those positions, and are played against
  separate models of a band and of a typist who writes each call out in full.
- **What kind of line each is.** Generated lines test which colons make a field or a heading, which
  words are chords, and which fields and headings are reported. They also test that a count is obeyed or
  reported, that a jump is reported, and that swapping a plain space for a Unicode one changes no answer.
- **Which names match.** The proofs use the library's own comparison, which examples test.
- **Mistakes in the typing,** such as a `|:` or `:|` that has no bar of its own. Most are tested by
  examples, and so is noticing that a call stands between a sign and its bar.
- **Which mistake or reason is given.** Examples test which of several mistakes is reported, where too
  many bars are reported, and the reason that a rewrite is refused. When it's refused is proved.
- **Whether a chord is major, minor or diminished.** That decides how a root outside the scale is
  spelled, and examples test it.
- **That a new `%` sounds like the bar just played, on every pass.** Generated charts test it.
- **How the written page looks.** Generated charts test that its bar lines are aligned, and examples
  test that it keeps the typist's rows, double lines and blank lines.
- **The C interface, and very large charts.** test/hosts.sh builds and runs the C programs. It also tests
  that reading and similes don't slow down with the bars that calls and repeats play.
