#!/bin/sh
# Builds the library and the C programs, and checks what they do. It runs in the package's folder.
set -eu

work=$(mktemp -d)
trap 'rm -rf "$work"' EXIT

stet build --lib c chord_chart.stet -o "$work/lib"
for program in chart library_test; do
  cc -O2 -Wall -Wextra -Werror -iquote "$work/lib" "hosts/c/$program.c" \
    "$work/lib/libchord_chart.a" -pthread -o "$work/$program"
done

# The commands in README.md's console blocks have to print what it shows.
sed -n '/^```console$/,/^```$/p' README.md | grep -v '^```' >"$work/shown"
sed -n 's/^\$ //p' "$work/shown" | while read -r command; do
  echo "\$ $command"
  PATH="$work:$PATH" sh -c "${command#dist/}" 2>&1
done | diff "$work/shown" -

cp samples/harbour-street.txt "$work"
cd "$work"

./library_test

# Runs the caller with the arguments after the first, which is the status that it has to end with.
# What it prints, on both streams, has to match standard input.
check() {
  expected=$1
  shift
  status=0
  timeout 60 ./chart "$@" >printed 2>&1 </dev/null || status=$?
  diff - printed
  [ "$status" = "$expected" ] || { echo "chart $*: status $status, not $expected"; exit 1; }
}

printf '| N.C. |\n[Verse]\n|: Am / G/B | D7 :|\n' >vamp.txt
check 0 bars vamp.txt <<'END'
1		1:3	N.C.
2	Verse	3:4	Am / G/B
3	Verse	3:15	D7
4	Verse	3:4	Am / G/B
5	Verse	3:15	D7
END

printf '| C |\n| F |: G |\n' >unclosed.txt
check 1 bars unclosed.txt <<'END'
unclosed.txt:2:5: this |: has no :| before the next |: or the end of the chart
END

printf 'Title: Caf\351\n| C |\n' >latin1.txt
check 1 bars latin1.txt <<'END'
latin1.txt:1:11: this isn't UTF-8 text
END

printf '|: Am | G |\n[1.] F :|\n[2.] E7 |\n' >ending.txt
check 1 bars ending.txt <<'END'
ending.txt:2:1: an ending is marked at the start of a bar, as 1. or 1,3. or 1-3.
END

printf '| Am | G |\nAm G : | F |\n' >slip.txt
check 1 bars slip.txt <<'END'
slip.txt:2:1: this is a heading, but its name reads as chords; put them in bars, or rename it
END

printf '| Am | G |\n[Key: Bm] | F |\n' >new-key.txt
check 1 bars new-key.txt <<'END'
new-key.txt:2:1: a heading can't be a Key: line; that goes before the first bar, with no brackets
END

: >empty.txt
check 1 bars empty.txt <<'END'
empty.txt:1:1: the chart has no bars
END

printf 'Key: Am\nVerse: | Am | G |\n[verse] x2\n' >call.txt
check 0 bars call.txt <<'END'
1	Verse	2:10	Am
2	Verse	2:15	G
3	Verse	2:10	Am
4	Verse	2:15	G
5	Verse	2:10	Am
6	Verse	2:15	G
END

check 0 key Cm call.txt <<'END'
Key: Cm
[Verse]
| Cm | Bb |
[verse x2]
END

printf '[Verse] | Am | G |\n[Vers]\n' >no-section.txt
check 1 bars no-section.txt <<'END'
no-section.txt:2:1: this heading has no bars, and no section above has its name; correct the name, or write the bars
END

printf '|: C | F :| x4000000000\n' >endless.txt
check 1 bars endless.txt <<'END'
endless.txt: 8000000000 bars are too many to print
END

check 0 key D harbour-street.txt <<'END'
Title: Harbour Street Rock
Key: D

[Intro]
|  N.C.       | A7 / / / ||

[Verse]
|: D          | Em7       | D/F# F#7/A# | Bm  |
|  1. G G#dim | A7       :| 2. C G      | D  ||

# drum and bass only
[Dub]
|: D          | %         | Em7         | %  :| x4
END

check 1 key Dm harbour-street.txt <<'END'
harbour-street.txt: a major chart needs a major key, such as G, and a minor one a minor key, such as Gm
END

check 1 key "$(printf '\377')" harbour-street.txt <<'END'
harbour-street.txt: the new key isn't a major or minor key, such as Bb or F#m
END

check 0 numbers harbour-street.txt <<'END'
Title: Harbour Street Rock
Key: Bb

[Intro]
|  N.C.       | 5^7 / / / ||

[Verse]
|: 1          | 2m7        | 1/3 3^7/#5 | 6m  |
|  1. 4 #4dim | 5^7       :| 2. b7 4    | 1  ||

# drum and bass only
[Dub]
|: 1          | %          | 2m7        | %  :| x4
END

check 1 numbers vamp.txt <<'END'
vamp.txt: the chart has no Key: line
END

printf 'Key: Am\n[Verse]\n| Am7 | Am7 | Am7 | G/B |\n| G/B | Am7 | Dm | Dm ||\n' >steady.txt
check 0 similes steady.txt <<'END'
Key: Am
[Verse]
| Am7 | %   | %  | G/B  |
| %   | Am7 | Dm | %   ||
END

printf '| C | C :|\n' >unopened.txt
check 1 similes unopened.txt <<'END'
unopened.txt:1:9: this :| has no |: to go back to
END

check 2 similes <<'END'
usage: chart bars FILE        print the bars in playing order
       chart key KEY FILE     rewrite the chart in a key such as Bb or F#m
       chart numbers FILE     rewrite the chart in numbers
       chart similes FILE     write % for each bar that's the same as the one before
END

# Large and awkward charts. Work that grew with the square of their size would run out of time.
repeated() { yes "$1" | head -n "$2"; }
{ echo 'Key: Bb'; repeated '|: Bb | Cm7 |1. Eb Edim | F7 :|2. Ab Eb/G | % ||' 30000; } >long.txt
{ echo 'Key: Bb'; repeated '|C' 200000 | tr -d '\n'; } >one-row.txt
{ echo 'Key: Bb'; repeated 'C ' 100000 | tr -d '\n'; echo '|'; repeated '| F |' 99999; } >wide.txt
{ echo 'Key: Bb'; printf '|: C '; seq 99999 | sed 's/.*/|&. D :/' | tr -d '\n'; echo '|100000. E'; } >endings.txt

# Every form of a chart has to unfold to the same number of bars.
check_count() {
  timeout 60 ./chart key F# "$1" >moved.txt
  timeout 60 ./chart numbers "$1" >numbered.txt
  timeout 60 ./chart similes "$1" >similes.txt
  for file in "$1" moved.txt numbered.txt similes.txt; do
    count=$(timeout 60 ./chart bars "$file" | wc -l)
    [ "$count" -eq "$2" ] || { echo "$1, as $file: $count bars, not $2"; exit 1; }
  done
}

check_count long.txt 240000
check_count one-row.txt 200000
check_count wide.txt 100000
check_count endings.txt 200000

sed "s/ /$(printf '\302\240')/g" long.txt >no-break.txt
check_count no-break.txt 240000

{ printf '| '; repeated '1, ' 2000000 | tr -d '\n'; } >commas.txt
check 1 bars commas.txt <<'END'
commas.txt:1:3: this isn't a chord or a sign that a chart can have
END

{ printf 'Intro: '; repeated 'C-7-G//, x 4 ' 300000 | tr -d '\n'; printf '\n| C |\n'; } >intro.txt
check 1 bars intro.txt <<'END'
intro.txt:1:8: this line has no bar lines, and isn't a heading or a # comment
END

{ echo 'Key: C'; printf 'Takes: C-'; repeated '7-' 2000000 | tr -d '\n'; printf '\n| C |\n'; } >takes.txt
check_count takes.txt 1

{ printf 'Key: C\n['; repeated 'Ltd.Co real fine ' 300000 | tr -d '\n'; printf ']\n| C |\n'; } >name.txt
check_count name.txt 1

{ printf '['; repeated 'x  Mix 2, ' 500000 | tr -d '\n'; printf '2 x]\n| C |\n'; } >heading.txt
check 1 bars heading.txt <<'END'
heading.txt:1:1: a heading can have one count, after its name and a space, as in [Chorus x2]
END

{ printf 'Key: C\n['; repeated 'x  Mix 2, ' 500000 | tr -d '\n'; printf 'x 2]\n| C |\n'; } >counted.txt
check_count counted.txt 2

{ printf '['; repeated 'C-7-G//, ' 300000 | tr -d '\n'; printf ']\n| C |\n'; } >chords.txt
check 1 bars chords.txt <<'END'
chords.txt:1:1: this is a heading, but its name reads as chords; put them in bars, or rename it
END

{ echo 'Key: C'; repeated '[1.] | C |' 200000; } >verses.txt
check_count verses.txt 200000

# Calls mustn't each cost as much as their section, or look at every name above them.
{ printf 'Key: C\n[A]\n'; repeated '|: C | F :|' 10000; repeated '[A]' 100000; } >calls.txt
timeout 60 ./chart key F# calls.txt >moved.txt
timeout 60 ./chart similes calls.txt >similes.txt
for file in calls.txt moved.txt similes.txt; do
  echo "$file: 4000040000 bars are too many to print" | check 1 bars "$file"
done

{ echo 'Key: C'; seq 100000 | sed 's/.*/[Part &] | C |/'; seq 100000 | sed 's/.*/[part & x2]/'; } >parts.txt
check_count parts.txt 300000

# With similes, the chart has to have so many % signs.
check_similes() {
  timeout 60 ./chart similes "$1" >similes.txt
  count=$(tr -cd % <similes.txt | wc -c)
  [ "$count" -eq "$2" ] || { echo "$1: $count similes, not $2"; exit 1; }
}

check_similes one-row.txt 199999

# A repeat's body mustn't be gone through for each ending, or a run of % for each bar after it.
{
  echo '|: C |'
  repeated '| % |' 200000
  seq 199999 | sed 's/.*/|&. C :|/'
  echo '|200000. C |'
} >long-body.txt
check_similes long-body.txt 400000
