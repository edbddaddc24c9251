Title: Harbour Street Rock
Key: Bb

Intro: N.C. | F7/// ||

[Verse]
|: Bb | Cm7 | Bb/D D7/F# | Gm |
|1. Eb Edim | F7 :|2. Ab Eb | Bb ||

# drum and bass only
[Dub]
|: Bb | % | Cm7 | % :| x4
