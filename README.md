# chord_chart

A library for C programs. It reads a typed chord chart, unfolds its repeats and endings into played
bars, and rewrites it in another key or as numbers.
