Title: Slow Train
Key: Am
[Verse]
|: Am | G/B |1. F :|2. Dm E7 ||
[Dub x2]
| Am7 | Am7 |
