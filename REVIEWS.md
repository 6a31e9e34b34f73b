# Reviews

## 2027-01-09, of 7b6770f (after car parks)
**No bug found.**

### What I tried
All of this was from programs that import the package, made with `stet build`.
- About 2,500 random towns against a separate model, comparing every car, count, light, ring and refusal. They had signals, entrances, tows, car parks, wrong arguments, and changes that split, remove and turn the same lanes many times. Some began with no lanes, 46 had 4,090 to 9,000 (6 of those on one core), and 60 ran past ticks 65,535 and 131,070. None differed.
- The largest town allowed, with a lane of 4,294,967,037 cells. A car parked from it, one more cell or a split was refused, and one change swapped it for another lane, in 24 s.
- A million rings of one lane, one ring of a million lanes, and long full lanes, with car parks opened and closed on them.
- A change applied twice, and changes that were started before another was applied.
- README.md's example through slow/importer.sh, the demo, and the benchmarks for car parks and road works.

I didn't try a processor without AVX-512.

### For the owner to decide
README.md names each of these gaps, and they look deliberate.
1. **Should a small share survive frequent changes of shares?** Give a lane an entrance at 1 in 3, an exit, and a side street with share 10. Every 10 ticks, switch the exit's share between 90 and 91. In 6,000 steps 1,999 cars cross, and the side street gets none, where its share is about 200. README.md warns of this, but NOTES.md's rule 6 promises the caller's shares with no exception. A game that adjusts its shares to congestion would meet it.
2. **Is rule 7's 16 ms for a change meant for any town of a million cars, or just the benchmark city?** There a change takes about 2 ms. With a million lanes of 10 cells and a car in each, one split took 14 to 32 ms, with a median of 17. So such a town drops a frame when the player builds.
3. **Does it matter that many lanes feeding one very long lane can be slow?** Take 1,000 full lanes of one cell that all turn into a lane of a million cells, which is at a red light and has only its last cell free. With a car park on each, the first three steps took 31 ms each, as README.md warns. With no car parks the first step also took 31 ms, which it doesn't mention, and the next two under 0.1 ms. Few real towns look like this.
