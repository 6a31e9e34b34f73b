# Reviews

## 2027-01-09, of 7b6770f (after car parks)
**No bug found.**

### What I tried
All of this was from programs that import the package, made with `stet build`.
- About 2,500 random towns against a separate model, comparing every car, count, light, ring and refusal. They had signals, entrances, tows, car parks, wrong arguments, and changes that split, remove and turn the same lanes many times. Some began with no lanes, 46 had 4,090 to 9,000 (6 of those on one core), and 60 ran past ticks 65,535 and 131,070. None differed.
- The largest town allowed, with a lane of 4,294,967,037 cells. A car parked from it, one more cell or a split was refused, and one change swapped it for another lane, in 24 s.
- A million rings of one lane, one ring of a million lanes, and long full lanes, with car parks opened and closed on them.
- A change applied twice, and changes that were started before another was applied.
- README.md's example through slow/importer.sh, the demo, and the benchmarks for car parks and road works.

I didn't try a processor without AVX-512.

### For the owner to decide
README.md names each of these gaps, and they look deliberate.
1. **Should a small share survive frequent changes of shares?** Give a lane an entrance at 1 in 3, an exit, and a side street with share 10. Every 10 ticks, switch the exit's share between 90 and 91. In 6,000 steps 1,999 cars cross, and the side street gets none, where its share is about 200. README.md warns of this, but NOTES.md's rule 6 promises the caller's shares with no exception. A game that adjusts its shares to congestion would meet it.
2. **Is rule 7's 16 ms for a change meant for any town of a million cars, or just the benchmark city?** There a change takes about 2 ms. With a million lanes of 10 cells and a car in each, one split took 14 to 32 ms, with a median of 17. So such a town drops a frame when the player builds.
3. **Does it matter that many lanes feeding one very long lane can be slow?** Take 1,000 full lanes of one cell that all turn into a lane of a million cells, which is at a red light and has only its last cell free. With a car park on each, the first three steps took 31 ms each, as README.md warns. With no car parks the first step also took 31 ms, which it doesn't mention, and the next two under 0.1 ms. Few real towns look like this.

## 2027-01-09, of 2ad0ee4 (a second look, where the first didn't)
**No bug found.** The three questions above are still open, and there's a fourth below.

### What I tried
- **Other builds.** 3,000 random towns, with signals, entrances, tows, car parks and changes, gave the same cars, counts and rings at every tick with AVX-512 and with `--no-avx512`. So did the first 1,000 as Wasm, 300 with `--min`, 200 in a development build and 100 as JavaScript. All four benchmarks pass with `--no-avx512`.
- **Copies and threads.** Each of those towns was copied as it ran, and the copy replayed the same traffic. Running several towns at once, on four cores, changed no answer. At every tick the lights matched the phases, and `each_car` matched `each_car_in`, `cars_in` and `queue`.
- **Known answers.** A loop of 300 cells carries exactly min(3 × cars, 300 − cars) cars in 300 ticks, for every number of cars. Splitting 1,000 running loops again and again, into parts of 3 cells or more, moved no car differently. From 2 to 20,000 tied rivals shared one lane to within a car, over 200,000 ticks.
- **Visitors.** One that reads the town as it goes, and fails at each of 7,392 cars in turn, always stopped there.
- **Heavy use.** The benchmark city after 20,000 ticks, with every cell full, and with a tow from each ring in every frame. Splitting all of its lanes in one change took 0.6 s, and so did removing them all. I also cut one gridlocked road into 100,000 lanes, and ran a junction at which 2,000 lanes all turn into one another.

I didn't try ARM, or a processor without AVX2. Node 22's own `node:wasi` crashed on the long Wasm run, which passed once plain JavaScript stood in for it.

### For the owner to decide
4. **Does rule 7 cover a growing jam in a town of very short lanes?** Steps are slow while a queue through very many full lanes is growing, and README.md's list of slower paths doesn't mention it. I don't count it as a bug, since it takes hundreds of thousands of lanes of a few cells. A game that makes each tile a lane could meet it.
   - Join 1,001,000 lanes of one cell end to end, with an exit at a light that's always red. Fill the last million, and give the first an entrance at 1 in 1. Once its cars reach the queue, a step takes 18 ms, or 330 ms if the lanes are numbered at random. With no entrance it takes 1.3 ms, or 2 ms.
   - Take a grid of 720 by 720 junctions, with lanes of one cell going east and south. Fill 80% of them, give 5% an entrance at 1 in 20, and turn the exits at the edges red after 10 ticks. Of 3,000 steps, 32 took over 16 ms, and the slowest 58 ms. Numbered at random, 47 did, and the slowest took 254 ms.
   - With about as many cars in lanes of 20 cells, no step of either town took 4 ms.
