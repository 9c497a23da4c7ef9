# Reviews

## 2027-01-06, of 68d7932
**No bug found.**

### For the owner to decide
NOTES.md or README.md names each of these, so none is counted as a bug. I ran each one.

1. **A round percentile often isn't the roundest number in its bucket, which the ticket asks for.** This is the open question in NOTES.md, and it's more common than its two examples suggest. At 1%, the round median of one sample of 1 is 0.996. Likewise 0.5 gives 0.498, 10 gives 9.94, 30 gives 29.9 and 100 gives 99.5. By the ticket's rule, each would come back as itself. So if every request ends at a timeout of 30 seconds, an alert on "p99 is at least 30" never fires, as it wouldn't on the plain 29.875. Of the whole samples from 1 to 1,000, 406 get another answer than the ticket's. For 214 of them, the ticket's answer could be more than 1% from a sample in the bucket, which SPEC.md rules out. For the other 192, such as 1, 30 and 1000, it's within the 1% that was chosen, and is only outside the 1/128 that the histogram keeps to. Which matters more, the roundness or the error?
2. **Damaged bytes can read as another histogram, with no warning.** Record 2, 3 and 4 at 1%, and write it with `bytes.encode`. Of the 384 ways to flip one bit, 63 read as a different histogram. You've settled on no checksum, so this only matters if what carries or stores the bytes has none either.
3. **A coarsened window can lack a sample that its settings would have taken.** Move a window of width 10 and 6 slots to 5, and record 1 at time 15, which is refused as too new. Coarsened to width 30 and 2 slots, its total is 0. The same calls on a window with those settings give a total of 1. The caller did see the refusal, so the harm is small, but rule 11 in NOTES.md holds only for the samples that were accepted.

### What I tried
I called the package from programs that aren't committed, and compared it with models of my own in exact arithmetic.
- **Round and plain medians** of 83,675 samples, each also sent as JSON and as bytes. They covered every precision, subnormals, the largest float, and the powers of two and ten with their neighbors. All followed README.md's rule.
- **Ranks** for 40,000 pairs of a percent and a total, up to the largest Int, each built so that a rank that's off by one would show. Percents just outside 0 to 100 were refused.
- **Windows,** in 120,000 mixed moves, records, merges, subtractions, spans, coarsenings and sendings, with times, widths and numbers of slots up to the largest Int. Every answer and refusal agreed with the model.
- **Odd input to the readers:** repeated, missing and null fields, counts that are fractions or too large, a window read as a histogram and the reverse, and both inside a caller's own record.
- **Merging and subtracting** a histogram or a window with itself.
- **Large inputs:** three million buckets in patterns that could crowd a hash map, and a million slots filled backwards, sent, coarsened and then dropped one at a time. No step took more than 1.4 s, and the memory came back.
- **README.md's three examples,** which print what it says.

## 2027-01-06, a second review, of 072e032
**No bug found.** I looked where the review above didn't.

### For the owner to decide
I ran each of these. The first three follow README.md's rules, and the last isn't special to this package, so none is counted as a bug. The windows in 1 and 2 have error 0.01, width 10 and 30 slots.

1. **Replacing a report as README.md shows can lose samples, if a machine's clock is a second ahead.** At time 1000, machine A records 20 for 98 requests, B records 20 for 100, and the fleet merges both. A moves to 1010 and records one more, while the fleet is at 1009. `fleet.subtract(last_report)` succeeds, and then `fleet.merge(a)` is refused, so the fleet's total falls from 198 to 100. The refusal says to move first. A caller who moves to 1010 and repeats both lines gets no refusal, but has now subtracted 98 of B's samples, and has a total of 101 in place of 199. Should README.md warn of this, or should one call replace a report?
2. **One wrong move stops a window from recording.** At 1000, record 98 samples, and then move to 1,000,000, as a time in milliseconds would. They're all dropped. Moving to 1001 then changes nothing, and a sample at 1001 is refused as too old, so the caller has to make a new window. "One machine's wrong clock can't wipe out everyone's samples" doesn't hold of the collector's own clock, or of a collector that moves to a report's time, as the refusal in 1 suggests.
3. **A percent that was worked out from a fraction can land one rank too high.** At 1%, record 1 for 55 samples and 1000 for 45. Percentile 55 is about 0.996, but percentile `0.55 * 100.0` is 996, since that float prints as 55.00000000000001. You've settled that a percent is the decimal that it prints as. The fractions 0.9, 0.95, 0.99, 0.999 and 0.9999 multiply out cleanly, but 0.99999 doesn't.
4. **A window that's thinned by subtraction can hold far more memory than an equal one.** Put one sample in each of 86,400 slots, and subtract all but every 1,000th. The 87 that are left count as 850 KB against a task's memory limit, where recording just those takes 18 KB. That's 47 times as much, and tests/window_costs.tests allows 4 times where the slots that are left are together. Plain lists that are thinned in the same way take 650 KB, and the memory comes back when the window is dropped.

### What I tried
I called the package from programs that aren't committed, most of them in a new project that had added it by `stet add`.
- **Histograms,** in 265,000 mixed calls against an exact model of my own, at every precision. They covered cumulative counts at edges and one float to either side, `buckets()`, `value_at_rank`, `==`, merges, subtractions, repeated coarsening, errors next to a power of two, and totals at the largest Int. Every answer agreed, as did which calls were refused.
- **Round percentiles of many samples,** at 63,056 percents on and beside the step from one rank to the next. Each was in the right bucket and within the error, and none fell as the percent rose.
- **A fleet of eight machines** with slow clocks, late samples and restarts, which reported as README.md says. Its histogram was exact after each of 6,634 steps.
- **Other writers.** 2,120 histograms read back the same after Python, Go and jq had each rewritten their JSON. The package at a0dca83 writes the same JSON and bytes for them as it does today.
- **Input that's cut short or doubled.** A histogram and a window, as JSON and as bytes, were refused at every cut, and when written twice over.
- **A JavaScript build** gave the same JSON and round percentiles as the native one, for 5,300 histograms.
- **Sharing.** Fifty tasks that recorded into one window lost nothing, and changing a window's copies left it as it was.
- **Long and dense runs.** A window of 300 slots took 45 KB at first, and 46 KB after 20 million moves. A day of one-second slots with 1,000 samples in each gave its histogram in 0.3 s, and was coarsened in 0.9 s. With 1,100 in each, it read back equal from 1.1 GB of JSON, and from bytes.
