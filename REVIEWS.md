# Reviews

## 2027-01-06, of 68d7932
**No bug found.**

### For the owner to decide
NOTES.md or README.md names each of these, so none is counted as a bug. I ran each one.

1. **A round percentile often isn't the roundest number in its bucket, which the ticket asks for.** This is the open question in NOTES.md, and it's more common than its two examples suggest. At 1%, the round median of one sample of 1 is 0.996. Likewise 0.5 gives 0.498, 10 gives 9.94, 30 gives 29.9 and 100 gives 99.5. By the ticket's rule, each would come back as itself. So if every request ends at a timeout of 30 seconds, an alert on "p99 is at least 30" never fires, as it wouldn't on the plain 29.875. Of the whole samples from 1 to 1,000, 406 get another answer than the ticket's. For 214 of them, the ticket's answer could be more than 1% from a sample in the bucket, which SPEC.md rules out. For the other 192, such as 1, 30 and 1000, it's within the 1% that was chosen, and is only outside the 1/128 that the histogram keeps to. Which matters more, the roundness or the error?
2. **Damaged bytes can read as another histogram, with no warning.** Record 2, 3 and 4 at 1%, and write it with `bytes.encode`. Of the 384 ways to flip one bit, 63 read as a different histogram. You've settled on no checksum, so this only matters if what carries or stores the bytes has none either.
3. **A coarsened window can lack a sample that its settings would have taken.** Move a window of width 10 and 6 slots to 5, and record 1 at time 15, which is refused as too new. Coarsened to width 30 and 2 slots, its total is 0. The same calls on a window with those settings give a total of 1. The caller did see the refusal, so the harm is small, but rule 11 in NOTES.md holds only for the samples that were accepted.

### What I tried
I called the package from programs that aren't committed, and compared it with models of my own in exact arithmetic.
- **Round and plain medians** of 83,675 samples, each also sent as JSON and as bytes. They covered every precision, subnormals, the largest float, and the powers of two and ten with their neighbors. All followed README.md's rule.
- **Ranks** for 40,000 pairs of a percent and a total, up to the largest Int, each built so that a rank that's off by one would show. Percents just outside 0 to 100 were refused.
- **Windows,** in 120,000 mixed moves, records, merges, subtractions, spans, coarsenings and sendings, with times, widths and numbers of slots up to the largest Int. Every answer and refusal agreed with the model.
- **Odd input to the readers:** repeated, missing and null fields, counts that are fractions or too large, a window read as a histogram and the reverse, and both inside a caller's own record.
- **Merging and subtracting** a histogram or a window with itself.
- **Large inputs:** three million buckets in patterns that could crowd a hash map, and a million slots filled backwards, sent, coarsened and then dropped one at a time. No step took more than 1.4 s, and the memory came back.
- **README.md's three examples,** which print what it says.
