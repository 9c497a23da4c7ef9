# Notes

## Open questions
- **Which rank does a percentile mean?** SPEC.md doesn't say. We use the nearest rank: percentile p of n samples is the sample at rank ceil(p × n / 100), counted from 1, and percentile 0 is the smallest. Nothing is interpolated.
- **Does a cumulative count include its limit?** We say yes. It counts the samples that are at most the limit, so a bucket includes its upper edge and not its lower one.
- **Should a histogram that's sent carry a checksum?** SPEC.md doesn't say. It has none, so the transport or the disk has to catch damage: in a small histogram's bytes, about one flipped bit in eight reads as another valid histogram. Adding one would change the format.

## Rules that must always hold
1. A percentile is never further from the true one than the relative error that I chose, however tiny or enormous my samples are.
2. Merging my shards, in any order, gives exactly the histogram of all their samples.
3. Subtracting a shard undoes merging it, and no count is ever negative.
4. A call that's refused changes nothing.
5. Coarsening gives exactly what recording at the lower precision would have.
6. The true cumulative count is always inside the bracket that I'm given, and at a bucket's edge the bracket is a single number.
7. Memory grows with the range and the precision, and not with the number of samples, or with samples that I've subtracted.

## Other rules
- Negative zero is recorded as zero.
- A percent is read as the decimal that it prints as, so percentile 99.9 of 1,000 samples is rank 999, though the float 99.9 is a little more than 99.9.
- A relative error of 1 or more is refused, since it's probably a percentage.
- In JSON a histogram is `{"relative_error":0.25,"buckets":[[midpoint,count],…]}`, lowest bucket first. A reader refuses an error or a midpoint that no histogram would write, and input that's cut short. It takes the buckets in any order, adds up one that's listed twice, and leaves out one whose count is 0.
- The last bucket's upper edge is infinity, unless the error is 0. A cumulative count takes any limit but NaN, and is exactly 0 below zero.
