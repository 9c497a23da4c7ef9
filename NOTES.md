# Notes

## Open questions
None.

## Rules that must always hold
1. A percentile, plain or round, is never further from the true one than the relative error that I chose, however tiny or enormous my samples are.
2. Merging my shards, in any order, gives exactly the histogram of all their samples.
3. Subtracting a shard undoes merging it, and no count is ever negative.
4. A call that's refused changes nothing, in a histogram or in any slot of a window.
5. Coarsening gives exactly what recording at the lower precision would have.
6. The true cumulative count is always inside the bracket that I'm given, and at a bucket's edge the bracket is a single number.
7. Memory grows with the range and the precision, and not with the number of samples, or with samples that I've subtracted.
8. A window, or a span of it, gives exactly the histogram of the samples whose times are in it, in whatever order they were recorded or merged.
9. Subtracting a window undoes merging it, even if I moved on in between.
10. Only my own move moves a window, so one machine's wrong clock can't wipe out everyone's samples.
11. Coarsening a window gives exactly the window that those settings would have given for the same moves and samples.
12. A window's empty and dropped slots take no memory, though what they held may come back only in part if the slots that are left are scattered.
13. A higher percent never gives a lower round percentile.
14. Equal histograms give the same round percentile.
15. Replacing a report gives exactly what subtracting the last and merging the new would, or it's refused and changes nothing in any slot.
16. Replacing a report that I merged never takes away another machine's samples, however often it was refused first.

## Other rules
- A percentile is by nearest rank, and nothing is interpolated. A cumulative count includes its limit. Nothing that's sent has a checksum. A negative repeat count is the caller's mistake, and not a refusal.
- Negative zero is recorded as zero.
- A round percentile keeps to `relative_error()`, which is 1/128 if I chose 0.01. Histograms that were made with those two errors are equal, so they have to give the same answer.
- To choose among equally round numbers, the midpoint counts as its exact value, and not as the decimal that it prints as.
- A relative error of 1 or more is refused, since it's probably a percentage.
- In JSON a histogram is `{"relative_error":0.25,"buckets":[[midpoint,count],…]}`, lowest bucket first. A reader refuses an error or a midpoint that no histogram would write, and input that's cut short. It takes the buckets in any order, adds up one that's listed twice, and leaves out one whose count is 0.
- The last bucket's upper edge is infinity, unless the error is 0. A cumulative count takes any limit but NaN, and is exactly 0 below zero.
- No slot starts before time 0, so a young window keeps fewer slots than its number, and a negative time is always too old.
- No refusal tells me to move, since a window can't tell whose clock is wrong.
- A window checks a sample's time before its value, and checks both even if it's recorded 0 times.
- A sample that a window refused as too new isn't in a coarsened copy either, though the copy's newest slot may cover its time.
- In JSON a window is `{"relative_error":0.25,"slot_width":10,"slot_count":3,"newest_start":30,"slots":[{"start":10,"buckets":[[midpoint,count],…]},…]}`, oldest slot first, without the empty ones. A reader refuses a slot that the window doesn't keep, even an empty one. As with buckets, it takes the slots in any order, adds up one that's listed twice, and leaves out one that has no samples.
