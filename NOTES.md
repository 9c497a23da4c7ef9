# Notes

## Open questions
None.

## Rules that must always hold
1. A percentile, plain or round, is never further from the true one than the relative error that I chose, however tiny or enormous my samples are.
2. A higher percent never gives a lower round percentile.
3. Equal histograms give the same round percentile.
4. The true cumulative count is always inside the bracket that I'm given, and at a bucket's edge the bracket is a single number.
5. Merging my shards, in any order, gives exactly the histogram of all their samples.
6. Subtracting a shard or a window undoes merging it, even if my window moved on in between, and no count is ever negative.
7. Coarsening gives exactly what the new settings would have given: the histogram of the same samples, or the window of the same moves and the samples that it accepted. A sample that was refused as too new stays out, though the copy's newest slot may cover its time.
8. A window, or a span of it, gives exactly the histogram of the samples whose times are in it, in whatever order they were recorded or merged.
9. Only my own move moves a window, so one machine's wrong clock can't wipe out everyone's samples.
10. Replacing a report gives exactly what subtracting the last and merging the new would, or it's refused.
11. Replacing a report that I merged never takes away another machine's samples, however often it was refused first.
12. A call that's refused changes nothing, in a histogram or in any slot of a window.
13. Memory grows with the range and the precision, and not with the number of samples, or with samples that I've subtracted. A window's empty and dropped slots take none, though what they held may come back only in part if the slots that are left are scattered.

## Other rules
- Negative zero is recorded as zero.
- To choose among equally round numbers, the midpoint counts as its exact value, and not as the decimal that it prints as.
- The last bucket's upper edge is infinity, unless the error is 0.
- A cumulative count takes any limit but NaN.
- No slot starts before time 0, so a young window keeps fewer slots than its number, and a negative time is always too old.
- A window checks a sample's time before its value, and checks both even if it's recorded 0 times.
- No refusal tells me to move, since a window can't tell whose clock is wrong.
- In JSON a histogram is `{"relative_error":0.25,"buckets":[[midpoint,count],…]}`, lowest bucket first. A reader leaves out a bucket whose count is 0.
- In JSON a window is `{"relative_error":0.25,"slot_width":10,"slot_count":3,"newest_start":30,"slots":[{"start":10,"buckets":[[midpoint,count],…]},…]}`, oldest slot first, without the empty ones. A reader takes the slots in any order, and adds up one that's listed twice. It leaves out a slot that has no samples, but refuses even that if the window doesn't keep it.
