// Facts about sums of buckets.

part of histogram

proof fn sums_around(entries: [MapEntry<Bits, Count>], at: Int) {
  require 0 <= at < entries.size
  require every j in 0..entries.size {
    every i in 0..j { entries[i].key < entries[j].key }
  }

  claim sum_through(entries, entries[at].key - 1) == entries[..at].sum(entry => entry.value)
  claim sum_through(entries, entries[at].key) == entries[..at + 1].sum(entry => entry.value)
}
