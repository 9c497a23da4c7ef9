import bytes { Bytes }
import codec
import histogram { Histogram }
import json { Json }
import random
import ./damage { with_each_byte_damaged, with_each_character_damaged }
import ./samples { Accuracy, Sample, histogram_of, values_of }

test "a histogram reads back from JSON and from bytes" (samples: List<Sample>, accuracy: Accuracy) {
  sent = histogram_of(values_of(samples), accuracy.error())
  expect json.decode<Histogram>(json.encode(sent)) == sent
  expect bytes.try_decode<Histogram>(bytes.encode(sent)) == sent
}

test "the JSON doesn't depend on the order of the samples" {
  expected = `{"relative_error":0.25,"buckets":[[0,1],[3.5,1],[5,2]]}`
  expect json.encode(histogram_of([0.0, 4.0, 4.5, 6.0], 0.25)) == expected
  expect json.encode(histogram_of([6.0, 4.0, 0.0, 4.5], 0.25)) == expected
}

test "JSON that isn't a histogram's is refused" {
  text = each(
    `{"relative_error":2,"buckets":[]}`,
    `{"relative_error":0.3,"buckets":[]}`,
    `{"relative_error":"NaN","buckets":[]}`,
    `{"relative_error":1.1102230246251565e-16,"buckets":[]}`,
    `{"relative_error":0.25}`,
    `{"buckets":[]}`,
    `{"relative_error":0.25,"buckets":[[4,1]]}`,
    `{"relative_error":0.25,"buckets":[[4,0]]}`,
    `{"relative_error":0.25,"buckets":[["NaN",1]]}`,
    `{"relative_error":0,"buckets":[["Infinity",1]]}`,
    `{"relative_error":0.25,"buckets":[[5,1.5]]}`,
    `{"relative_error":0.25,"buckets":[[5,2],[5,-1]]}`,
    `{"relative_error":0.25,"buckets":[[5,9223372036854775807],[5,1]]}`,
    `{"relative_error":0.25,"buckets":[[-5,1]]}`,
    `{"relative_error":0.25,"buckets":[[5,-1]]}`,
    `{"relative_error":0.25,"buckets":[[5,9223372036854775807],[3.5,1]]}`,
  )
  expect json.try_decode<Histogram>(text) is none
}

test "a bucket that's listed twice is added up, and one with a count of 0 is left out" {
  text = `{"relative_error":0.25,"buckets":[[5,2],[0,1],[3.5,0],[5,1],[-0,1]]}`
  expect json.decode<Histogram>(text) == histogram_of([0.0, 0.0, 5.0, 5.0, 5.0], 0.25)
}

// What's written, with none of a histogram's rules.
data Listing is Json, Bytes { relative_error: F64, buckets: List<(F64, Int)> }

test "two histograms' buckets, listed together in any order, read as their merge" (
  one: List<Sample>,
  other: List<Sample>,
  accuracy: Accuracy,
  seed: u32,
) {
  whole = histogram_of(values_of(one + other), accuracy.error())
  var listing = Listing { relative_error: whole.relative_error(), buckets: [] }
  for samples in [one, other] {
    text = json.encode(histogram_of(values_of(samples), accuracy.error()))
    listing.buckets.extend(json.decode<Listing>(text).buckets)
  }

  var rng = random.new(seed)
  rng.shuffle(edit listing.buckets)
  expect json.decode<Histogram>(json.encode(listing)) == whole
  expect bytes.try_decode<Histogram>(bytes.encode(listing)) == whole
}

// This has every kind of bucket, and a count that takes more than one byte.
fn specimen() -> Histogram {
  histogram_of([0.0, 5e-324, F64.max_value()] + List.filled(300, 4.5), 0.25)
}

test "the bytes are those that the first version wrote" {
  first = "82c502db7e64"
    + "62e2000000000000000001"
    + "62e2010000000000000001"
    + "62e20000000000001440192c01"
    + "62e2000000000000ec7f01"
    + "e2000000000000d03f"
  expect codec.hex(bytes.encode(specimen())) == first
  expect codec.from_hex(first) is some(sent) and bytes.try_decode<Histogram>(sent) == specimen()
}

test "bytes or JSON that are cut short, or have more after them, are refused" (
  samples: List<Sample>,
  accuracy: Accuracy,
  extra: u8,
) {
  for recorded in [specimen(), histogram_of(values_of(samples), accuracy.error())] {
    sent = bytes.encode(recorded)
    for size in 0..sent.size { expect bytes.try_decode<Histogram>(sent[..size]) is none }
    expect bytes.try_decode<Histogram>(sent + [extra]) is none

    text = json.encode(recorded)
    for size in 0..text.size { expect json.try_decode<Histogram>(text[..size]) is none }
    expect json.try_decode<Histogram>(text + text) is none
  }
}

// The histogram that a user's own calls make of a listing, or none if they can't.
fn meaning_of(found: Listing?) -> Histogram? {
  listing = try found
  error = listing.relative_error
  if error != 0.0 and every halvings in 1..=52 { error != F64(1).ldexp(-halvings) } { return none }

  var recorded = Histogram.new(error) catch _ { return none }
  for (midpoint, count) in listing.buckets {
    alone = histogram_of([midpoint], error) catch _ { return none }
    if count < 0 or alone.value_at_rank(1) != midpoint { return none }
    recorded.record(midpoint, times: count) catch _ { return none }
  }

  recorded
}

// There's no checksum, so some damage leaves another histogram, which can't be told from a real
// one.
test "with any one byte damaged, the bytes are refused unless they spell a histogram" {
  with_each_byte_damaged(bytes.encode(specimen()), damaged => {
    expect bytes.try_decode<Histogram>(damaged) == meaning_of(bytes.try_decode<Listing>(damaged))
  })
}

test "with any one character damaged, the JSON is refused unless it spells a histogram" {
  with_each_character_damaged(json.encode(specimen()), damaged => {
    expect json.try_decode<Histogram>(damaged) == meaning_of(json.try_decode<Listing>(damaged))
  })
}
