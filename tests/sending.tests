import bytes
import histogram { Histogram }
import json
import ./samples { Accuracy, Sample, histogram_of, values_of }

test "a histogram reads back from JSON and from bytes" (samples: List<Sample>, accuracy: Accuracy) {
  sent = histogram_of(values_of(samples), accuracy.error())
  expect json.decode<Histogram>(json.encode(sent)) == sent
  expect bytes.try_decode<Histogram>(bytes.encode(sent)) == sent
}

test "the JSON doesn't depend on the order of the samples" {
  expected = `{"relative_error":0.25,"buckets":[[0,1],[3.5,1],[5,2]]}`
  expect json.encode(histogram_of([0.0, 4.0, 4.5, 6.0], 0.25)) == expected
  expect json.encode(histogram_of([6.0, 4.0, 0.0, 4.5], 0.25)) == expected
}

test "JSON that isn't a histogram's is refused" {
  text = each(
    `{"relative_error":2,"buckets":[]}`,
    `{"relative_error":0.3,"buckets":[]}`,
    `{"relative_error":0.25,"buckets":[[4,1]]}`,
    `{"relative_error":0.25,"buckets":[[-5,1]]}`,
    `{"relative_error":0.25,"buckets":[[5,-1]]}`,
    `{"relative_error":0.25,"buckets":[[5,9223372036854775807],[3.5,1]]}`,
  )
  expect json.try_decode<Histogram>(text) is none
}
