import bytes { Bytes }
import codec
import histogram { Bracket, Histogram }
import json { Json }
import histogram/rolling { Window }
import ./damage { with_each_byte_damaged, with_each_character_damaged }
import ./windows { filled, window_at }

const merged_json = `{"relative_error":0,"slot_width":10,"slot_count":3,"newest_start":30,"slots":[`
  + `{"start":10,"buckets":[[1,1],[16,1]]},`
  + `{"start":20,"buckets":[[32,1]]},`
  + `{"start":30,"buckets":[[2,1]]}]}`

fn merged() -> Window {
  var window = window_at(35, [(1.0, 10), (2.0, 30)])
  window.merge(window_at(25, [(8.0, 5), (16.0, 15), (32.0, 25)]))
  window
}

fn at_the_limits(width: Int) -> Window {
  largest = Int.max_value()
  var window = filled(Window.new(0.01, width, largest), largest, [(0.0, 1)])
  window.record(F64.max_value(), largest, times: largest - 1)
  window
}

test "a window reads back from JSON and from bytes" {
  sent = each(merged(), window_at(0, []), window_at(95, []), at_the_limits(1), at_the_limits(10))
  expect json.decode<Window>(json.encode(sent)) == sent
  expect bytes.try_decode<Window>(bytes.encode(sent)) == sent
}

test "the JSON lists the slots that have samples, oldest first" {
  expect json.encode(merged()) == merged_json
}

test "a window counts and sends zeros of either sign as one bucket" {
  recorded: List<(F64, Int)> = [(-0.0, 0), (4.5, 9), (0.0, 20), (0.0, 20), (7.0, 29)]
  window = filled(Window.new(0.25, 10, 3), 25, recorded)
  all = window.histogram()
  expect all.total == 5 and all.zero_count() == 3
  expect all.count_at_most(5.0) == Bracket { low: 3, high: 4 }
  expect all.count_at_most(6.0) == Bracket { low: 4, high: 4 }

  text = `{"relative_error":0.25,"slot_width":10,"slot_count":3,"newest_start":20,"slots":[`
    + `{"start":0,"buckets":[[0,1],[5,1]]},{"start":20,"buckets":[[0,2],[7,1]]}]}`
  expect json.encode(window) == text
  expect json.decode<Window>(text) == window
  expect json.try_decode<Window>(text + text) is none
}

test "JSON that no calls could make is refused" {
  (right, wrong) = each(
    (`"start":30`, `"start":40`),
    (`"start":10`, `"start":0`),
    (`"start":10`, `"start":-10`),
    (`"start":10`, `"start":15`),
    (`"start":30,"buckets":[[2,1]]`, `"start":40,"buckets":[]`),
    (`"newest_start":30`, `"newest_start":35`),
    (`"newest_start":30`, `"newest_start":40`),
    (`"slot_count":3`, `"slot_count":2`),
    (`"relative_error":0`, `"relative_error":0.25`),
    (`[2,1]`, `[-2,1]`),
    (`[2,1]`, `[2,-1]`),
    (`[2,1]`, `[2,9223372036854775805]`),
  )
  expect json.try_decode<Window>(merged_json.replace(right, wrong)) is none
}

test "settings that no window has are refused, even with no samples" {
  empty = json.encode(window_at(0, []))
  (right, wrong) = each(
    (`"relative_error":0`, `"relative_error":0.3`),
    (`"relative_error":0`, `"relative_error":1`),
    (`"slot_width":10`, `"slot_width":0`),
    (`"slot_count":3`, `"slot_count":0`),
    (`"newest_start":0`, `"newest_start":-10`),
    (`"newest_start":0`, `"newest_start":5`),
    (`"newest_start":0,`, ""),
    (`,"slots":[]`, ""),
    (`"slots":[]`, `"slots":[{"start":-10,"buckets":[[1,1]]}]`),
  )
  expect json.try_decode<Window>(empty.replace(right, wrong)) is none
}

test "slots may be in any order, one that's listed twice is added up, and an empty one is left out" {
  text = `{"relative_error":0,"slot_width":10,"slot_count":3,"newest_start":30,"slots":[`
    + `{"start":30,"buckets":[[2,1]]},{"start":10,"buckets":[[1,1]]},`
    + `{"start":20,"buckets":[[5,0]]},{"start":30,"buckets":[[2,1]]}]}`
  expect json.decode<Window>(text) == window_at(30, [(1.0, 10), (2.0, 30), (2.0, 30)])
}

test "a window isn't read as a histogram, or a histogram as a window" {
  window = each(merged(), window_at(0, []))
  expect json.try_decode<Histogram>(json.encode(window)) is none
  expect bytes.try_decode<Histogram>(bytes.encode(window)) is none
  expect json.try_decode<Window>(json.encode(window.histogram())) is none
  expect bytes.try_decode<Window>(bytes.encode(window.histogram())) is none
}

test "the bytes are those that the first version wrote" {
  first = "858b1bf241db7e8c81d8f4181e03e200000000000000000aa302c502f461"
    + "6262e2000000000000f03f0162e20000000000003040010a"
    + "6162e200000000000040400114"
    + "6162e2000000000000004001181e"
  expect codec.hex(bytes.encode(merged())) == first
  expect codec.from_hex(first) is some(sent) and bytes.try_decode<Window>(sent) == merged()
}

test "a window's bytes or JSON that are cut short are refused" {
  sent = bytes.encode(merged())
  for size in 0..sent.size { expect bytes.try_decode<Window>(sent[..size]) is none }
  for size in 0..merged_json.size { expect json.try_decode<Window>(merged_json[..size]) is none }
}

// What's written, with none of a window's rules.
data Listing is Json, Bytes {
  relative_error: F64,
  slot_width: Int,
  slot_count: Int,
  newest_start: Int,
  slots: List<ListedSlot>,
}

data ListedSlot { start: Int, buckets: List<(F64, Int)> }

// The window that a user's own calls make of a listing, or none if they can't.
fn meaning_of(found: Listing?) -> Window? {
  listing = try found
  {
    var window = Window.new(listing.relative_error, listing.slot_width, listing.slot_count)
    if window.relative_error() != listing.relative_error { return none }
    if listing.newest_start < 0 or listing.newest_start % listing.slot_width != 0 { return none }

    window.move_to(listing.newest_start)
    for slot in listing.slots {
      if slot.start % listing.slot_width != 0 { return none }
      window.record(0.0, slot.start, times: 0)
      for (midpoint, count) in slot.buckets {
        var alone = Histogram.new(listing.relative_error)
        alone.record(midpoint)
        if count < 0 or alone.value_at_rank(1) != midpoint { return none }
        window.record(midpoint, slot.start, times: count)
      }
    }

    return window
  } catch _ {
    return none
  }
}

test "with any one byte damaged, the bytes are refused unless they spell a window" {
  with_each_byte_damaged(bytes.encode(merged()), damaged => {
    expect bytes.try_decode<Window>(damaged) == meaning_of(bytes.try_decode<Listing>(damaged))
  })
}

test "with any one character damaged, the JSON is refused unless it spells a window" {
  with_each_character_damaged(merged_json, damaged => {
    expect json.try_decode<Window>(damaged) == meaning_of(json.try_decode<Listing>(damaged))
  })
}
