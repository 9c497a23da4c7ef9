// Readings of memory and work, for the tests of costs.
import runtime

pub fn memory_left() -> Int {
  runtime.read(:memory_left) else panic("the task has a memory limit")
}

pub fn steps_so_far() -> Int { runtime.read(:test_steps) else panic("this is a test") }
