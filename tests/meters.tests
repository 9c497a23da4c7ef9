// Readings of memory and work, for the tests of costs.
import runtime
import tasks

// The bytes that a value really takes, with its spare room.
pub fn allocated_for<T: Owned + Copy, E: Copy>(make: concurrent fn() -> T fails E) -> Int {
  (used, _) = tasks.isolated(limits: tasks.Limits { memory: 1 << 30 }, () => {
    before = memory_left()
    made = make()
    (before - memory_left(), made)  // Returning it keeps it until it has been measured.
  })

  used
}

fn memory_left() -> Int {
  runtime.read(:memory_left) else panic("the task has a memory limit")
}

pub fn steps_so_far() -> Int { runtime.read(:test_steps) else panic("this is a test") }
