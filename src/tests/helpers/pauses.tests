// Holds a process up just before one of its file operations, and acts meanwhile.
import sim
import server/scenarios { HostProcess, wait }

// One of the next `count` file operations, numbered from 1.
pub data Operation { number: Int, count: Int }

// The test is run once for each of them.
pub fn each_operation(count: Int) -> Operation { Operation { number: each(1..=count), count } }

// Expects something not to have happened before the first operation that's tried, and to have
// happened before the last. If the program comes to need more operations, this says so.
pub fn Operation.expect_to_span(self, has_happened: Bool) {
  if @number == 1 { expect not has_happened }
  if @number == @count { expect has_happened }
}

// Runs `work`, and calls `meanwhile` while the process that reaches this operation is held up. It
// gets that process in the form that `sim.kill` takes. Its result is none if `work` ended sooner.
pub fn hold_up<A, B>(
  operation: Operation,
  work: concurrent fn() -> A,
  meanwhile: concurrent fn(Int) -> B,
) -> (A, B?) {
  sim.pause_at_file_operation(operation.number, 1m, work, meanwhile)
}

// Wakes a stopped process, holds it up again, and returns once `duration` has passed. That ends the
// pause too.
pub fn resume_and_hold_up<B>(
  process: HostProcess,
  operation: Operation,
  duration: Duration,
  meanwhile: concurrent fn(Int) -> B,
) -> B? {
  (_, result) = hold_up(operation, () => {
    process.signal(:cont)
    wait(duration)
  }, meanwhile)

  result
}
