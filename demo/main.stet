// Imports 3,000 lines into a pretend service, and prints each batch. The service takes 20ms, and
// 5ms for each 1,000 bytes. It refuses more than 12,000 bytes at once, and any line without a
// comma.

import batchtuner { Options, Outcome, Tuner }
import tasks

// Stands for your own request. Returns an HTTP status.
fn post(lines: [Text]) -> Int {
  bytes = lines.sum(line => line.size + 1)
  if bytes > 12_000 { return 413 }
  if lines.any(line => not line.has(',')) { return 400 }
  _ = tasks.sleep(20ms + bytes * 5us)
  200
}

fn send(lines: [Text]) -> Outcome {
  started = Clock.monotonic()
  match post(lines) {
    200 => :accepted(Clock.monotonic() - started)
    400 => :bad_content
    413 => :too_large
    else => :try_again  // A real importer would pause here, and give up after some tries.
  }
}

fn main() {
  var tuner = Tuner<Text>.new(Options { target: 100ms, first_weight: 500 })
  for number in 1..=3000 {
    line = if number == 2900 { "garbled" } else { "{number},customer{number}@example.com" }
    tuner.add(line, weight: line.size + 1)
  }

  var accepted_count = 0
  while tuner.next_batch() is some(batch) {
    label = "{batch.items.size} lines, {batch.weight} bytes:".pad_start(24)
    outcome = send(batch.items)
    Console.print("{label} {outcome}")
    match tuner.report(batch, outcome) {
      :accepted(lines) => accepted_count += lines.size
      :rejected(line, reason) => Console.print("Rejected \"{line}\": {reason}")
      :requeued => {}
    }
  }

  Console.print("Accepted {accepted_count} lines.")
  if tuner.cost() is some(cost) {
    overhead_ms = (cost.overhead_seconds * 1000.0).to_fixed(0)
    byte_us = (cost.seconds_per_unit * 1_000_000.0).to_fixed(1)
    Console.print("A batch takes {overhead_ms}ms, and {byte_us}us for each byte.")
  }

  for line in tuner.into_waiting() { Console.print("Never sent \"{line}\".") }
}
