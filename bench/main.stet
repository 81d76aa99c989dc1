// Times an auditor's batch, verified 100 times over, and then some tiny batches. The outcomes go to
// standard output and the times to standard error, so that two builds can be compared.

import codec
import inclusion { Outcome, verify_batch }
import ./batches { Batch, log_size }
import ./logs { Tree }

// Verifies the batch's first `size` proofs again and again, and prints the last round's failures.
fn time(batch: Batch, size: Size, rounds: Int) {
  var outcomes = List<Outcome>()
  times = List.filled_by(rounds, _ => {
    start = Clock.monotonic()
    outcomes = verify_batch(batch.proofs[..size], tree_size => batch.heads.get(tree_size))
    Clock.monotonic() - start
  })

  Log.line("a batch of {size}: {times.sum() / rounds}, and {times.min() else 0s} at best")
  for at, outcome in outcomes {
    if outcome.verdict != :included { Console.print("proof {at}: {outcome}{evidence(outcome)}") }
  }
}

fn evidence(outcome: Outcome) -> Text {
  :root_mismatch(reached) = outcome.verdict else return ""
  wrong = outcome.wrong_sibling else return ", reached {codec.hex(reached)}"
  ", reached {codec.hex(reached)}, expected {codec.hex(wrong.expected)} at level {wrong.level}"
}

fn main() {
  batch = Batch.new(Tree.new(log_size))
  time(batch, batch.proofs.size, rounds: 100)
  for size in [1, 10, 100, 1000] { time(batch, size, rounds: 10_000 / size) }
}
