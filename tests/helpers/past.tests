// What an import may have been through before its receiver settles down.

import ./mix { Mix }
import ./ranges { ItemMs, OverheadMs, Stretch }
import ./receiver { Receiver }
import ./simulator { Import }

pub type Episode =
  | one_answer(u16)  // It takes this many milliseconds, whatever the batch.
  | other_receiver(OverheadMs, ItemMs, Stretch)
  | outage(Stretch)
  | bad_content(Stretch)
  | too_large(Stretch)  // The caller then forgets the ceiling.

pub type Past = List<Episode> where it.size <= 6

pub fn go_through(edit run: Import, past: Past, mix: Mix, limit: Size = Size.largest()) {
  for episode in past {
    match episode {
      :one_answer(ms) => run.send(1, (_, _) => :accepted(Int(ms) * 1ms))
      :other_receiver(a, b, batches) => {
        run.send_steadily(batches, Receiver { ..mix.receiver(a, b), limit })
      }
      :outage(batches) => run.send(batches, (_, _) => :try_again)
      :bad_content(batches) => run.send(batches, (_, _) => :bad_content)
      :too_large(batches) => {
        run.send(batches, (_, _) => :too_large)
        run.tuner.forget_size_ceiling()
      }
    }
  }
}
