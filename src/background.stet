// Does work that can take seconds on another thread, so that other callers are served meanwhile.
import cores
import tasks

pub data Canceled {}

Canceled is Shown {
  fn text(self) -> Text { "the run was canceled" }
}

// The work is done on a copy, so the value only changes if all of it is done.
pub fn change<T: Copy + Owned, R: Copy + Owned, E: Copy>(
  edit value: T,
  work: pure fn(edit T) -> R fails E allowing tasks.Pauses,
) -> R {
  finished = cores.compute(() => {
    var next = copy value
    outcome = work(edit next)
    (next, outcome)
  })

  (next, outcome) = finished else fail Canceled {}
  value = next
  outcome
}
