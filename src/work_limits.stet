// Gives up on work that turns out to be too much, so that its request can reply without it.
import error
import tasks

// Returns none if the work would take more memory or time, or the server is too busy for it.
pub fn within_limits<R: Copy + Owned>(
  memory: Int,
  time: Duration,
  work: concurrent fn() -> R fails error.Error,
) -> R? {
  tasks.limit_waits(time, () => {
    // The rows that it reads are the store's, and don't count, just as in a request.
    tasks.isolated(tasks.Limits { memory }, count_frozen: false, f: work)
  }) catch failure {
    match failure {
      tasks.StopReport(stop) => if stop.reason == :panic { panic("the work panicked") }
      // A read that's past its deadline fails with 503.
      error.Error(refusal) => if refusal.status != 503 { fail refusal }
    }

    return none
  }
}
