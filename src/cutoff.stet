// Cuts off the requests of a replay that's deleted. Its room goes to others at once, so they can't
// be left to finish.
import tasks
import server/jobs
import ./check_queue { Check }
import ./checking { Checked, check_exchange }
import ./state { database }

// A watch on the store for each check would slow every save.
const deleted = tasks.Notify.new()

fn is_deleted(id: Str) -> Bool { not database.state().replays.has(id) }

// Call this once a replay's removal has been saved. The requests that it has under way may
// still reach the upstream.
pub fn stop_deleted_replays() { deleted.wake_all() }

pub fn check_until_deleted(job: jobs.Job<Check>) -> Checked? {
  // Its answer is that of one check of this job. It has none only if the replay has been deleted.
  claim if succeeds and result is none { check_exchange returned none or is_deleted returned true }
  claim check_exchange.calls.size <= 1
  claim before check_exchange(checked) { checked.value == job.value }
  claim if succeeds and result is not none {
    any check_exchange(_) returned answer { identical(result, answer) }
  }

  id = job.value.replay
  tasks.cancel_when(
    () => check_exchange(job),
    () => _ = deleted.wait_until(forever, () => is_deleted(id)),
  ) catch e {
    if not is_deleted(id) { fail e }
    none
  }
}
