// The saved queue of checks. Each exchange that's due has one job here, unless its replay is
// waiting for room.
import json { Json }
import system
import tasks
import server/jobs
import server/saved_state { Tx }
import ./progress { Progress, max_open }

pub data Check { replay: Text, index: Size }
Check is Json { is_saved = true }

pub data Checks {}

Checks is jobs.Queue {
  name = "checks"
  Value = Check
}

pub fn options() -> jobs.Options {
  jobs.Options {
    waits: jobs.doubling(1s, 1m),
    give_up: :not_ever,
    max_concurrent: system.no_limit,  // It would split up a replay's requests. See room.stet.
    max_concurrent_per_owner: max_open,
    try_timeout: forever,  // Each request has a limit of its own.
    limits: tasks.Limits { cpu: :total(60s) },
  }
}

pub spec fn is_job_added(id: Str, index: Size) -> Bool { add_job(_, id, index) returned _ }

pub fn add_newly_due_jobs(edit tx: Tx, id: Str, progress: Progress, were_due: [Size]) {
  claim every index: Size {
    is_job_added(id, index) == (progress.due_turn(index) is not none and not were_due.has(index))
  }

  due = progress.due_indexes()
  for done, index in due {
    invariant every other: Size {
      is_job_added(id, other) == (due[..done].has(other) and not were_due.has(other))
    }

    if not were_due.has(index) { add_job(edit tx, id, index) }
  }
}

fn add_job(edit tx: Tx, id: Str, index: Size) {
  Checks {}.add(edit tx, id, Check { replay: id, index })
}

pub fn remove_jobs(edit tx: Tx, id: Str) { Checks {}.remove_for(edit tx, id) }

pub fn job_count(tx: Tx, id: Str) -> Int { Checks {}.count_for(tx, id) }

// Says why one of the replay's exchanges is waiting to be tried again, if one is.
pub fn last_failure(queues: jobs.Snapshot, id: Str) -> Text? {
  queues.stuck(Checks {}, most: system.no_limit)
    .first_where(job => job.value.replay == id)?.last_error
}
