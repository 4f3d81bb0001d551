// Where the questioning has got to, and the names that the proofs use for groups of stages.
import ./days { Reading }
import ./plan { Job }

pub type Stage =
  | departure
  | waiting(job: Job)
  | finish(job: Job, waiter: Job)
  // The waiter could have started at `ready`, and didn't.
  | handover(job: Job, waiter: Job, ready: Int)
  | start(job: Job)
  | overrun(job: Job, start: Reading)
  // These five take the place of `overrun`, if the form is told of a stop.
  | stop(job: Job, start: Reading)
  | stopping(job: Job, start: Reading, awaited: Job)
  | resuming(job: Job, start: Reading, awaited: Job, stopped: Reading)
  // By now the overrun is in the ledger, and lacks only its causes.
  | kept_waiting(job: Job, awaited: Job)
  | own_overrun(job: Job)
  // The job was late with nothing to wait for, so the chain begins with it.
  | origin(job: Job)
  | done

// The job that the form has gone back to.
pub spec fn Stage.job(self) -> Job? {
  match self {
    :departure | :done => none
    :waiting(job) | :finish(job, _) | :handover(job, _, _) | :start(job) | :origin(job) => job
    else => @unsettled_job() else @divided_job()
  }
}

// A job is unsettled from when its start is known until its overrun is in the ledger. That takes
// either the overrun's cause, or the answers about a stop.
pub spec fn Stage.unsettled(self) -> (Job, Reading)? {
  match self {
    :overrun(job, start) | :stop(job, start) => (job, start)
    :stopping(job, start, _) | :resuming(job, start, _, _) => (job, start)
    else => none
  }
}

pub spec fn Stage.unsettled_job(self) -> Job? { @unsettled()?.0 }

// The form is asking how this job ran. It has the finish, and the ledger still stands there.
pub spec fn Stage.running_job(self) -> Job? {
  if self is :start(job) { job } else { @unsettled_job() }
}

// This job's overrun has been divided with its stop, and the form is asking for their causes.
pub spec fn Stage.divided_job(self) -> Job? {
  if self is :kept_waiting(job, _) | :own_overrun(job) { job } else { none }
}

// The next answer divides this job's overrun with its stop, or gives one of the parts its cause.
pub spec fn Stage.sharing_job(self) -> Job? {
  if self is :resuming(job, _, _, _) { job } else { @divided_job() }
}

// A job can take the form through this many stages, from `finish` to `waiting`.
const stages_per_job = 10

// Counts down with each answer, which is why the questions come to an end.
pub spec fn remaining(stage: Stage) -> Int {
  claim result >= 0

  match stage {
    :departure => last_count(:pushback) + stages_per_job
    :finish(job, _) => last_count(job) + 9
    :handover(job, _, _) => last_count(job) + 8
    :start(job) => last_count(job) + 7
    :overrun(job, _) => last_count(job) + 6
    :stop(job, _) => last_count(job) + 5
    :stopping(job, _, _) => last_count(job) + 4
    :resuming(job, _, _, _) => last_count(job) + 3
    :kept_waiting(job, _) => last_count(job) + 2
    :own_overrun(job) => last_count(job) + 1
    :waiting(job) => last_count(job)
    :origin(_) => 1
    :done => 0
  }
}

// Each job has its own run of counts, above those of every job that it can wait for.
spec fn last_count(job: Job) -> Int { stages_per_job * (Job.all.size - Int(job)) }
