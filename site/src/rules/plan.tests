import ./handbook

test "every job has the times, the branches and the leads that the handbook gives it" {
  (kind, job) = (each(Plan.all), each(Job.all))
  entry = handbook.entry(kind, job)
  expect (kind.start(job), kind.finish(job)) == (-entry.ahead, entry.takes - entry.ahead)
  expect kind.duration(job) == entry.takes
  expect can_wait_for(job).map(awaited => (awaited, kind.lead(awaited, job))) == entry.waits
  expect job.is_arrival == entry.waits.is_empty()
}
