// The plan written out a second time, by hand, for the tests to go by. It mustn't read plan.stet's
// numbers or branches, or a slip there would move the tests with it.
import ./plan { Job, Plan }

// A job starts `ahead` minutes before the departure. Each wait comes with the minutes that have to
// pass after it.
pub data Entry { ahead: Int, takes: Int, waits: List<(Job, Int)> }

pub fn entry(kind: Plan, job: Job) -> Entry {
  (ahead, takes, waits) = match kind {
    :short_haul => short_haul(job)
    :long_haul => long_haul(job)
  }

  Entry { ahead, takes, waits }
}

const before_doors_close: List<(Job, Int)> = [
  (:boarding, 5), (:bags, 5), (:fueling, 5), (:catering, 5), (:inspection, 5), (:loadsheet, 5),
]

fn short_haul(job: Job) -> (Int, Int, List<(Job, Int)>) {
  match job {
    :pushback => (0, 0, before_doors_close)
    :loadsheet => (10, 5, [(:bags, 0), (:fueling, 0)])
    :boarding => (
      25,
      20,
      [(:cleaning, 0), (:fueling, 0), (:catering, 0), (:inspection, 0), (:crew, 0), (:inbound, 25)],
    )
    :bags => (30, 20, [(:loaders, 0), (:connecting_luggage, 0), (:unloading, 0), (:inbound, 20)])
    :inspection => (45, 20, [(:inbound, 5)])
    :cleaning => (38, 13, [(:deboarding, 0), (:inbound, 12)])
    :catering => (38, 11, [(:deboarding, 0), (:inbound, 12)])
    :fueling => (38, 12, [(:deboarding, 0), (:inbound, 12)])
    :unloading => (47, 15, [(:inbound, 3)])
    :deboarding => (48, 10, [(:inbound, 2)])
    :loaders => (30, 0, [])
    :connecting_luggage => (30, 0, [])
    :crew => (30, 0, [])
    :inbound => (50, 0, [])
  }
}

fn long_haul(job: Job) -> (Int, Int, List<(Job, Int)>) {
  match job {
    :pushback => (0, 0, before_doors_close)
    :loadsheet => (12, 7, [(:bags, 0), (:fueling, 0)])
    :boarding => (
      40,
      35,
      [(:cleaning, 0), (:fueling, 0), (:catering, 0), (:inspection, 0), (:crew, 0), (:inbound, 50)],
    )
    :bags => (52, 40, [(:loaders, 0), (:connecting_luggage, 0), (:unloading, 0), (:inbound, 38)])
    :inspection => (85, 40, [(:inbound, 5)])
    :cleaning => (70, 30, [(:deboarding, 0), (:inbound, 20)])
    :catering => (70, 28, [(:deboarding, 0), (:inbound, 20)])
    :fueling => (70, 30, [(:deboarding, 0), (:inbound, 20)])
    :unloading => (86, 30, [(:inbound, 4)])
    :deboarding => (87, 17, [(:inbound, 3)])
    :loaders => (52, 0, [])
    :connecting_luggage => (52, 0, [])
    :crew => (50, 0, [])
    :inbound => (90, 0, [])
  }
}
