// The made-up turnaround plan: which jobs there are, when each is due, and what can hold it up.

// A job can only wait for one that's further down this table, so tracing backward always ends.
// An arrival happens at one moment, where the other jobs start and then finish.
pub table Job        | title: Str           | noun: Str                | is_arrival: Bool {
  pushback           | "Pushback"           | "pushback"               | false
  loadsheet          | "Loadsheet"          | "the loadsheet"          | false
  boarding           | "Boarding"           | "boarding"               | false
  bags               | "Bag loading"        | "bag loading"            | false
  inspection         | "Technical check"    | "the technical check"    | false
  cleaning           | "Cleaning"           | "cleaning"               | false
  catering           | "Catering"           | "catering"               | false
  fueling            | "Fueling"            | "fueling"                | false
  unloading          | "Unloading"          | "unloading"              | false
  deboarding         | "Deboarding"         | "deboarding"             | false
  loaders            | "Loaders"            | "the loaders"            | true
  connecting_luggage | "Connecting luggage" | "the connecting luggage" | true
  crew               | "Crew"               | "the crew"               | true
  inbound            | "Inbound aircraft"   | "the inbound aircraft"   | true
}

// Pushback waits for whatever finished last.
pub fn can_wait_for(job: Job) -> List<Job> {
  claim every earlier in result { Int(earlier) > Int(job) }

  match job {
    :pushback => [:boarding, :bags, :fueling, :catering, :inspection, :loadsheet]
    :loadsheet => [:bags, :fueling]
    :boarding => [:cleaning, :fueling, :catering, :inspection, :crew, :inbound]
    :bags => [:loaders, :connecting_luggage, :unloading, :inbound]
    :cleaning | :catering | :fueling => [:deboarding, :inbound]
    :inspection | :unloading | :deboarding => [:inbound]
    :loaders | :connecting_luggage | :crew | :inbound => []
  }
}

// The branches that the brief names.
claim every job in [Job.bags, :boarding] { can_wait_for(:pushback).has(job) }
claim every job in [Job.loaders, :connecting_luggage] { can_wait_for(:bags).has(job) }
claim every job in [Job.cleaning, :fueling, :inbound] { can_wait_for(:boarding).has(job) }

// What a job can stop partway to wait for.
pub fn can_stop_for(job: Job) -> List<Job> {
  match job {
    :boarding => [:cleaning, :fueling, :catering, :inspection, :crew]
    :bags => [:loaders, :connecting_luggage]
    else => []
  }
}

pub table Plan | title: Str {
  short_haul   | "Short haul"
  long_haul    | "Long haul"
}

// When a job starts and finishes, in minutes from the scheduled departure.
table timetable(plan: Plan, job: Job) -> (Int, Int) {
  _           | :pushback           => (0, 0)
  :short_haul | :loadsheet          => (-10, -5)
  :short_haul | :boarding           => (-25, -5)
  :short_haul | :bags               => (-30, -10)
  :short_haul | :inspection         => (-45, -25)
  :short_haul | :cleaning           => (-38, -25)
  :short_haul | :catering           => (-38, -27)
  :short_haul | :fueling            => (-38, -26)
  :short_haul | :unloading          => (-47, -32)
  :short_haul | :deboarding         => (-48, -38)
  :short_haul | :loaders            => (-30, -30)
  :short_haul | :connecting_luggage => (-30, -30)
  :short_haul | :crew               => (-30, -30)
  :short_haul | :inbound            => (-50, -50)
  :long_haul  | :loadsheet          => (-12, -5)
  :long_haul  | :boarding           => (-40, -5)
  :long_haul  | :bags               => (-52, -12)
  :long_haul  | :inspection         => (-85, -45)
  :long_haul  | :cleaning           => (-70, -40)
  :long_haul  | :catering           => (-70, -42)
  :long_haul  | :fueling            => (-70, -40)
  :long_haul  | :unloading          => (-86, -56)
  :long_haul  | :deboarding         => (-87, -70)
  :long_haul  | :loaders            => (-52, -52)
  :long_haul  | :connecting_luggage => (-52, -52)
  :long_haul  | :crew               => (-50, -50)
  :long_haul  | :inbound            => (-90, -90)
}

pub fn Plan.start(self, job: Job) -> Int { timetable(self, job).0 }

pub fn Plan.finish(self, job: Job) -> Int { timetable(self, job).1 }

pub fn Plan.duration(self, job: Job) -> Int {
  claim result >= 0

  @finish(job) - @start(job)
}

pub fn Plan.turnaround(self) -> Int { -@finish(:inbound) }

const minutes_to_close_doors = 5

// The minutes that have to pass between the end of one job and the start of one that waits for it.
// Boarding can't begin the moment that the aircraft arrives, since it has to be emptied and
// cleaned.
pub fn Plan.lead(self, awaited: Job, waiter: Job) -> Int {
  claim result >= 0

  if waiter == :pushback { return minutes_to_close_doors }
  if awaited == :inbound { @start(waiter) - @finish(:inbound) } else { 0 }
}

// The plan can be kept: a job that finishes on time holds nothing up.
claim every plan: Plan {
  every waiter: Job {
    every awaited in can_wait_for(waiter) {
      plan.finish(awaited) + plan.lead(awaited, waiter) <= plan.start(waiter)
    }
  }
}

// A job that names the aircraft as what it waited for isn't charged for the jobs in between, as bag
// loading would be for unloading.
claim every plan: Plan {
  every waiter: Job {
    every between in can_wait_for(waiter) {
      if can_wait_for(waiter).has(:inbound) and not between.is_arrival {
        plan.lead(:inbound, waiter) >= plan.lead(:inbound, between) + plan.duration(between)
      }
    }
  }
}

expect Plan.short_haul.lead(:inbound, :boarding) == 25
expect Plan.short_haul.lead(:cleaning, :boarding) == 0
expect Plan.long_haul.turnaround() == 90
