// Invented flights to try the form on. Each has a log from which its questions can be answered.
import ./rules/clock
import ./rules/flight { Flight }

// A line of the log is a time and what was noted then.
pub data Sample { flight: Flight, rumor: Text, log: List<(Text, Text)> }

pub const all: List<Sample> = [lisbon, montreal, oslo, naples, dublin]

pub fn find(id: Int) -> Sample? { all.first_where(sample => sample.flight.id == id) }

const lisbon = Sample {
  flight: Flight {
    id: 1,
    number: "TN 412",
    destination: "Lisbon",
    scheduled: clock.at("23:45"),
    plan: :short_haul,
  },
  rumor: "It left after midnight, and everyone is blaming the gate.",
  log: [
    ("23:14", "Aircraft arrives. It flew around storms."),
    ("23:16", "Deboarding starts."),
    ("23:26", "Deboarding done. Cleaning and fueling start."),
    ("23:38", "Fueling done."),
    ("23:50", "Cleaning done. Three rows needed a deep clean. Boarding starts."),
    ("23:55", "Bag loading done."),
    ("00:13", "Boarding done. The overhead bins were overflowing."),
    ("00:22", "Pushback, once a tug was found."),
  ],
}

const montreal = Sample {
  flight: Flight {
    id: 2,
    number: "TN 87",
    destination: "Montreal",
    scheduled: clock.at("13:10"),
    plan: :long_haul,
  },
  rumor: "The passengers sat and watched the bags go in.",
  log: [
    ("11:40", "Aircraft arrives."),
    ("12:14", "Unloading done."),
    ("12:20", "Loaders arrive, with nothing to load yet."),
    ("12:41", "Connecting luggage arrives. The sorter had jammed."),
    ("12:44", "Bag loading starts, with the loaders called back from another flight."),
    ("13:04", "Boarding done."),
    ("13:33", "Bag loading done. The belt loader stalled twice."),
    ("13:38", "Pushback."),
  ],
}

const oslo = Sample {
  flight: Flight {
    id: 3,
    number: "TN 230",
    destination: "Oslo",
    scheduled: clock.at("00:20"),
    plan: :short_haul,
  },
  rumor: "Cleaning, fueling and boarding all ran late, on top of each other.",
  log: [
    ("23:30", "Aircraft arrives."),
    ("23:42", "Deboarding done. Cleaning starts, two people short."),
    ("23:58", "Fuel truck turns up at last. Fueling starts."),
    ("00:04", "Cleaning done."),
    ("00:13", "Boarding starts. The captain won't wait any longer for fueling."),
    ("00:16", "Fueling done, with 800 kg extra that the captain asked for."),
    ("00:33", "Boarding done."),
    ("00:38", "Pushback."),
  ],
}

const naples = Sample {
  flight: Flight {
    id: 4,
    number: "TN 655",
    destination: "Naples",
    scheduled: clock.at("07:30"),
    plan: :short_haul,
  },
  rumor: "The loaders vanished, and the log has a hole in it.",
  log: [
    ("06:40", "Aircraft arrives."),
    ("06:55", "Connecting luggage arrives."),
    ("06:58", "Unloading done. The loaders are sent to another flight."),
    ("07:17", "Loaders arrive. Bag loading starts."),
    ("07:24", "Boarding done."),
    ("07:37", "Bag loading done."),
    ("07:49", "Pushback. Nobody noted what the wait was for."),
  ],
}

const dublin = Sample {
  flight: Flight {
    id: 5,
    number: "TN 518",
    destination: "Dublin",
    scheduled: clock.at("18:15"),
    plan: :short_haul,
  },
  rumor: "Bag loading began on time, and still took nearly an hour.",
  log: [
    ("17:25", "Aircraft arrives."),
    ("17:43", "Unloading done."),
    ("17:45", "Bag loading starts."),
    ("18:01", "Bag loading stops to wait for connecting luggage. Its flight is late."),
    ("18:10", "Boarding done."),
    ("18:31", "Connecting luggage arrives. Bag loading goes on, one loader short."),
    ("18:38", "Bag loading done."),
    ("18:43", "Pushback."),
  ],
}
