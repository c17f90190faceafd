// The condominium's plumbing, as its JSON file describes it.
import json { Json }
import system { Setting }
import time
import ./works { Target }

// These ranges are far beyond any building. They're here to keep the arithmetic from overflowing.
pub type Litres = Int where 0 <= it <= 100_000_000
pub type Rate = Int where 1 <= it <= 100_000_000

// Litres per hour. For a level, it's positive when the level rises.
pub type Flow = Int

// What a flow moves in this time, in whole litres.
pub fn litres_rounded_up(flow: Flow, ran: Duration) -> Int {
  (flow * ran.micros()).ceil_div(1h.micros())
}

// This leaves out any part of a millisecond too.
pub fn litres_rounded_down(flow: Flow, ran: Duration) -> Int { flow * ran.ms() / 1h.ms() }

expect litres_rounded_down(12_000, 1s) == 3 and litres_rounded_up(12_000, 1s) == 4
expect litres_rounded_down(12_000, 3s) == 10 and litres_rounded_up(12_000, 3s) == 10

pub type Name = Text where not it.is_blank(), "can't be blank"

pub data Cistern { sensor: Setting, reserve_litres: Litres }

pub data Tank {
  name: Name,
  sensor: Setting,
  low_litres: Litres,
  full_litres: Litres,
  usual_litres_per_hour: Rate,
} where low_litres < full_litres, "low_litres has to be less than full_litres"

pub data Pump { name: Name, litres_per_hour: Rate, starts_per_hour: Rate }

type PollInterval = time.Seconds where it >= 100ms, "has to be at least 0.1"

// `ledger.start_window` relies on this limit.
type StaleAge = time.Seconds where it <= 60s, "can't be over 60"

// A longer check wouldn't fit in a tank's turn.
type CheckLength = time.Seconds where it <= 10m, "can't be over 600"

pub data Timing {
  poll: PollInterval = 5s,
  stale: StaleAge = 30s,    // A reading this old is stale.
  check: CheckLength = 3m,  // Flows are measured over this long.
}
  where poll * 3 <= stale, "stale_seconds has to be at least 3 times poll_seconds",
    stale * 4 <= check, "check_seconds has to be at least 4 times stale_seconds"

Timing is Json {
  poll as "poll_seconds"
  stale as "stale_seconds"
  check as "check_seconds"
}

// How long the panel lets a pump run after the keeper last told it to.
pub fn Timing.lease(self) -> Duration { @stale }

// How long the water takes to settle after a pump starts or stops.
pub fn Timing.settle(self) -> Duration { @stale }

// A check has to be long enough for a pump to move this many of any sensor's steps.
const steps_per_check = 30

// In litres.
pub fn Timing.coarsest_step(self, pump: Pump) -> Int {
  litres_rounded_down(pump.litres_per_hour, @check) / steps_per_check
}

// How long a pump may take to move one of a sensor's steps.
pub fn Timing.step_time(self) -> Duration { @check / steps_per_check }

// The limit for a call to a device, which leaves time to try again before a reading is stale or a
// lease ends.
pub fn Timing.timeout(self) -> Duration { @stale / 3 }

pub data Site is Json {
  panel: Setting,
  cistern: Cistern,
  tanks: List<Tank>,
  pumps: List<Pump>,
  timing: Timing = Timing {},
}
  where not tanks.is_empty() and not pumps.is_empty(), "there has to be a tank and a pump",
    are_distinct(tanks.map(tank => tank.name)), "two tanks have the same name",
    are_distinct(pumps.map(pump => pump.name)), "two pumps have the same name"

pub fn Site.smallest_flow(self) -> Rate {
  @pumps.map(pump => pump.litres_per_hour).min() else panic("a site has a pump")
}

pub fn Site.has(self, target: Target) -> Bool {
  match target {
    :cistern => true
    :tank(name) => @tanks.any(tank => tank.name == name)
    :pump(name) => @pumps.any(pump => pump.name == name)
  }
}

fn are_distinct(names: [Name]) -> Bool { Set.of(names).size == names.size }
