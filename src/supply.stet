// How long the water will last if the street sends no more.
import ./ledger { Uptime }
import ./site { Flow, Litres }

pub type Draw = Flow where it >= 1

// One tower's tank, and how fast the tower is emptying it.
pub data Tower { litres: Litres, full: Litres, draw: Draw, can_be_filled: Bool }

// A tower is taken to draw at least what it usually does. Otherwise a quiet night, or a tank that
// has run dry, would promise water for ever.
pub fn expected_draw(usual: Draw, drift: Flow?) -> Draw {
  if drift is some(rate) { max(usual, -rate) } else { usual }
}

fn time_to_use(litres: Int, draw: Draw) -> Duration { Duration.from_seconds(litres * 3600 / draw) }

// How long the tank lasts by itself.
pub fn Tower.time_left(self) -> Duration {
  // It's the exact time, rounded down to a second.
  claim result.seconds() * @draw <= @litres * 3600 < (result.seconds() + 1) * @draw

  time_to_use(@litres, @draw)
}

// How long until the first tower goes dry. That depends on which tanks get the cistern's last
// water.
pub data Forecast { worst: Duration, best: Duration }

// At worst, the cistern's spare water runs out with every other tank full.
pub fn worst_time(towers: [Tower], spare: Litres) -> Duration {
  fillable = towers.filter(tower => tower.can_be_filled)
  room = fillable.sum(tower => tower.room())
  draw = fillable.sum(tower => Int(tower.draw))

  var shortest = forever
  for tower in towers {
    var lasts = tower.time_left()
    if tower.can_be_filled {
      lasts = max(lasts, time_to_use(spare + tower.litres - (room - tower.room()), draw))
    }

    shortest = min(shortest, lasts)
  }

  shortest
}

fn Tower.room(self) -> Int { max(@full - @litres, 0) }

// At best, the cistern's spare water goes where it's needed.
// Adding up all the water would promise too much, since one roof can't give any to another.
pub fn best_time(towers: [Tower], spare: Litres) -> Duration {
  var shortest = forever, litres: Int = spare, draw = 0

  // The spare water is shared by the towers that run out first, however many those turn out to be.
  for tower in towers.sorted_by(tower => F64(tower.litres) / F64(tower.draw)) {
    if tower.can_be_filled {
      litres += tower.litres
      draw += tower.draw
      shortest = min(shortest, time_to_use(litres, draw))
    } else {
      shortest = min(shortest, tower.time_left())
    }
  }

  shortest
}

// A tank that needs water, how long it lasts, and when it was last filled.
pub data Waiting { tank: Size, lasts: Duration, filled: Uptime? }

// Of two that are both dry, the one that has waited longer goes first, so neither is starved.
pub fn most_urgent(waiting: [Waiting]) -> Waiting? {
  claim (result is none) == waiting.is_empty()
  claim if result is some(chosen) {
    waiting.has(chosen) and every other in waiting { chosen.lasts <= other.lasts }
  }

  claim if result is some(chosen) {
    every other in waiting {
      if chosen.lasts == other.lasts {
        (chosen.filled else -forever) <= (other.filled else -forever)
      }
    }
  }

  waiting.min_by(tank => (tank.lasts, tank.filled else -forever))
}
