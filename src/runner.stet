// Runs the keeper. Each sensor is polled by a task of its own, so a dead one delays nothing else.
// One more task owns the keeper's state, and gives the panel an order in each round.
import error
import system { Setting }
import tasks
import ./devices { Panel, Sensor }
import ./folder { Folder }
import ./gauge { Reading }
import ./keeper { Job, Keeper, Order, Vessel }
import ./ledger { Fault, Ledger, SoundFill, Uptime }
import ./report
import ./site { Site }
import ./tally
import ./works { Progress, Works }

// Starts, stops, faults, sound fills and progress with the works are saved at once, and so is
// what's pumped while the cistern's reading stands still. Wear and the clock can wait this long, to
// spare the disk.
const save_interval = 1m

// Time for the last stop and the last save, after a signal.
pub const grace = 30s

// Carries the ledger's clock on from where the last keeper left it.
data Stopwatch { began: MonotonicTime, base: Uptime }

fn Stopwatch.now(self) -> Uptime {
  claim never uses Clock.now

  @base + (Clock.monotonic() - @began)
}

fn log(line: Str) {
  Log.line("{system.unquoted_line(report.date(Clock.now()))} {system.unquoted_line(line)}")
}

// ## Polling

// Has the latest reading of each vessel that the keeper hasn't taken yet.
type Readings { latest: Map<Vessel, Reading> = Map() }

shared port Inbox = Readings { post, take_all }

fn Readings.post(edit self, vessel: Vessel, reading: Reading) { @latest[vessel] = reading }
fn Readings.take_all(edit self) -> Map<Vessel, Reading> { replace(edit @latest, Map()) }

data Source { vessel: Vessel, name: Text, sensor: Sensor }

pub type Equipment { panel: Panel, sources: List<Source> }

// Fails if one of the site's addresses isn't valid, or two sensors have the same one.
pub fn Equipment.new(plan: Site) -> Equipment {
  var vessels: List<(Vessel, Text, Setting)> = [(:cistern, "the cistern", plan.cistern.sensor)]
  for at, tank in plan.tanks { vessels.push((:tank(at), tank.name, tank.sensor)) }

  var sources = List<Source>(), owners = Map<Text, Text>()
  for (vessel, name, address) in vessels {
    sources.push(Source { vessel, name, sensor: Sensor.new(vessel, name, address, plan.timing) })
    if owners.get(address) is some(other) {
      fail error.other(system.unquoted_line("{other} and {name} have the same sensor"))
    }

    owners[address] = name
  }

  Equipment { panel: Panel.new(plan), sources }
}

fn Source.poll(self, interval: Duration, clock: Stopwatch) {
  // A reading is what the sensor said, and is dated from before it was asked.
  claim before Inbox.post(vessel, reading) {
    vessel == @vessel
      and last Stopwatch.now returned asked
      and last Sensor.read returned level
      and reading == Reading { litres: level.litres, taken: asked - level.age }
      and after Stopwatch.now(_) returned _ { Sensor.read returned _ }
  }

  var is_failing = false
  loop {
    // A slow reply is taken to be as old as the question.
    asked = clock.now()
    {
      level = @sensor.read()
      Inbox.post(@vessel, Reading { litres: level.litres, taken: asked - level.age })
      if replace(edit is_failing, false) { log("The sensor of {@name} is answering again.") }
    } catch e {
      if tasks.is_canceled() { return }
      if not replace(edit is_failing, true) {
        log("Can't read the sensor of {@name}: {e.operator_message()}")
      }
    }

    if tasks.sleep(interval) is not :woke { return }
  }
}

// ## Giving orders

// What the latest save held.
data Saved {
  faults: List<Fault>,
  sound_fills: List<SoundFill>,
  run: tally.Run?,
  progress: Progress,
  at: Uptime,
}

fn Saved.of(book: Ledger) -> Saved {
  Saved {
    faults: book.faults,
    sound_fills: book.sound_fills,
    run: book.tally.run,
    progress: book.progress,
    at: book.clock,
  }
}

type Runner {
  keeper: Keeper,
  panel: Panel,
  state: Folder,
  clock: Stopwatch,
  saved: Saved?,                  // None while saves are failing.
  is_out_of_touch: Bool = false,  // The manager's files couldn't be used in the latest round.
}
  claim every method { ledger.remembers_starts(old @keeper.ledger, @keeper.ledger) }

  // A fault only leaves the list if a request to clear its number was found.
  claim every method {
    every fault in old @keeper.ledger.faults {
      @keeper.ledger.faults.has(fault)
        or any Folder.clear_requests(_) returned numbers { numbers.has(fault.number) }
    }
  }

  // `saved` only changes to what a save really held.
  claim every method {
    if @saved is some(saved) and @saved != old @saved {
      any Folder.save_ledger(_, book) returned _ { book.faults == saved.faults }
    }
  }

// The folder's ledger has been read, and if there was one, this is it.
spec fn carries_on(book: Ledger) -> Bool {
  any Folder.load_ledger(_) returned loaded { loaded is none or identical(loaded, book) }
}

// Keeps the tanks filled until the task is canceled, and then stops the pump.
pub fn run(plan: Site, take equipment: Equipment, state: Folder) {
  // It carries on from the ledger that it read, once it had the folder to itself.
  claim before Folder.load_ledger(from) {
    identical(from, state) and Folder.claim_for_keeper returned _
  }

  claim before Keeper.new(_, book) { carries_on(book) }
  claim before Folder.save_ledger(_, book) { Keeper.new returned _ or carries_on(book) }

  // Its clock carries on from that ledger's too, so a restart makes no start look older.
  claim before Runner.round(runner) {
    any Keeper.new(_, book) returned _ { runner.clock.base == book.clock }
  }

  // Once it has given an order, it doesn't return without shutting down.
  claim after Runner.round(_) returned _ { Runner.shut_down called }

  Equipment { panel, sources } = take equipment
  _lock = state.claim_for_keeper()
  book = state.load_ledger() else Ledger.new()
  state.save_ledger(book)

  clock = Stopwatch { began: Clock.monotonic(), base: book.clock }
  saved = Saved.of(book)
  var runner = Runner { keeper: Keeper.new(plan, book), panel, state, clock, saved }
  log("The keeper has started.")

  with Inbox = Readings {} {
    _ = tasks.all(
      () => while tasks.sleep(plan.timing.poll) is :woke { runner.round() },
      () => tasks.each_index(sources.size, at => sources[at].poll(plan.timing.poll, clock)),
    )
  }

  tasks.uncanceled(grace, () => runner.shut_down())
}

fn Runner.round(edit self) {
  // Each round gives the panel one order. It's the one that was decided on, except that a start
  // becomes a stop if it wasn't saved, may have been held since, or is no longer safe.
  claim Keeper.decide.calls.size == 1 and Panel.send.calls.size == 1
  claim before Keeper.decide(_, _, _, can_save) { can_save == (old @saved is not none) }
  claim before Panel.send(_, _, order) {
    is_called_off = Folder.save_ledger failed _
      or Runner.late_hold returned some(_)
      or Keeper.is_still_safe returned false
    last Keeper.decide returned decided
      and if is_called_off { order is :stop } else { order == decided }
  }

  // A stop that was decided on doesn't wait for a save.
  claim before Folder.save_ledger(_, _) {
    Panel.send returned _ or Keeper.decide returned :start(_)
  }

  // Nor does it wait for the requests or the overview, though each round sees to those.
  claim Folder.clear_requests called and Folder.save_overview called
  claim before Folder.save_overview(_, _) { Panel.send returned _ }
  claim before Folder.clear_requests(_) { Panel.send returned _ }

  // An order to run goes by the time that was read last, after any save.
  claim before Runner.send(runner, order) {
    if order is not :stop {
      last Stopwatch.now returned now
        and runner.keeper.ledger.clock >= now
        and after Folder.save_ledger(_, _) returned _ { Stopwatch.now called }
    }
  }

  // An order to run involves nothing that's held, by works that were read in this round, after any
  // save.
  claim before Panel.send(_, plan, order) {
    if order is :start(job) | :keep(job) {
      last Runner.read_works returned planned
        and keeper.is_unheld(plan, job, planned)
        and after Folder.save_ledger(_, _) returned _ { Runner.read_works called }
    }
  }

  // No start is sent until a ledger has been saved that counts it, within the pump's allowance.
  claim before Panel.send(_, plan, order) {
    if order is :start(job) {
      job.pump < plan.pumps.size
        and any Folder.save_ledger(_, book) returned _ {
          keeper.has_counted(book, plan.pumps[job.pump])
        }
    }
  }

  // That ledger has every fault that has been judged, and was made under a minute ago.
  claim before Runner.send(runner, order) {
    if order is :start(_) {
      last Folder.save_ledger(_, book) returned _
        and book.faults == runner.keeper.ledger.faults
        and runner.keeper.ledger.clock - book.clock < 1m
    }
  }

  // With or without a start, the round ends with its faults saved, unless saves are failing.
  claim if @saved is some(saved) { saved.faults == @keeper.ledger.faults }
  claim if @saved is none { Folder.save_ledger failed _ }

  // In this order, no reading that was taken during a hold can reach the keeper before the hold.
  readings = Inbox.take_all()
  @heed_works()
  for vessel, reading in readings { @keeper.observe(vessel, reading) }
  match @keeper.decide(@clock.now(), Clock.now(), @saved is not none) {
    :start(job) => {
      // The start is saved first, so that no crash can leave it uncounted. A slow save may have let
      // the readings go stale, or a hold come in.
      is_saved = @save()
      if is_saved and @late_hold(job) is some(reason) {
        @keeper.end_fill(reason)
        @send(:stop)
      } else if is_saved and @keeper.is_still_safe(job, @clock.now()) {
        @send(:start(job))
      } else {
        @keeper.end_fill("its start couldn't be saved in time")
        @send(:stop)
      }
    }
    :keep(job) => @send(:keep(job))
    :stop => @send(:stop)
  }

  if @needs_save() { _ = @save() }
  @serve_manager()
  for line in @keeper.take_news() { log(line) }
}

// What a slow read returns may be out of date. After a prompt one, an order is sent or given up
// within `stale_seconds` of any hold that it missed.
fn Runner.read_works(self) -> Works {
  claim if succeeds { last Folder.load_works returned loaded and result == loaded }

  asked = @clock.now()
  planned = @state.load_works()
  took = @clock.now() - asked
  if took > @keeper.site.timing.timeout() { fail error.other("reading them took {took}") }
  planned
}

fn Runner.heed_works(edit self) {
  planned = @read_works() catch e {
    if @keeper.can_read_holds and not tasks.is_canceled() {
      log("Can't read the holds, so nothing will be pumped: {e}")
    }

    @keeper.lose_holds(@clock.now())
    return
  }

  if not @keeper.can_read_holds { log("The holds can be read again.") }
  @keeper.heed(planned, @clock.now())
}

// Returns a reason not to start the job, if it may have been held since it was decided on.
fn Runner.late_hold(self, job: Job) -> Text? {
  claim if result is none {
    last Runner.read_works returned latest and keeper.is_unheld(@keeper.site, job, latest)
  } else {
    Runner.read_works failed _
      or any Runner.read_works(_) returned latest {
        keeper.was_interrupted(@keeper.site, job, latest, @keeper.ledger.progress.heeded)
      }
  }

  planned = @read_works() catch e { return "the holds can't be read: {e}" }
  "{(try @keeper.interruption(job, planned)).describe()} was held"
}

// Neither job's failure holds up the other.
fn Runner.serve_manager(edit self) {
  var trouble: Text? = none
  @clear_faults() catch e { trouble = "Can't read or remove the manager's requests: {e}" }
  overview = report.overview(@keeper, can_save: @saved is not none)
  @state.save_overview(overview) catch e { trouble = "Can't report to the manager: {e}" }
  if trouble is some(line) and not @is_out_of_touch and not tasks.is_canceled() { log(line) }
  @is_out_of_touch = trouble is not none
}

fn Runner.clear_faults(edit self) {
  claim before Keeper.clear(_, number) {
    any Folder.clear_requests(_) returned numbers { numbers.has(number) }
  }

  // Every request that's found is carried out, whatever else fails.
  claim every Folder.clear_requests(_) returned numbers {
    every fault in @keeper.ledger.faults { not numbers.has(fault.number) }
  }

  // A request is only removed once a ledger has been saved without its fault.
  claim before Folder.remove_clear_request(_, number) {
    last Folder.save_ledger(_, book) returned _
      and every fault in book.faults { fault.number != number }
  }

  spec was_saved = old @saved?.faults == old @keeper.ledger.faults or old @saved is none
  claim if was_saved and @saved is some(saved) { saved.faults == @keeper.ledger.faults }
  claim if @saved is none { old @saved is none or Folder.save_ledger failed _ }

  numbers = @state.clear_requests()
  for at, number in numbers {
    invariant every fault in @keeper.ledger.faults { not numbers[..at].has(fault.number) }

    @keeper.clear(number)
  }

  if numbers.is_empty() or not @save() { return }
  for number in numbers { @state.remove_clear_request(number) }
}

// Every order goes through here.
fn Runner.send(edit self, order: Order) {
  proved require if order is :start(job) | :keep(job) { @keeper.is_safe(job) }

  claim before Panel.send(_, plan, sent) { sent == order and identical(plan, old @keeper.site) }
  claim last Panel.send returned answer and @keeper.last_answer == answer
  claim before Keeper.hear(_, answered, _, _) { answered == order }

  answer = @panel.send(@keeper.site, order)
  @keeper.hear(order, answer, @clock.now())
}

fn Runner.needs_save(self) -> Bool {
  saved = @saved else return true
  count = @keeper.ledger.tally
  saved.faults != @keeper.ledger.faults
    or saved.sound_fills != @keeper.ledger.sound_fills
    or saved.progress != @keeper.ledger.progress
    or saved.run?.is_open != count.run?.is_open
    or (saved.run != count.run and count.needs_saving(@keeper.now(), @keeper.site.timing))
    or @keeper.now() - saved.at >= save_interval
}

// A failure doesn't end the keeper, which would forget any fault that it couldn't save.
fn Runner.save(edit self) -> Bool {
  claim before Folder.save_ledger(_, book) { identical(book, old @keeper.ledger) }

  @state.save_ledger(@keeper.ledger) catch e {
    if @saved.take() is not none and not tasks.is_canceled() {
      log("No pump will start until the ledger can be saved: {e}")
    }

    return false
  }

  if @saved is none and not tasks.is_canceled() { log("The ledger has been saved.") }
  @saved = Saved.of(@keeper.ledger)
  true
}

fn Runner.shut_down(edit self) {
  // It orders a stop and nothing else, and doesn't wait for a save first.
  claim Panel.send.calls.size == 1
  claim before Panel.send(_, _, order) { order is :stop and not Folder.save_ledger called }

  @keeper.end_fill("the keeper is shutting down")
  @send(:stop)
  _ = @save()
  for line in @keeper.take_news() { log(line) }
  if @keeper.last_answer is not :done {
    log("The panel didn't confirm the stop. A pump may run until its lease ends.")
  }

  @state.remove_overview() catch e { log("Can't remove the overview: {e}") }
  log("The keeper has stopped.")
}
