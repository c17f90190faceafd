// These tests run the real main on a simulated machine, with the simulated building behind its
// sensors and its panel.
import json
import tasks
import ./building { Building, with_tanks }
import ./ledger
import server/scenarios {
  CommandResult, FakeResponse, HostProcess, PeerRequest, Peers, kill, move_clock, peer_address,
  power_loss, read_file, run_command, set_disk_fault, set_peer, start_command, wait, write_file,
}

with scenarios

shared type Devices {
  world: Building = with_tanks([1000, 8000]),
  began: Int? = none,
  replies: Map<Text, Text> = Map(),  // What a sensor says in place of the truth.
  tank_offset: F64 = 0.0,            // What the tanks' sensors add to it.
}

with Peers = Devices {}

Devices is Peers {
  fn respond(edit self, request: PeerRequest) -> FakeResponse {
    @catch_up()
    if @replies.get(request.peer) is some(body) { return FakeResponse { body } }
    if request.peer == "cistern" { return level(@world.cistern_reading()) }
    if @world.roofs.first_where(roof => roof.name == request.peer.upper_ascii()) is some(roof) {
      return level(roof.litres + @tank_offset)
    }

    reply = match request.route {
      ["POST", "start"] => @world.start(
        request.text_at("pump"),
        request.text_at("tank"),
        1s * request.int_at("seconds"),
      )
      ["POST", "keep"] => @world.keep(
        request.text_at("pump"),
        request.text_at("tank"),
        1s * request.int_at("seconds"),
      )
      ["POST", "stop"] => @world.stop()
      else => return FakeResponse { status: 404 }
    }

    FakeResponse { status: reply.status }
  }
}

// The building goes by the scene's own time, which a change of the date doesn't move.
fn Devices.catch_up(edit self) {
  began = @began else scenarios.now()
  @began = began
  @world.advance_to(1ms * (scenarios.now() - began))
}

fn level_json(litres: F64) -> Text { "\{\"litres\": {litres.to_fixed(1)}\}" }
fn level(litres: F64) -> FakeResponse { FakeResponse { body: level_json(litres) } }

fn site_file(starts_per_hour: Int) -> Text {
  """
    \{
      "panel": "{peer_address("panel")}",
      "cistern": \{"sensor": "{peer_address("cistern")}", "reserve_litres": 5000\},
      "tanks": [{tank_json("A")}, {tank_json("B")}],
      "pumps": [
        \{"name": "P1", "litres_per_hour": 12000, "starts_per_hour": {starts_per_hour}\},
        \{"name": "P2", "litres_per_hour": 12000, "starts_per_hour": {starts_per_hour}\}
      ]
    \}
    """
}

fn tank_json(name: Str) -> Text {
  """
    \{"name": "{name}", "sensor": "{peer_address(name.lower_ascii())}/level",
      "low_litres": 4000, "full_litres": 9000, "usual_litres_per_hour": 500\}
    """
}

fn with_site(starts_per_hour: Int = 6, story: fn()) {
  Peers.world.starts_per_hour = starts_per_hour
  scenarios.run(main, autostart: false, files: [("site.json", site_file(starts_per_hour))], story)
}

const keeper_command = "run --site site.json --state state"

fn is_pumping() -> Bool {
  Peers.catch_up()
  Peers.world.running() is not none
}

fn shut_down(keeper: HostProcess) {
  keeper.signal(:term)
  expect keeper.wait_for_exit(30s) == 143
}

type Crash = kill | power_cut

fn crash(keeper: HostProcess, how: Crash) {
  match how {
    :kill => keeper.signal(:kill)
    :power_cut => power_loss()
  }
}

test "it fills a low tank, and says so" {
  Peers.world.roofs[0].litres = 3900.0
  with_site(story: () => {
    keeper = start_command(keeper_command)
    wait(30m)
    expect Peers.world.history() == "P1>A" and Peers.world.roofs[0].litres > 8900.0
    expect keeper.stderr().contains("Starting P1 to fill A.")
    expect keeper.stderr().contains("Stopping P1: the tank is full.")
    shut_down(keeper)
  })
}

test "a signal stops the pump at once, and a kill stops it when its lease ends" {
  with_site(story: () => {
    first = start_command(keeper_command)
    wait(1m)
    expect is_pumping()
    shut_down(first)
    expect not is_pumping()

    second = start_command(keeper_command)
    wait(1m)
    expect is_pumping()
    second.signal(:kill)
    wait(30s)
    expect not is_pumping()
  })
}

test "an interrupt or a hangup stops the pump too" {
  with_site(story: () => {
    keeper = start_command(keeper_command)
    wait(1m)
    expect is_pumping()
    keeper.signal(each(:int, :hup))
    wait(1s)
    expect not is_pumping() and keeper.stderr().contains("The keeper has stopped.")
  })
}

test "one call that hangs doesn't end a fill" {
  with_site(story: () => {
    keeper = start_command(keeper_command)
    wait(1m)
    device = each("a", "cistern", "panel")
    set_peer(device, :stall)
    wait(6s)
    set_peer(device, :ok)
    wait(1m)
    expect is_pumping() and Peers.world.history() == "P1>A"
    shut_down(keeper)
  })
}

test "a panel that never answers, or goes silent during a fill, is logged once" {
  with_site(story: () => {
    keeper = start_command(keeper_command)
    wait(each(0s, 1m))
    set_peer("panel", :down)
    wait(5m)
    expect keeper.stderr().count("The panel is not answering.") == 1
    shut_down(keeper)
  })
}

test "a stop that the panel doesn't confirm is logged, and the lease ends the run" {
  with_site(story: () => {
    keeper = start_command(keeper_command)
    wait(1m)
    expect is_pumping()
    set_peer("panel", :down)
    shut_down(keeper)
    expect keeper.stderr().contains("The panel didn't confirm the stop.")
    wait(30s)
    expect not is_pumping()
  })
}

test "a signal stops the pump at once, though the disk is slow or full" {
  with_site(story: () => {
    keeper = start_command(keeper_command)
    wait(1m)
    expect is_pumping()
    set_disk_fault(each(scenarios.DiskFault.slow(20s), :full))
    keeper.signal(:term)
    wait(1s)
    expect not is_pumping()
    set_disk_fault(:ok)
    expect keeper.wait_for_exit(30s) == 143
  })
}

test "a sensor that hangs, is old or talks nonsense stops the pump" {
  with_site(story: () => {
    keeper = start_command(keeper_command)
    wait(1m)
    expect is_pumping()
    match each(
      "",
      `{"litres":9,"age_seconds":600}`,
      `{"litres":9,"age_seconds":-9}`,
      `{"litres":-1}`,
      `{"litres":1e300}`,
      "<html>",
    ) {
      "" => set_peer("a", :stall)
      reply => Peers.replies["a"] = reply
    }

    wait(36s)
    expect not is_pumping() and keeper.stderr().contains("the tank's reading is stale")
    shut_down(keeper)
  })
}

test "a dry tank whose sensor reads just below 0 is filled" {
  Peers.world.roofs[0].litres = 0.0
  Peers.tank_offset = -0.3
  with_site(story: () => {
    keeper = start_command(keeper_command)
    wait(10m)
    expect Peers.world.roofs[0].litres > 1700.0 and status().contains("No suspected faults.")
    shut_down(keeper)
  })
}

test "a tank whose sensor gives an error code is never filled" {
  Peers.replies["a"] = level_json(each(-1.0, -50.5, -999.0))
  with_site(story: () => {
    keeper = start_command(keeper_command)
    wait(2m)
    expect Peers.world.history() == ""
    shut_down(keeper)
  })
}

test "another tank's hung sensor doesn't disturb a fill" {
  with_site(story: () => {
    set_peer("b", :stall)
    keeper = start_command(keeper_command)
    wait(5m)
    expect is_pumping() and Peers.world.history() == "P1>A"
    expect keeper.stderr().count("Can't read the sensor of B") == 1
    shut_down(keeper)
  })
}

test "power cuts and changes of date earn a pump no more starts" {
  with_site(starts_per_hour: 1, story: () => {
    for jump in [2h, -5h, 48h, 0s] {
      _ = start_command(keeper_command)
      wait(1m)
      power_loss()
      move_clock(jump)
    }

    expect Peers.world.history() == "P1>A P2>A"
  })
}

test "a stuck sensor doesn't cost the reserve, though the keeper keeps dying" {
  Peers.world = Building { ..with_tanks([500, 600]), cistern: 8000.0, stuck_reading: 8000.0 }
  how = each(Crash.all)
  with_site(story: () => {
    for _ in 0..8 {
      keeper = start_command(keeper_command)
      wait(6m)
      crash(keeper, how)
    }

    expect not is_pumping() and 5000.0 <= Peers.world.cistern < 6000.0
    expect status().contains("1. Stuck sensor at the cistern")
  })
}

test "a strong pump's count survives a kill or a power cut in its fill" {
  Peers.world = Building { ..with_tanks([1000, 3000]), cistern: 10_000.0, stuck_reading: 10_000.0 }
  for edit motor in Peers.world.motors { motor.strength = 1.25 }
  with_site(story: () => {
    first = start_command(keeper_command)
    wait(10m)
    crash(first, each(Crash.all))
    wait(1m)
    second = start_command(keeper_command)
    wait(12m, jumps: 200)
    expect not is_pumping() and 5000.0 <= Peers.world.cistern <= 5400.0
    shut_down(second)
  })
}

test "whenever the power fails, even with a bad disk, a stuck sensor's count covers what was pumped" {
  Peers.world.cistern = 6900.0
  with_site(story: () => {
    _ = start_command(keeper_command)
    wait(each(0s, 50s))
    Peers.catch_up()
    Peers.world.stuck_reading = Peers.world.cistern
    wait(each(12s, 48s, 90s))
    if each(false, true) {
      set_disk_fault(:full)
      wait(2m)
    }

    power_loss()
    set_disk_fault(:ok)
    wait(1m)
    keeper = start_command(keeper_command)
    wait(10m)
    expect not is_pumping() and 5080.0 <= Peers.world.cistern <= 5400.0
    shut_down(keeper)
  })
}

test "a power cut just after a fill adds nothing to the count" {
  Peers.world.roofs[0].litres = 3900.0
  with_site(story: () => {
    _ = start_command(keeper_command)
    wait(50s)
    Peers.world.roofs[0].litres = 9010.0
    wait(20s)
    power_loss()
    Peers.world.roofs[0].litres = 3900.0
    Peers.world.cistern = 6210.0  // This is just enough to start a pump for.
    keeper = start_command(keeper_command)
    wait(1m)
    expect is_pumping()
    shut_down(keeper)
  })
}

test "a full disk doesn't end a fill while the cistern's reading changes" {
  with_site(story: () => {
    keeper = start_command(keeper_command)
    wait(1m)
    set_disk_fault(:full)
    wait(3m)
    expect is_pumping()
    shut_down(keeper)
  })
}

test "no pump starts while the ledger can't be saved" {
  with_site(story: () => {
    keeper = start_command(keeper_command)
    wait(10s)
    set_disk_fault(:full)
    wait(3m)
    expect Peers.world.history() == "" and keeper.stderr().count("No pump will start") == 1
    set_disk_fault(:ok)
    wait(1m)
    expect is_pumping()
    shut_down(keeper)
  })
}

test "a start isn't sent if the readings went stale while it was saved" {
  with_site(story: () => {
    keeper = start_command(keeper_command)
    wait(32s)
    set_disk_fault(:slow(40s))
    wait(5m)
    set_disk_fault(:ok)
    expect Peers.world.history() == "" and keeper.stderr().contains("couldn't be saved in time")
    wait(3m)
    expect is_pumping()
    shut_down(keeper)
  })
}

test "a panel that loses and delays orders does no harm" {
  Peers.world.cistern = 7000.0
  with_site(starts_per_hour: 2, story: () => {
    set_peer("panel", :flaky(each(10, 40)))
    keeper = start_command(keeper_command)
    wait(70m)
    expect not Peers.world.runs.is_empty() and status().contains("No suspected faults.")
    shut_down(keeper)
  })
}

test "a panel that acts on its orders late still leaves the reserve" {
  Peers.world.cistern = 6400.0
  with_site(story: () => {
    keeper = start_command(keeper_command)
    wait(410s)
    expect is_pumping()
    set_peer("panel", :late(each(10s, 24s)))
    wait(2m)
    expect not is_pumping() and 5000.0 <= Peers.world.cistern < 5150.0
    shut_down(keeper)
  })
}

test "whatever fails, no pump starts too often, and none is left running" {
  with_site(starts_per_hour: 1, story: () => {
    simulate(() => {
      keeper = start_command(keeper_command)
      wait(50s)
      keeper.signal(:kill)
    })

    wait(1m)
    expect not is_pumping()

    // The building fails the test if one of these keepers starts a pump again.
    for _ in 0..2 {
      keeper = start_command(keeper_command)
      wait(50s)
      shut_down(keeper)
    }

    expect not Peers.world.runs.is_empty()
  })
}

test "a second keeper refuses to start" {
  with_site(story: () => {
    keeper = start_command(keeper_command)
    wait(1m)
    second = run_command(keeper_command)
    expect second.exit_code == 1 and second.stderr.contains("another keeper")
    expect is_pumping()
    shut_down(keeper)
  })
}

test "a damaged ledger is neither trusted nor replaced" {
  with_site(story: () => {
    write_file("state/ledger.json", `{"faults": [`)
    result = run_command(keeper_command)
    expect result.exit_code == 1 and result.stderr.contains("damaged")
    expect read_file("state/ledger.json") == `{"faults": [`
  })
}

test "a restart keeps the starts and the wear, so the other pump is next" {
  with_site(story: () => {
    first = start_command(keeper_command)
    wait(8m)
    if each(true, false) { shut_down(first) } else { power_loss() }
    second = start_command(keeper_command)
    wait(1m)
    expect Peers.world.history() == "P1>A P2>A"
    expect status().contains("P1          0.1  1 of 6  ready")
    shut_down(second)
  })
}

table Mistake | right: Str       | wrong: Str                                   | message: Str {
  marks       | "9000"           | "4000"                                       | "low_litres has to be less than full_litres"
  twins       | "P2"             | "P1"                                         | "two pumps have the same name"
  typo        | "reserve_litres" | "reserve_liters"                             | "reserve_lit"
  scheme      | "http:"          | "ftp:"                                       | "isn't an http or https URL"
  timing      | `"panel":`       | `"timing": {"poll_seconds": 11}, "panel":`   | "at least 3 times"
  long_lease  | `"panel":`       | `"timing": {"stale_seconds": 61}, "panel":`  | "can't be over 60"
  short_check | `"panel":`       | `"timing": {"check_seconds": 119}, "panel":` | "at least 4 times"
  long_check  | `"panel":`       | `"timing": {"check_seconds": 601}, "panel":` | "can't be over 600"
  twin_tanks  | `"B"`            | `"A"`                                        | "two tanks have the same name"
}

test "a mistake in the site's file is refused" {
  with_site(story: () => {
    mistake = each(Mistake.all)
    write_file("site.json", site_file(6).replace(mistake.right, mistake.wrong))
    result = run_command(keeper_command)
    expect result.exit_code == 2 and result.stderr.contains(mistake.message)
  })
}

// The addresses are the panel's, the cistern's, Cedro's and Peroba's. Returns why they're refused.
fn refusal_of(addresses: [Text]) -> Text {
  var file = site_file(6).replace("/level", "")
  file = file.replace(`"A"`, `"Cedro"`).replace(`"B"`, `"Peroba"`)
  for at, peer in ["panel", "cistern", "a", "b"] {
    file = file.replace("\"{peer_address(peer)}\"", "\"{addresses[at]}\"")
  }

  write_file("site.json", file)
  keeper = start_command(keeper_command)
  expect keeper.wait_for_exit(1s) == 2 and keeper.stdout() == ""
  keeper.stderr()
}

const device_names: List<Text> = ["the panel", "the cistern", "Cedro", "Peroba"]

fn good_addresses() -> List<Text> { List.filled_by(4, at => "http://127.0.0.1:9/{at}") }

test "a tank can't share its sensor with another, or with the cistern" {
  with_site(story: () => {
    var addresses = good_addresses()
    other = each(1, 3)
    addresses[2] = addresses[other]
    message = refusal_of(addresses)
    expect message.contains("same sensor")
    expect message.contains("Cedro") and message.contains(device_names[other])
  })
}

test "an address is refused without its password" {
  with_site(story: () => {
    var addresses = good_addresses()
    addresses[2] = "http://admin:segredo@127.0.0.1:9/x"
    message = refusal_of(addresses)
    expect message.contains("Cedro") and not message.contains("segredo")
  })
}

test "whichever two sensors have one address, just those two are named" {
  with_site(story: () => {
    var addresses = good_addresses()
    second = each(2..4)
    first = each(1..second)
    addresses[second] = addresses[first]
    expect refusal_of(addresses)
      == "pumpkeeper: {device_names[first]} and {device_names[second]} have the same sensor\n"
  })
}

test "whatever is wrong with an address, its refusal depends only on whose it is" {
  with_site(story: () => {
    var addresses = good_addresses()
    device = each(0..4)
    addresses[device] = each(
      "http://admin:segredo@127.0.0.1:9/x",
      "nonsense",
      "",
      "ftp://127.0.0.1/x?key=segredo",
      "http://127.0.0.1:99999/x",
      "http://127.0.0.1:9/x#segredo",
      "http://127.0.0.1:9/../x",
    )

    expect refusal_of(addresses)
      == "pumpkeeper: the address of {device_names[device]} isn't an http or https URL, or has a "
        + "user name, a password, a fragment or a . or .. in its path\n"
  })
}

// ## The manager's commands

// How the status begins if no keeper has left an overview.
const no_keeper = "The keeper isn't reporting, so the supply is unknown.\n\n"

fn status() -> Text {
  result = run_command("status --state state")
  expect result.exit_code == 0
  result.stdout
}

test "the status has the hours of supply, the levels and the pumps" {
  for edit roof in Peers.world.roofs { roof.draw = 0.0 }
  Peers.world.roofs[0].litres = 5000.0
  with_site(story: () => {
    keeper = start_command(keeper_command)
    wait(1m)

    // Of the cistern's 35,000 litres over its reserve, 1,200 are too few to start a pump for.
    expect status() == """
      Supply remaining: 37.8 to 46.8 hours, if the street sends no more
      Cistern: 40,000 litres, with a reserve of 5,000
      Panel: answering

      Tank  Litres  Draw L/h  Hours
      A      5,000       500   10.0  ok
      B      8,000       500   16.0  ok

      Pump  Hours run  Starts
      P1          0.0  0 of 6  ready
      P2          0.0  0 of 6  ready

      No suspected faults.

      """

    set_peer("b", :down)
    wait(1m)
    expect status().contains("Supply remaining: unknown") and status().contains("stale reading")

    keeper.signal(:kill)
    wait(2m)
    expect status().starts_with("The keeper hasn't reported since")
  })
}

test "whatever level near 0 a sensor gives, it's taken by the rule for its vessel" {
  tenths = each(-9990, -500, -250, -10, 0, 10) + each(-1..=1)
  for peer in ["a", "cistern"] { Peers.replies[peer] = level_json(F64(tenths) / 10.0) }
  with_site(story: () => {
    keeper = start_command(keeper_command)
    wait(6s)
    cistern = if tenths >= 0 { "{tenths / 10}" } else { "?" }
    tank = if -500 <= tenths < 0 and tenths != -10 { "0" } else { cistern }
    expect status().contains("Cistern: {cistern} litres")
    expect status().lines().any(line => line.starts_with("A ") and line.words().get(1) == tank)
    shut_down(keeper)
  })
}

test "the status says why a pump isn't running" {
  Peers.world.motors[0].is_tripped = true
  Peers.world.roofs[0].line_loses = 0.5
  with_site(starts_per_hour: 1, story: () => {
    keeper = start_command(keeper_command)
    wait(6m)
    expect status().contains("P1          0.0  1 of 1  didn't run when last told to")
    expect status().contains("P2          0.0  1 of 1  being checked")
    wait(3m)
    expect status().contains("P2          0.0  1 of 1  out of starts for now")
    shut_down(keeper)
  })
}

test "the low end of the supply leaves out the cistern while no pump will start" {
  with_site(story: () => {
    keeper = start_command(keeper_command)
    wait(10s)
    (supply, why) = if each(true, false) {
      for edit motor in Peers.world.motors { motor.is_tripped = true }
      ("1.9 hours", "didn't run when last told to")  // A is passed over too.
    } else {
      set_disk_fault(:error)
      ("1.9 to ", "held until the ledger can be saved")
    }

    wait(3m)
    expect Peers.world.history() == "" and status().starts_with("Supply remaining: {supply}")
    expect status().count(why) == 2
    shut_down(keeper)
  })
}

test "the status shows a tank that the panel refuses, and gives it only its own water" {
  Peers.world.roofs[0].is_jammed = true
  Peers.world.roofs[1].litres = 3000.0
  with_site(story: () => {
    keeper = start_command(keeper_command)
    wait(3m)
    expect Peers.world.history() == "P1>B" and status().starts_with("Supply remaining: 1.9 hours")
    expect status().contains("1.9  refused by the panel")
      and status().contains("No suspected faults.")
    shut_down(keeper)
  })
}

fn expect_first_tank_passed_over() {
  with_site(story: () => {
    keeper = start_command(keeper_command)
    wait(55m, jumps: 1000)  // With fewer, the keeper would miss rounds.
    expect keeper.stderr().count("to fill A.") <= 3 and Peers.world.roofs[1].litres > 8000.0
    expect status()
      .lines()
      .any(row => row.starts_with("A ") and row.ends_with("refused by the panel"))
    expect status().contains("No suspected faults.")
    shut_down(keeper)
  })
}

test "a valve that drops each run doesn't keep water from the other tower" {
  Peers.world = with_tanks([100, 200])
  Peers.world.roofs[0].drops_runs_after = 0s
  expect_first_tank_passed_over()
}

test "a valve whose starts get an error doesn't keep water from the other tower" {
  Peers.world = with_tanks([100, 200])
  Peers.world.roofs[0].gives_errors = true
  expect_first_tank_passed_over()
}

test "the status goes by the counted level, until the manager vouches for the reading" {
  Peers.world = Building { ..with_tanks([1000, 8000]), cistern: 12_000.0, stuck_reading: 12_000.0 }
  with_site(story: () => {
    keeper = start_command(keeper_command)
    wait(16m)
    expect status().starts_with("Supply remaining: 7.8 to 13.2 hours")
    expect status().contains("Cistern: 8,9") and status().contains(" litres (stuck reading), with")
    expect status().contains(
      "1. Stuck sensor at the cistern: it has read 12,000 litres while the pumps ran for 3,0"
    )

    expect run_command("clear 1 --state state").exit_code == 0
    wait(10s)
    expect status().contains("Cistern: 12,000 litres, with") and status().contains("No suspected")
    shut_down(keeper)
  })
}

test "a dead keeper's supply isn't shown because the date was set back" {
  with_site(story: () => {
    keeper = start_command(keeper_command)
    wait(20s)
    keeper.signal(:kill)
    wait(2m)
    move_clock(-5h)
    expect status().starts_with("The keeper hasn't reported since")
  })
}

test "the status lists a leak that the street hid" {
  Peers.world = Building { ..with_tanks([3900, 8000]), cistern: 50_000.0, street: 3000.0 }
  Peers.world.roofs[0].full = 5100
  Peers.world.roofs[0].line_loses = 0.4
  with_site(story: () => {
    write_file("site.json", site_file(6).replace("9000", "5100"))
    keeper = start_command(keeper_command)
    wait(16m)
    expect status().contains("1. Likely leak at A") and Peers.world.history() == "P1>A"
    shut_down(keeper)
  })
}

test "a leak in an existing state folder is shown, and can be cleared once" {
  evidence = "P1 should move 12,000 L/h; 12,000 L/h left the cistern and 7,200 L/h reached A"
  with_site(story: () => {
    write_file(
      "state/ledger.json",
      """
        \{"clock":780000,"starts":[\{"pump":"P1","at":360000\}],"run_times":\{"P1":225000\},
        "faults":[\{"number":1,"found":"2027-01-07T09:13:00Z","finding":\{"problem":"line_leak",
        "subject":"A","evidence":"{evidence}","filling":"A"\}\}],"faults_found":1\}
        """,
    )

    expect status()
      == "{no_keeper}Suspected faults:\n1. Likely leak at A: {evidence}. "
        + "The tank is still being filled. Found 2027-01-07 09:13:00 UTC.\n"
    expect run_command("clear 1 --state state")
      == CommandResult { stdout: "Cleared fault 1: Likely leak at A.\n" }
    expect status() == "{no_keeper}No suspected faults.\n"
    again = run_command("clear 1 --state state")
    expect again.exit_code == 1 and again.stdout == "" and again.stderr.contains("listed")
  })
}

// Runs a keeper until it has judged P1 to be dry. P2 never runs, so only P1 can bring water.
fn judge_first_pump() -> HostProcess {
  Peers.world.motors[0].strength = 0.0
  Peers.world.motors[1].is_tripped = true
  keeper = start_command(keeper_command)
  wait(8m)
  expect status().contains("1. Dry running at P1")
  Peers.world.motors[0].strength = 1.0
  keeper
}

test "a faulty pump stays out through a power cut, until the manager clears it" {
  with_site(story: () => {
    _ = judge_first_pump()
    power_loss()
    keeper = start_command(keeper_command)
    wait(3m)
    expect Peers.world.history() == "P1>A" and status().contains("out of service")

    expect run_command("clear 1 --state state")
      == CommandResult { stdout: "Cleared fault 1: Dry running at P1.\n" }
    expect status().contains("No suspected faults.")
    wait(1m)
    expect status().contains("P1          0.0  2 of 6  running")  // A was only passed over for P2.
    expect Peers.world.history() == "P1>A P1>A"
    expect run_command("clear 1 --state state").exit_code == 1
    shut_down(keeper)
  })
}

test "a fault that's judged while the disk is full is saved before any pump starts" {
  Peers.world.motors[0].strength = 0.0
  with_site(story: () => {
    keeper = start_command(keeper_command)
    wait(5m)
    set_disk_fault(:full)
    wait(5m)
    expect keeper.stderr().contains("Dry running at P1") and Peers.world.history() == "P1>A"
    set_disk_fault(:ok)
    scenarios.wait_for(1m, is_pumping)
    power_loss()
    expect status().contains("1. Dry running at P1") and Peers.world.history() == "P1>A P2>A"
  })
}

test "a fault is saved at once, though no start follows it" {
  Peers.world.roofs[0].line_loses = 1.0
  with_site(story: () => {
    keeper = start_command(keeper_command)
    wait(7m)
    expect status().contains("No suspected faults.")
    scenarios.wait_for(1m, () => keeper.stderr().contains("Fault 1."))
    expect status().contains("cut off by a fault")
    power_loss()
    expect status().contains("1. Burst pipe or stuck sensor at A")
  })
}

test "a power cut just after a pump was measured as sound doesn't get its line blamed" {
  Peers.world.motors[0].strength = 0.0
  with_site(story: () => {
    _ = start_command(keeper_command)
    scenarios.wait_for(10m, () => Peers.world.history() == "P1>A P2>A")
    wait(220s)
    power_loss()
    Peers.world.motors[1].strength = 0.5
    keeper = start_command(keeper_command)
    wait(9m)
    expect status().contains("1. Dry running at P1") and status().contains("2. Weak pump at P2")
    shut_down(keeper)
  })
}

test "a fault can be cleared while no keeper runs" {
  with_site(story: () => {
    shut_down(judge_first_pump())
    expect status().starts_with(no_keeper)
    expect run_command("clear 1 --state state").exit_code == 0
    keeper = start_command(keeper_command)
    wait(90s)  // P2 has run less, so it's tried first.
    expect Peers.world.history() == "P1>A P1>A"
    shut_down(keeper)
  })
}

fn ledger_with_both_pumps_out() -> Text {
  var book = ledger.Ledger.new()
  for pump in ["P1", "P2"] {
    finding = ledger.Finding { problem: :weak_pump, subject: pump, evidence: "it was weak" }
    _ = book.add_fault(finding, Moment.epoch())
  }

  json.encode(book)
}

test "a ledger in which one number could clear two faults counts as damaged" {
  (right, wrong) = each((`"number":2`, `"number":1`), (`"faults_found":2`, `"faults_found":1`))
  with_site(story: () => {
    write_file("state/ledger.json", ledger_with_both_pumps_out().replace(right, wrong))
    command = start_command(each(keeper_command, "clear 1 --state state"))
    expect command.wait_for_exit(30s) == 1 and command.stderr().contains("damaged")
  })
}

test "a stray file among the requests clears no fault" {
  with_site(story: () => {
    write_file("state/clear/{each("1", "01", "+1")}", "")
    shut_down(judge_first_pump())
  })
}

test "the status lists each fault with its effect, but not one that the manager has asked to clear" {
  burst = "P1 should move 12,000 L/h; 12,000 L/h left the cistern and 0 L/h reached Álamo"
  dry = "should move 12,000 L/h; 0 L/h left the cistern and 0 L/h reached Zimbro"
  blocked = "P2 {dry}, and another pump failed there too"
  leak = "it lost 1,500 L/h with every pump off"
  with_site(story: () => {
    write_file(
      "state/ledger.json",
      """
        \{"clock":18000000,"faults":[
        \{"number":1,"found":"2027-01-08T01:00:00Z","finding":\{"problem":"burst_line",
        "subject":"Álamo","evidence":"{burst}","filling":"Álamo"\}\},
        \{"number":2,"found":"2027-01-08T02:00:00Z","finding":\{"problem":"dry_running",
        "subject":"P1","evidence":"P1 {dry}","filling":"Zimbro"\}\},
        \{"number":3,"found":"2027-01-08T03:00:00Z","finding":\{"problem":"blocked_line",
        "subject":"Zimbro","evidence":"{blocked}","filling":"Zimbro"\}\},
        \{"number":4,"found":"2027-01-08T04:00:00Z","finding":\{"problem":"cistern_leak",
        "subject":"the cistern","evidence":"{leak}"\}\}],"faults_found":4\}
        """,
    )

    for request in ["2", "01"] { write_file("state/clear/{request}", "") }
    expect status()
      == "{no_keeper}Suspected faults:\n"
        + "1. Burst pipe or stuck sensor at Álamo: {burst}. "
        + "The tank isn't being filled. Found 2027-01-08 01:00:00 UTC.\n"
        + "3. Blocked pipe or valve at Zimbro: {blocked}. "
        + "The tank isn't being filled. Found 2027-01-08 03:00:00 UTC.\n"
        + "4. Likely leak at the cistern: {leak}. Pumping goes on. Found 2027-01-08 04:00:00 UTC.\n"
  })
}

test "a request that can't be removed holds up neither the next one nor the status" {
  with_site(story: () => {
    write_file("state/ledger.json", ledger_with_both_pumps_out())
    write_file("state/clear/0/stuck", "")
    keeper = start_command(keeper_command)
    expect run_command("clear 2 --state state").exit_code == 0
    wait(1m)
    expect Peers.world.history() == "P2>A" and status().starts_with("Supply remaining")
    expect keeper.stderr().count("clear/0") == 1
    shut_down(keeper)
  })
}

test "whatever fails while managers clear one fault at once, the other stays" {
  with_site(story: () => {
    write_file("state/ledger.json", ledger_with_both_pumps_out())
    results = simulate(() => {
      keeper = start_command(keeper_command)
      wait(4990ms)  // The commands meet the keeper's first round.
      ended = tasks.map(["clear 2", "clear 2", "status"], it => run_command("{it} --state state"))
      wait(6s)
      keeper.signal(:kill)
      ended
    })

    keeper = start_command(keeper_command)
    wait(1m)
    expect status().contains("1. Weak pump at P1") and not Peers.world.history().contains("P1")
    if results[..2].any(result => result.exit_code == 0) { expect Peers.world.history() == "P2>A" }
    shut_down(keeper)
  })
}

test "the manager's commands refuse a folder that no keeper has used" {
  with_site(story: () => {
    if each(false, true) { write_file("typo/other", "") }
    command = each(
      "status",
      "clear 1",
      "hold cistern --site site.json",
      "release pump P1",
      "top-up",
      "replace pump P1 --site site.json",
    )
    result = run_command("{command} --state typo")
    expect result.exit_code == 1 and result.stderr.contains("no keeper has used")
    expect read_file("typo/works.json") is none
  })
}

// ## Planned works

const top_up_command = "top-up --state state"

fn hold_command(words: Str) -> Text { "hold {words} --site site.json --state state" }
fn release_command(words: Str) -> Text { "release {words} --state state" }
fn hold(words: Str) { expect run_command(hold_command(words)).exit_code == 0 }
fn release(words: Str) { expect run_command(release_command(words)).exit_code == 0 }

fn use_folder() {
  write_file("state/ledger.json", json.encode(ledger.Ledger.new()))
}

// The status's lines for the works, while no keeper reports and no fault is listed.
fn works_lines() -> Text {
  status().trim_prefix(no_keeper).trim_suffix("No suspected faults.\n")
}

test "each kind of thing is held, and can be released once" {
  (words, name) = each(("pump P1", "pump P1"), ("tank Ipê", "tank Ipê"), ("cistern", "the cistern"))
  with_site(story: () => {
    use_folder()
    write_file("site.json", site_file(6).replace(`"A"`, `"Ipê"`))
    expect run_command(hold_command(words)) == CommandResult { stdout: "Held {name}.\n" }
    expect works_lines() == "Held: {name}\n\n"
    expect run_command(release_command(words)) == CommandResult { stdout: "Released {name}.\n" }
    expect works_lines() == ""
    expect run_command(release_command(words))
      == CommandResult { exit_code: 1, stderr: "pumpkeeper: {name} isn't held\n" }
  })
}

test "a name that the site lacks can't be held" {
  words = each("tank P2", "pump A", "pump p1")
  with_site(story: () => {
    use_folder()
    expect run_command(hold_command(words))
      == CommandResult { exit_code: 2, stderr: "pumpkeeper: the site has no {words}\n" }
    expect works_lines() == ""
  })
}

test "the status lists the holds in order, each with its latest reason" {
  with_site(story: () => {
    use_folder()
    for words in ["pump P2", "tank B", "pump P1", "cistern", "tank A"] { hold("{words} --why old") }
    hold("pump P1 --why 'new\nbearings'")
    hold("tank B --why ' '")
    hold("tank A")
    expect works_lines()
      == "Held: the cistern (old)\nHeld: tank A\nHeld: tank B\n"
        + "Held: pump P1 (new\u{fffd}bearings)\nHeld: pump P2 (old)\n\n"
  })
}

test "a held pump stops, and stays off after a kill or a power cut" {
  with_site(story: () => {
    first = start_command(keeper_command)
    wait(35s + 5m)
    hold("pump P1")
    wait(6s)
    expect not is_pumping() and first.stderr().contains("The manager held pump P1.")
    wait(8m)
    crash(first, each(Crash.all))
    second = start_command(keeper_command)
    wait(1m)
    expect Peers.world.history() == "P1>A P2>A P2>A"
    expect status().ends_with(
      "1 of 6  held\nP2          0.1  2 of 6  running\n\nHeld: pump P1\n\nNo suspected faults.\n"
    )

    shut_down(second)
  })
}

test "a cistern that's held while no keeper runs can be drained" {
  Peers.world = Building { ..with_tanks([3000, 6000]), street: -15_000.0 }
  with_site(story: () => {
    use_folder()
    hold("cistern")
    keeper = start_command(keeper_command)
    wait(31m)
    expect Peers.world.history() == "" and status().starts_with("Supply remaining: 5.4 hours,")
    Peers.world.street = 0.0
    release("cistern")
    wait(10m)
    expect Peers.world.history() == "P1>A" and is_pumping() and status().contains("No suspected")
    expect keeper.stderr().contains("The manager released the cistern.")
    shut_down(keeper)
  })
}

test "holding a pump or a tank leaves its namesake at work" {
  (kind, history) = each(("pump", "P2>Bloco 1/2"), ("tank", "Bloco 1/2>B"))
  Peers.world = with_tanks([1000, 3000])
  Peers.world.roofs[0].name = "Bloco 1/2"
  Peers.world.motors[0].name = "Bloco 1/2"
  Peers.replies["a"] = level_json(1000.0)
  with_site(story: () => {
    use_folder()
    write_file("site.json", site_file(6).replace(`"A"`, `"Bloco 1/2"`).replace("P1", "Bloco 1/2"))
    hold("{kind} 'Bloco 1/2'")
    keeper = start_command(keeper_command)
    wait(1m)
    expect Peers.world.history() == history
    shut_down(keeper)
  })
}

test "a hold outlasts its name leaving the site's file, and can still be released" {
  with_site(story: () => {
    use_folder()
    hold("pump P1")
    write_file("site.json", site_file(6).replace("P1", "P3"))
    first = start_command(keeper_command)
    wait(20s)
    is_released = each(false, true)
    if is_released { release("pump P1") }
    shut_down(first)
    write_file("site.json", site_file(6))
    second = start_command(keeper_command)
    wait(1m)
    expect Peers.world.history() == if is_released { "P1>A" } else { "P2>A" }
    shut_down(second)
  })
}

test "a start isn't sent if a hold came while it was saved" {
  with_site(story: () => {
    use_folder()
    (words, history) =
      each(("cistern", ""), ("tank A", ""), ("pump P1", "P2>A"), ("tank B", "P1>A"))
    hold(words)
    held = read_file("state/works.json") else panic("a hold was saved")
    scenarios.remove_file("state/works.json")

    keeper = start_command(keeper_command)
    wait(32s)
    set_disk_fault(:slow(5s))
    wait(10s)
    expect Peers.world.history() == ""
    write_file("state/works.json", held)  // The command itself would wait for the slow disk.
    set_disk_fault(:ok)
    wait(1m)
    expect keeper.stderr().contains("Starting P1 to fill A.") and Peers.world.history() == history
    shut_down(keeper)
  })
}

test "nothing is pumped while the holds are damaged, and no command replaces them" {
  with_site(story: () => {
    keeper = start_command(keeper_command)
    wait(each(0s, 1m))
    damaged = each(
      "",
      "\{\}",
      `{"last_command": 1, "holds": [`,
      `{"last_command": 1, "holds": [], "top_up": 0, "replacements": {"P1": 2}}`,
    )
    write_file("state/works.json", damaged)
    wait(6s)
    expect scenarios.consistently(2m, () => not is_pumping())
    expect keeper.stderr().count("Can't read the holds") == 1
      and keeper.stderr().contains("damaged")
    expect status().contains("Can't read the holds: ")
    expect status().count("off until the holds can be read") == 2
    expect run_command(hold_command("tank B")).exit_code == 1
    expect run_command(replace_command("pump P1")).exit_code == 1
    expect read_file("state/works.json") == damaged

    scenarios.remove_file("state/works.json")
    wait(10s)
    expect is_pumping()
    shut_down(keeper)
  })
}

test "holds that took too long to read aren't relied on" {
  with_site(story: () => {
    use_folder()
    hold("tank B")
    keeper = start_command(keeper_command)
    wait(1m)
    set_disk_fault(:stalled("state/works.json"))
    wait(17s)
    expect is_pumping()
    set_disk_fault(:ok)
    wait(1s)
    expect not is_pumping() and keeper.stderr().contains("reading them took")
    shut_down(keeper)
  })
}

test "commands that run at once take turns" {
  set_time_limit(120s)
  commands = [
    hold_command("tank A"),
    hold_command("pump P1 --why new"),
    release_command("pump P1"),
    top_up_command,
  ]
  with_site(story: () => {
    use_folder()
    hold("pump P1")
    scenarios.check_concurrent(each(commands), each(commands), ["status --state state"])
  })
}

test "whatever fails, a command is carried out whole or not at all" {
  with_site(story: () => {
    use_folder()
    hold("pump P1")
    command = each(hold_command("tank A"), release_command("pump P1"), top_up_command)
    scenarios.check_all_or_nothing(command, reads: ["status --state state"])
  })
}

test "whatever fails while managers hold both pumps at once, one that was held never runs" {
  with_site(story: () => {
    use_folder()
    pumps = ["P1", "P2"]
    results = simulate(() => {
      keeper = start_command(keeper_command)
      wait(4990ms)  // The commands meet the keeper's first round.
      ended = tasks.map(pumps, pump => run_command(hold_command("pump {pump}")))
      keeper.signal(:kill)
      ended
    })

    power_loss()
    keeper = start_command(keeper_command)
    wait(1m)
    for at, result in results {
      expect result.exit_code != 0 or not Peers.world.history().contains(pumps[at])
    }

    shut_down(keeper)
  })
}

test "works are planned in a folder from before there were holds" {
  with_site(story: () => {
    write_file("site.json", site_file(6).replace(`"A"`, `"Ipê"`).replace(`"B"`, `"Cedro"`))
    write_file(
      "state/ledger.json",
      """
        \{"clock":780000,"starts":[\{"pump":"P1","at":360000\}],"run_times":\{"P1":225000\},
        "faults":[\{"number":1,"found":"2027-01-07T09:13:00Z","finding":\{"problem":"dry_running",
        "subject":"P1","evidence":"it was dry","filling":"Cedro"\}\}],"faults_found":1\}
        """,
    )

    hold("pump P1 --why 'new bearings'")
    hold("tank Ipê")
    expect run_command("clear 1 --state state").exit_code == 0
    expect run_command(top_up_command) == CommandResult { stdout: "Topping up.\n" }
    expect status()
      == "{no_keeper}Held: tank Ipê\nHeld: pump P1 (new bearings)\nTopping up.\n\nNo suspected faults.\n"
  })
}

test "commands carry on from works that a keeper has heeded, even once they're removed" {
  with_site(story: () => {
    write_file("site.json", site_file(6).replace(`"A"`, `"Álamo"`).replace(`"B"`, `"Zimbro"`))
    write_file(
      "state/ledger.json",
      `{"clock": 600000, "progress": {"heeded": 5, "topping_up": ["Zimbro"]}}`,
    )

    write_file(
      "state/works.json",
      """
        \{"last_command":5,"holds":[\{"target":\{"pump":"Velha"\},"why":"sold","placed":1\},
        \{"target":"cistern","why":"cleaning","placed":2\},
        \{"target":\{"tank":"Álamo"\},"why":"painting","placed":3\}],
        "top_up":5,"replacements":\{"P1":4\}\}
        """,
    )

    expect run_command(hold_command("tank Zimbro --why ' '"))
      == CommandResult { stdout: "Held tank Zimbro.\n" }
    expect status()
      == "{no_keeper}Held: the cistern (cleaning)\nHeld: tank Zimbro\nHeld: tank Álamo (painting)\n"
        + "Held: pump Velha (sold)\n\nNo suspected faults.\n"
    expect run_command(release_command("pump Velha"))
      == CommandResult { stdout: "Released pump Velha.\n" }

    scenarios.remove_file("state/works.json")
    write_file(
      "state/ledger.json",
      `{"clock": 600000, "progress": {"heeded": 9, "topping_up": []}}`,
    )
    expect run_command(top_up_command) == CommandResult { stdout: "Topping up.\n" }
    expect status() == "{no_keeper}Topping up.\n\nNo suspected faults.\n"
  })
}

test "a command says whether the works are damaged, or the site's file has a mistake" {
  with_site(story: () => {
    use_folder()
    write_file("state/works.json", `{"last_command": 1, "holds": [`)
    held = run_command(hold_command("cistern"))
    expect held.exit_code == 1 and held.stdout == "" and held.stderr.contains("damaged")

    mistake = Mistake.short_check
    write_file("site.json", site_file(6).replace(mistake.right, mistake.wrong))
    replaced = run_command(replace_command("pump P1"))
    expect replaced.exit_code == 2 and replaced.stdout == ""
    expect replaced.stderr.contains("check_seconds")
  })
}

test "a folder whose count went by the rated flow is shown, held and cleared" {
  evidence = "it has read 15,000 litres while the pumps ran for 3,017 litres"
  held = "Held: pump P1 (lost its prime)\n\n"
  faults = "Suspected faults:\n1. Stuck sensor at the cistern: {evidence}. "
    + "Pumping goes by that count, down to the reserve. Found 2027-01-08 05:52:13 UTC.\n"
  with_site(story: () => {
    write_file(
      "state/ledger.json",
      """
        \{"clock":1200000,"starts":[\{"pump":"P1","at":35000\}],"run_times":\{"P1":1165000\},
        "faults":[\{"number":1,"found":"2027-01-08T05:52:13Z","finding":\{"problem":"stuck_sensor",
        "subject":"the cistern","evidence":"{evidence}"\}\}],"faults_found":1,"sound_fills":[],
        "tally":\{"reading":15000,"last_seen":1196000,
        "run":\{"rate":12000,"from":35000,"until":1230000,"is_open":true\},
        "earlier_litres":0,"earlier_time":0\},"progress":\{"heeded":0,"topping_up":[]\}\}
        """,
    )

    expect status() == no_keeper + faults
    expect run_command(hold_command("pump P1 --why 'lost its prime'"))
      == CommandResult { stdout: "Held pump P1.\n" }
    expect status() == no_keeper + held + faults
    expect run_command("clear 1 --state state")
      == CommandResult { stdout: "Cleared fault 1: Stuck sensor at the cistern.\n" }
    expect status() == "{no_keeper}{held}No suspected faults.\n"
  })
}

test "after a power cut, a top-up goes on with just the tanks that remained" {
  Peers.world = with_tanks([7000, 8410])
  with_site(story: () => {
    use_folder()
    expect run_command(top_up_command).exit_code == 0
    _ = start_command(keeper_command)
    wait(each(10s, 35s + 3m))
    power_loss()
    wait(2m)  // B is now over 600 litres from its full mark.
    expect status().ends_with("is unknown.\n\nTopping up.\n\nNo suspected faults.\n")
    keeper = start_command(keeper_command)
    wait(13m)
    expect Peers.world.roofs[0].litres > 8900.0 and not Peers.world.history().contains("B")
    expect keeper.stderr().contains("The top-up has ended.")
      and not status().contains("Topping up.")
    shut_down(keeper)
  })
}

test "holding its last tank ends a top-up at once, and one can follow the works' removal" {
  Peers.world = with_tanks([7000, 9000])
  with_site(story: () => {
    use_folder()
    expect run_command(top_up_command).exit_code == 0
    keeper = start_command(keeper_command)
    wait(10s)
    hold("tank A")
    expect status().ends_with("\n\nHeld: tank A\n\nNo suspected faults.\n")
    wait(10s)
    scenarios.remove_file("state/works.json")
    expect run_command(top_up_command).exit_code == 0
    wait(30s)
    expect Peers.world.history() == "P1>A"
    shut_down(keeper)
  })
}

// ## Replacements

fn replace_command(words: Str) -> Text { "replace {words} --site site.json --state state" }

fn replace_pump(name: Str) {
  expect run_command(replace_command("pump {name}"))
    == CommandResult { stdout: "Replaced pump {name}.\n" }
}

// P1 has run for 2,000 hours, and P2 for 1,500.
fn use_worn_pumps() {
  write_file(
    "state/ledger.json",
    `{"clock": 90000000000, "run_times": {"P1": 7200000000, "P2": 5400000000}}`,
  )
}

// P1's and P2's in the status, as in "0.5 1500.0".
fn hours_run() -> Text {
  rows = status().lines().filter(line => line.starts_with("P1 ") or line.starts_with("P2 "))
  rows.filter_map(row => row.words().get(1)).join(" ")
}

const replaced_first = "The manager replaced pump P1."

test "a replacement leaves the status's holds and faults, and adds no line" {
  evidence = "P2 should move 12,000 L/h; 6,000 L/h left the cistern and 6,000 L/h reached Cedro"
  with_site(story: () => {
    write_file(
      "state/ledger.json",
      """
        \{"clock":90000000000,"starts":[],"run_times":\{"P1":7200000000,"P2":5400000000\},
        "faults":[\{"number":1,"found":"2027-01-07T09:13:00Z","finding":\{"problem":"weak_pump",
        "subject":"P2","evidence":"{evidence}","filling":"Cedro"\}\}],"faults_found":1\}
        """,
    )

    replace_pump("P1")
    replace_pump("P1")
    hold("pump P2 --why 'new pump'")
    replace_pump("P2")
    expect status()
      == "{no_keeper}Held: pump P2 (new pump)\n\n"
        + "Suspected faults:\n1. Weak pump at P2: {evidence}. The pump is out of service. "
        + "Found 2027-01-07 09:13:00 UTC.\n"
  })
}

test "only one of the site's pumps can be replaced" {
  (command, message) = each(
    (replace_command("pump A"), "pumpkeeper: the site has no pump A\n"),
    (replace_command("tank A"), "tank"),
    (replace_command("cistern"), "cistern"),
    (replace_command("pump P1").replace("site.json", "typo.json"), "typo.json"),
  )
  with_site(story: () => {
    use_worn_pumps()
    result = run_command(command)
    expect result.exit_code == 2 and result.stdout == "" and result.stderr.contains(message)
    expect read_file("state/works.json") is none
  })
}

test "a pump is replaced in works from before there were replacements" {
  with_site(story: () => {
    use_worn_pumps()
    write_file(
      "state/works.json",
      `{"last_command":1,"holds":[{"target":"cistern","placed":1}],"top_up":0}`,
    )
    replace_pump("P1")
    expect works_lines() == "Held: the cistern\n\n"
  })
}

test "the next keeper acts on a replacement just once, and the pump can be replaced again" {
  Peers.world.roofs[0].litres = 2500.0
  with_site(story: () => {
    use_worn_pumps()
    replace_pump("P1")
    first = start_command(keeper_command)
    wait(35m)
    expect first.stderr().contains("Stopping P1: the tank is full.")
    expect Peers.world.history() == "P1>A" and hours_run() == "0.5 1500.0"
    crash(first, each(Crash.all))
    second = start_command(keeper_command)
    wait(6s)
    expect hours_run() == "0.5 1500.0"
    expect (first.stderr() + second.stderr()).count(replaced_first) == 1

    replace_pump("P1")
    wait(6s)
    expect hours_run() == "0.0 1500.0" and second.stderr().count(replaced_first) == 1
    shut_down(second)
  })
}

test "the old hours don't come back, whenever the keeper dies after a replacement" {
  Peers.world.roofs[0].litres = 8000.0
  with_site(story: () => {
    use_worn_pumps()
    first = start_command(keeper_command)
    wait(12s)
    replace_pump("P1")
    wait(each(0s, 6s))
    crash(first, each(Crash.all))
    second = start_command(keeper_command)
    wait(6s)
    expect hours_run() == "0.0 1500.0"
    expect (first.stderr() + second.stderr()).count(replaced_first) == 1
    shut_down(second)
  })
}

test "a fill goes on without a break when its pump is replaced" {
  Peers.world.roofs[0].litres = 2500.0
  with_site(story: () => {
    use_worn_pumps()
    keeper = start_command(keeper_command)
    wait(35s + 14m)
    replace_pump("P2")
    wait(21m)
    expect keeper.stderr().contains("Stopping P2: the tank is full.")
    expect Peers.world.history() == "P2>A" and hours_run() == "2000.0 0.3"
    expect status().contains("No suspected faults.")
    shut_down(keeper)
  })
}

test "a new pump isn't the last choice for an order that the old one didn't run" {
  Peers.world = with_tanks([2500, 3500])
  Peers.world.motors[1].is_tripped = true
  with_site(story: () => {
    use_worn_pumps()
    keeper = start_command(keeper_command)
    wait(5m)
    expect status().contains("P2       1500.0  1 of 6  didn't run when last told to")
    (pump, row, history) = each(
      ("P2", "P2          0.0  1 of 6  ready", "P1>A P2>B"),
      ("P1", "P2       1500.0  1 of 6  didn't run when last told to", "P1>A P1>B"),
    )
    replace_pump(pump)
    Peers.world.motors[1].is_tripped = false
    wait(6s)
    expect status().contains(row)
    wait(13m)
    expect Peers.world.history() == history
    shut_down(keeper)
  })
}

test "a replacement that a keeper couldn't save is carried out by the next" {
  with_site(story: () => {
    use_worn_pumps()
    first = start_command(keeper_command)
    wait(12s)
    replace_pump("P1")
    set_disk_fault(:full)
    wait(1m)
    expect first.stderr().count(replaced_first) == 1
    power_loss()
    set_disk_fault(:ok)
    second = start_command(keeper_command)
    wait(1m)
    expect Peers.world.history() == "P1>A" and hours_run() == "0.0 1500.0"
    shut_down(second)
  })
}

test "removing the works neither undoes a replacement nor hides the next" {
  with_site(story: () => {
    use_worn_pumps()
    replace_pump("P1")
    first = start_command(keeper_command)
    wait(7m)
    shut_down(first)
    scenarios.remove_file("state/works.json")
    replace_pump("P2")
    second = start_command(keeper_command)
    wait(6s)
    expect hours_run() == "0.1 0.0"
    shut_down(second)
  })
}

test "whatever fails while managers replace both pumps at once, neither replacement is lost" {
  with_site(story: () => {
    use_worn_pumps()
    results = simulate(() => {
      keeper = start_command(keeper_command)
      wait(4990ms)  // The commands meet the keeper's first round.
      ended = tasks.map(["P1", "P2"], pump => run_command(replace_command("pump {pump}")))
      wait(6s)
      keeper.signal(:kill)
      ended
    })

    power_loss()
    keeper = start_command(keeper_command)
    wait(6s)
    for at, result in results {
      expect result.exit_code != 0 or hours_run().words().get(at) == "0.0"
    }

    shut_down(keeper)
  })
}

test "whatever fails while another pump is replaced, a new pump keeps its hours" {
  with_site(story: () => {
    use_worn_pumps()
    replace_pump("P1")
    write_file(
      "state/ledger.json",
      `{"run_times": {"P1": 1800000, "P2": 5400000000}, "progress": {"heeded": 1}}`,
    )

    simulate(() => {
      keeper = start_command(keeper_command)
      _ = run_command(replace_command("pump P2"))
      wait(6s)
      keeper.signal(:kill)
    })

    power_loss()
    keeper = start_command(keeper_command)
    wait(6s)
    expect hours_run().starts_with("0.5 ") and not keeper.stderr().contains(replaced_first)
    shut_down(keeper)
  })
}
