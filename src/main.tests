// These tests run the real main on a simulated machine, with the simulated building behind its
// sensors and its panel.
import ./building { Building, with_tanks }
import server/scenarios {
  FakeResponse, HostProcess, PeerRequest, Peers, kill, move_clock, peer_address, power_loss,
  read_file, run_command, set_disk_fault, set_peer, start_command, wait, write_file,
}

with scenarios

shared type Devices {
  world: Building = with_tanks([1000, 8000]),
  began: Int? = none,
  replies: Map<Text, Text> = Map(),  // What a sensor says in place of the truth.
}

with Peers = Devices {}

Devices is Peers {
  fn respond(edit self, request: PeerRequest) -> FakeResponse {
    @catch_up()
    if @replies.get(request.peer) is some(body) { return FakeResponse { body } }
    if request.peer == "cistern" { return level(@world.cistern) }
    if @world.roofs.first_where(roof => roof.name == request.peer.upper_ascii()) is some(roof) {
      return level(roof.litres)
    }

    is_done = match request.route {
      ["POST", "start"] => @world.start(
        request.text_at("pump"),
        request.text_at("tank"),
        1s * request.int_at("seconds"),
      )
      ["POST", "keep"] => @world.keep(
        request.text_at("pump"),
        request.text_at("tank"),
        1s * request.int_at("seconds"),
      )
      ["POST", "stop"] => @world.stop()
      else => return FakeResponse { status: 404 }
    }

    FakeResponse { status: if is_done { 200 } else { 409 } }
  }
}

// The building goes by the scene's own time, which a change of the date doesn't move.
fn Devices.catch_up(edit self) {
  began = @began else scenarios.now()
  @began = began
  @world.advance_to(1ms * (scenarios.now() - began))
}

fn level(litres: F64) -> FakeResponse {
  FakeResponse { body: "\{\"litres\": {litres.to_fixed(1)}\}" }
}

fn site_file(starts_per_hour: Int) -> Text {
  """
    \{
      "panel": "{peer_address("panel")}",
      "cistern": \{"sensor": "{peer_address("cistern")}", "reserve_litres": 5000\},
      "tanks": [{tank_json("A")}, {tank_json("B")}],
      "pumps": [
        \{"name": "P1", "litres_per_hour": 12000, "starts_per_hour": {starts_per_hour}\},
        \{"name": "P2", "litres_per_hour": 12000, "starts_per_hour": {starts_per_hour}\}
      ]
    \}
    """
}

fn tank_json(name: Str) -> Text {
  """
    \{"name": "{name}", "sensor": "{peer_address(name.lower_ascii())}/level",
      "low_litres": 4000, "full_litres": 9000, "usual_litres_per_hour": 500\}
    """
}

fn with_site(starts_per_hour: Int = 6, story: fn()) {
  Peers.world.starts_per_hour = starts_per_hour
  scenarios.run(main, autostart: false, files: [("site.json", site_file(starts_per_hour))], story)
}

const keeper_command = "run --site site.json --state state"

fn is_pumping() -> Bool {
  Peers.catch_up()
  Peers.world.running() is not none
}

fn shut_down(keeper: HostProcess) {
  keeper.signal(:term)
  expect keeper.wait_for_exit(30s) == 143
}

test "it fills a low tank, and says so" {
  Peers.world.roofs[0].litres = 3900.0
  with_site(story: () => {
    keeper = start_command(keeper_command)
    wait(30m)
    expect Peers.world.history() == "P1>A" and Peers.world.roofs[0].litres > 8900.0
    expect keeper.stderr().contains("Starting P1 to fill A.")
    expect keeper.stderr().contains("Stopping P1: the tank is full.")
    shut_down(keeper)
  })
}

test "a signal stops the pump at once, and a kill stops it when its lease ends" {
  with_site(story: () => {
    first = start_command(keeper_command)
    wait(1m)
    expect is_pumping()
    shut_down(first)
    expect not is_pumping()

    second = start_command(keeper_command)
    wait(1m)
    expect is_pumping()
    second.signal(:kill)
    wait(30s)
    expect not is_pumping()
  })
}

test "a sensor that hangs, is old or talks nonsense stops the pump" {
  with_site(story: () => {
    keeper = start_command(keeper_command)
    wait(1m)
    expect is_pumping()
    match each(
      "",
      `{"litres":9,"age_seconds":600}`,
      `{"litres":9,"age_seconds":-9}`,
      `{"litres":-1}`,
      `{"litres":1e300}`,
      "<html>",
    ) {
      "" => set_peer("a", :stall)
      reply => Peers.replies["a"] = reply
    }

    wait(36s)
    expect not is_pumping() and keeper.stderr().contains("the tank's reading is stale")
    shut_down(keeper)
  })
}

test "another tank's hung sensor doesn't disturb a fill" {
  with_site(story: () => {
    set_peer("b", :stall)
    keeper = start_command(keeper_command)
    wait(5m)
    expect is_pumping() and Peers.world.history() == "P1>A"
    expect keeper.stderr().count("Can't read the sensor of B") == 1
    shut_down(keeper)
  })
}

test "power cuts and changes of date earn a pump no more starts" {
  with_site(starts_per_hour: 1, story: () => {
    for jump in [2h, -5h, 48h, 0s] {
      _ = start_command(keeper_command)
      wait(1m)
      power_loss()
      move_clock(jump)
    }

    expect Peers.world.history() == "P1>A P2>A"
  })
}

test "no pump starts while the ledger can't be saved" {
  with_site(story: () => {
    keeper = start_command(keeper_command)
    wait(10s)
    set_disk_fault(:full)
    wait(3m)
    expect Peers.world.history() == "" and keeper.stderr().count("No pump will start") == 1
    set_disk_fault(:ok)
    wait(1m)
    expect is_pumping()
    shut_down(keeper)
  })
}

test "whatever fails, no pump starts too often, and none is left running" {
  with_site(starts_per_hour: 1, story: () => {
    simulate(() => {
      keeper = start_command(keeper_command)
      wait(50s)
      keeper.signal(:kill)
    })

    wait(1m)
    expect not is_pumping()

    // The building fails the test if one of these keepers starts a pump again.
    for _ in 0..2 {
      keeper = start_command(keeper_command)
      wait(50s)
      shut_down(keeper)
    }

    expect not Peers.world.runs.is_empty()
  })
}

test "a second keeper refuses to start" {
  with_site(story: () => {
    keeper = start_command(keeper_command)
    wait(1m)
    second = run_command(keeper_command)
    expect second.exit_code == 1 and second.stderr.contains("another keeper")
    expect is_pumping()
    shut_down(keeper)
  })
}

test "a damaged ledger is neither trusted nor replaced" {
  with_site(story: () => {
    write_file("state/ledger.json", `{"faults": [`)
    result = run_command(keeper_command)
    expect result.exit_code == 1 and result.stderr.contains("damaged")
    expect read_file("state/ledger.json") == `{"faults": [`
  })
}

table Mistake | right: Str       | wrong: Str                                 | message: Str {
  marks       | "9000"           | "4000"                                     | "low_litres has to be less than full_litres"
  twins       | "P2"             | "P1"                                       | "two pumps have the same name"
  typo        | "reserve_litres" | "reserve_liters"                           | "reserve_lit"
  scheme      | "http:"          | "ftp:"                                     | "isn't an http or https URL"
  timing      | `"panel":`       | `"timing": {"poll_seconds": 11}, "panel":` | "at least 3 times"
}

test "a mistake in the site's file is refused" {
  with_site(story: () => {
    mistake = each(Mistake.all)
    write_file("site.json", site_file(6).replace(mistake.right, mistake.wrong))
    result = run_command(keeper_command)
    expect result.exit_code == 2 and result.stderr.contains(mistake.message)
  })
}
