// The level sensors and the pump panel, which speak JSON over HTTP.
import error
import json { Json }
import settings
import system { Setting }
import time
import web
import ./keeper { Answer, Job, Order, Vessel }
import ./site { Litres, Site, Timing }

// An address may hold a secret, so a failure names its owner instead.
fn connect(owner: Str, address: Setting, timing: Timing) -> web.Client {
  device = site_at(address) else {
    message = "the address of {owner} isn't an http or https URL, or has a user name, a password, "
      + "a fragment or a . or .. in its path"
    fail error.other(system.unquoted_line(message))
  }

  web.Client { site: device, timeout: timing.timeout() }
}

fn site_at(address: Setting) -> web.Site? {
  web.site(try settings.parse_url(address)) catch _ { return none }
}

pub type Sensor { vessel: Vessel, api: web.Client }
pub data Level { litres: Litres, age: Duration }

// A gateway that passes on a radio sensor's last value says how old that is.
data SensorReply is Json { litres: F64, age_seconds: time.Seconds = 0s }

pub fn Sensor.new(vessel: Vessel, owner: Str, address: Setting, timing: Timing) -> Sensor {
  Sensor { vessel, api: connect(owner, address, timing) }
}

pub fn Sensor.read(self) -> Level {
  claim if succeeds { result.age >= 0s }

  reply = @api.request("/", web.Request { max_body: 1 << 16 }).parse_json<SensorReply>()
  litres =
    to_litres(@vessel, reply.litres) else fail error.other("{reply.litres} litres is impossible")
  if reply.age_seconds < 0s { fail error.other("the reading is from the future") }
  Level { litres, age: reply.age_seconds }
}

// A dry tank's sensor may read a little under 0, but -1 is a common error code.
fn to_litres(vessel: Vessel, value: F64) -> Litres? {
  if vessel is :tank(_) and -50.0 <= value < 0.0 and value != -1.0 { return 0 }
  Litres.of(try value.floor().to_int())
}

expect to_litres(:cistern, 712.9) == 712 and to_litres(:cistern, -0.1) is none
expect to_litres(:cistern, 1e8) == 100_000_000 and to_litres(:cistern, 1e8 + 1.0) is none

pub type Panel { api: web.Client }

data RunRequest is Json { pump: Text, tank: Text, seconds: time.Seconds }

pub fn Panel.new(plan: Site) -> Panel {
  Panel { api: connect("the panel", plan.panel, plan.timing) }
}

spec fn asks_for(request: web.Request, plan: Site, job: Job) -> Bool {
  request.body is :json(text)
    and plan.pumps.get(job.pump) is some(pump)
    and plan.tanks.get(job.tank) is some(tank)
    and json.spells(text, RunRequest {
      pump: pump.name,
      tank: tank.name,
      seconds: plan.timing.stale,
    })
}

pub fn Panel.send(self, plan: Site, order: Order) -> Answer {
  // Each order is one call, and a call that runs a pump names the job and has a lease.
  claim web.Client.send.calls.size == 1
  claim before web.Client.send(_, path, request) {
    request.method == "POST" and match order {
      :start(job) =>
        path == "/start" and request.effect is :by_method and asks_for(request, plan, job)
      :keep(job) => path == "/keep" and asks_for(request, plan, job)
      :stop => path == "/stop"
    }
  }

  claim last web.Client.send returned sent
    and (result is :done) == (sent is :response(response) and 200 <= response.status <= 299)
    and (result is :refused) == (sent is :response(refusal) and refusal.status == 409)
    and (result is :unknown) == (sent is not :response(_))

  sent = match order {
    // This one is never sent twice, since each copy could start the pump.
    :start(job) => @api.send("/start", web.Request { method: "POST", body: :json(body(plan, job)) })
    :keep(job) => @api.send("/keep", web.Request {
      method: "POST",
      body: :json(body(plan, job)),
      effect: :repeatable,
    })
    :stop => @api.send("/stop", web.Request { method: "POST", effect: :repeatable })
  }

  :response(response) = sent else return :unknown
  match response.status {
    200..=299 => :done
    409 => :refused
    else => :error
  }
}

fn body(plan: Site, job: Job) -> Text {
  json.encode(RunRequest {
    pump: plan.pumps[job.pump].name,
    tank: plan.tanks[job.tank].name,
    seconds: plan.timing.lease(),
  })
}
