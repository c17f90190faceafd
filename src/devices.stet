// The level sensors and the pump panel, which speak JSON over HTTP.
import error
import json { Json }
import settings
import system { Setting }
import time
import web
import ./keeper { Answer, Job, Order }
import ./site { Litres, Site, Timing }

fn connect(address: Setting, timing: Timing) -> web.Client {
  url = settings.parse_url(address) else fail error.other("{address} isn't an http or https URL")
  web.Client { site: web.site(url), timeout: timing.timeout() }
}

pub type Sensor { api: web.Client }
pub data Level { litres: Litres, age: Duration }

// A gateway that passes on a radio sensor's last value says how old that is.
data SensorReply is Json { litres: F64, age_seconds: time.Seconds = 0s }

pub fn Sensor.new(address: Setting, timing: Timing) -> Sensor {
  Sensor { api: connect(address, timing) }
}

pub fn Sensor.read(self) -> Level {
  reply = @api.request("/", web.Request { max_body: 1 << 16 }).parse_json<SensorReply>()
  litres = to_litres(reply.litres) else fail error.other("{reply.litres} litres is impossible")
  if reply.age_seconds < 0s { fail error.other("the reading is from the future") }
  Level { litres, age: reply.age_seconds }
}

fn to_litres(value: F64) -> Litres? { Litres.of(try value.floor().to_int()) }

pub type Panel { api: web.Client }

data RunRequest is Json { pump: Text, tank: Text, seconds: time.Seconds }

pub fn Panel.new(plan: Site) -> Panel { Panel { api: connect(plan.panel, plan.timing) } }

pub fn Panel.send(self, plan: Site, order: Order) -> Answer {
  sent = match order {
    // This one is never sent twice, since each copy could start the pump.
    :start(job) => @api.send("/start", web.Request { method: "POST", body: :json(body(plan, job)) })
    :keep(job) => @api.send("/keep", web.Request {
      method: "POST",
      body: :json(body(plan, job)),
      effect: :repeatable,
    })
    :stop => @api.send("/stop", web.Request { method: "POST", effect: :repeatable })
  }

  :response(response) = sent else return :unknown
  match response.status {
    200..=299 => :done
    409 => :refused
    else => :unknown
  }
}

fn body(plan: Site, job: Job) -> Text {
  json.encode(RunRequest {
    pump: plan.pumps[job.pump].name,
    tank: plan.tanks[job.tank].name,
    seconds: plan.timing.lease(),
  })
}
