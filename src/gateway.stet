// Calls the gateway through which all gauges and valves are reached. README.md has its protocol.
import error
import json { Json }
import settings
import time
import web
import ./network { Flow, Level, LitersPerSecond, Meters, Pressure }
import ./readings { Position, Reading }

pub type Gateway { api: web.Client }

// Instruments send as many decimal places as they like, so these are read as floats.
data GaugeReply is Json { pressure: F64, age_seconds: Age, flow: json.RawJson? }
data ValveReply is Json { setting: F64, revision: Int }

type Age = time.Seconds where it >= 0s, "can't be negative"

data Reduction is Json { to: Level, if_revision: Int, expires_at: Moment }
data Increase is Json { to: Level }

pub fn Gateway.from_env(timeout: Duration) -> Gateway {
  url = settings.url("GATEWAY_URL") else fail settings.invalid("GATEWAY_URL", "it isn't set")
  auth = if settings.has("GATEWAY_TOKEN") {
    web.bearer_from_env("GATEWAY_TOKEN", url)
  } else {
    none
  }

  Gateway { api: web.Client { site: web.site(url), auth, timeout } }
}

pub fn Gateway.read_gauge(self, zone: Str) -> Reading {
  // A reading is dated by the age that the gateway gives it.
  claim if succeeds {
    last web.Client.get_json<GaugeReply> returned reply
      and any Clock.monotonic returned asked_at { result.taken_at == asked_at - reply.age_seconds }
  }

  // Counting the age from before the call means that a slow reply can't make a reading look newer.
  asked_at = Clock.monotonic()
  reply = @api.get_json<GaugeReply>("/zones/{zone}/gauge")
  meters = Meters.from_float(reply.pressure, :floor) else fail out_of_range("pressure")
  pressure = Pressure.of(meters) else fail out_of_range("pressure")
  Reading { pressure, taken_at: asked_at - reply.age_seconds, flow: reply.usable_flow() }
}

// A broken flow meter mustn't cost a zone its pressure reading. The report shows the gap.
fn GaugeReply.usable_flow(self) -> Flow? {
  number = try json.try_decode<F64>((try @flow).text())
  Flow.of(try LitersPerSecond.from_float(number, :half_even))
}

pub fn Gateway.read_valve(self, zone: Str) -> Position {
  // Rule 3 rests on the revision's being the gateway's own.
  claim if succeeds {
    last web.Client.get_json<ValveReply> returned reply and result.revision == reply.revision
  }

  reply = @api.get_json<ValveReply>("/zones/{zone}/valve")
  meters = Meters.from_float(reply.setting, :half_even) else fail out_of_range("setting")
  setting = Level.of(meters) else fail out_of_range("setting")
  Position { setting, revision: reply.revision }
}

fn out_of_range(field: Str) -> error.Error { error.other("the {field} is out of range") }

// The gateway refuses this once it has expired, or if the valve has had any command since it was
// read.
pub fn Gateway.lower(self, zone: Str, to: Level, if_revision: Int, expires_at: Moment) {
  claim before web.Client.post(_, _, body, _) {
    body is :json(sent) and sent == json.encode(Reduction { to, if_revision, expires_at })
  }

  claim if succeeds { web.Client.post returned _ }

  body = json.encode(Reduction { to, if_revision, expires_at })
  _ = @api.post("/zones/{zone}/valve/lower", :json(body))
}

// This never lowers a valve, so it does no harm if it arrives late or twice.
pub fn Gateway.raise(self, zone: Str, to: Level) {
  claim before web.Client.post(_, _, body, _) {
    body is :json(sent) and sent == json.encode(Increase { to })
  }

  claim if succeeds { web.Client.post returned _ }

  _ = @api.post("/zones/{zone}/valve/raise", :json(json.encode(Increase { to })), :repeatable)
}
