// A simulated town behind a gateway. It checks the rules at each reduction that it carries out,
// from its own knowledge of the pipes, and shares no code with the keeper.
import json
import time
import server/scenarios { FakeResponse, PeerRequest, Peers }

pub const town_json = `
  {"time_zone": "UTC",
  "pace": {"step": 1, "poll_seconds": 10, "call_seconds": 5, "settle_seconds": 30, "stale_seconds": 40},
  "night": {"flow_until": "02:05", "prepare_from": "05:55"},
  "zones": [
    {"name": "trunk", "minimum": 20, "lowest": 56, "full": 60},
    {"name": "hill", "fed_by": ["trunk"], "minimum": 15, "lowest": 30, "full": 45},
    {"name": "harbor", "fed_by": ["trunk"], "minimum": 20, "lowest": 36, "full": 40}]}
  `

pub data District {
  minimum: F64,
  setting: F64,
  drop: F64,  // from the valve to the highest street
  revision: Int = 0,
  lowered_at: MonotonicTime? = none,
  gauge_stopped_at: MonotonicTime? = none,
}

pub shared type Waterworks {
  pub districts: Map<Text, District> = Map.of_pairs([
    ("trunk", District { minimum: 20, setting: 60, drop: 25 }),
    ("hill", District { minimum: 15, setting: 45, drop: 25 }),
    ("harbor", District { minimum: 20, setting: 40, drop: 5 }),
  ]),
  // While this is set, reductions hang in the network until `deliver_delayed`.
  pub delays_reductions: Bool = false,
  pub delayed: List<PeerRequest> = [],
}

pub Waterworks is Peers {
  fn respond(edit self, request: PeerRequest) -> FakeResponse {
    match request.route {
      ["GET", "zones", name, "gauge"] => @districts[name].gauge()
      ["GET", "zones", name, "valve"] => {
        District { setting, revision, .. } = @districts[name]
        FakeResponse { body: "\{\"setting\":{setting},\"revision\":{revision}}" }
      }
      ["POST", "zones", name, "valve", "raise"] => {
        edit district = @districts[name]
        district.setting = max(district.setting, target(request))
        district.revision += 1
        FakeResponse {}
      }
      ["POST", "zones", _, "valve", "lower"] if @delays_reductions => {
        @delayed.push(request)
        FakeResponse { status: 504, delay_ms: 60_000 }
      }
      ["POST", "zones", name, "valve", "lower"] => @lower(name, request)
      else => FakeResponse { status: 404 }
    }
  }
}

pub fn Waterworks.deliver_delayed(edit self) {
  for request in replace(edit @delayed, []) { _ = @lower(request.route[2], request) }
}

fn target(request: PeerRequest) -> F64 {
  json.parse(request.body).at("to").float() catch e { panic("a command has a target: {e}") }
}

fn District.gauge(self) -> FakeResponse {
  now = Clock.monotonic()
  age = (now - (@gauge_stopped_at else now)).float_seconds()
  pressure = @setting - @drop
  FakeResponse {
    body: "\{\"pressure\":{pressure},\"flow\":{pressure / 10.0},\"age_seconds\":{age}}",
  }
}

fn Waterworks.lower(edit self, name: Str, request: PeerRequest) -> FakeResponse {
  expiry = time.parse(request.text_at("expires_at")) else panic("a reduction has an expiry")
  if request.at > expiry or request.int_at("if_revision") != @districts[name].revision {
    return FakeResponse { status: 409 }
  }

  now = Clock.monotonic()
  expect 0.0 < @districts[name].setting - target(request) <= 1.0
  @districts[name].setting = target(request)
  for other, district in @districts {
    is_fed = other == name or name == "trunk"
    if is_fed { expect district.setting - district.drop >= district.minimum }
    if is_fed and district.gauge_stopped_at is some(stop) { expect now - stop <= 40s }
    if (is_fed or other == "trunk") and district.lowered_at is some(earlier) {
      expect now - earlier >= 30s
    }
  }

  @districts[name].revision += 1
  @districts[name].lowered_at = now
  FakeResponse {}
}
