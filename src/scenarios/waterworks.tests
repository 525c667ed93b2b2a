// A simulated town behind a gateway. It checks the rules at each reduction that it carries out,
// from its own knowledge of the pipes, and shares no code with the keeper.
import json
import time
import server/scenarios { FakeResponse, PeerRequest, Peers }

// No test's town is lowered by a larger step, or on an older reading.
const step = 1.0
const stale_after = 40s

pub data District {
  fed_by: List<Text> = [],
  minimum: F64,
  full: F64,
  setting: F64,
  drop: F64,  // from the valve to the highest street
  // If not, its own valve makes up for any trimming upstream.
  loses_upstream_steps: Bool = false,
  settles_in: Duration,
  revision: Int = 0,
  lowered_at: MonotonicTime? = none,
  last_step: F64 = 0,
  is_burning: Bool = false,  // from when a firefighting request is confirmed
  garbles_setting: Bool = false,
  refuses_raises: Bool = false,
  is_jammed: Bool = false,   // The gateway accepts its commands, and they move nothing.
  gauge_age: Duration = 0s,  // of its readings, as the gateway is asked for one
  gauge_reply_ms: Int = 0,
  valve_reply_ms: Int = 0,
  refusal_reply_ms: Int = 0,
  wavers_by: F64 = 0,  // Once it's trimmed, the valve reads this much high and low in turn.
  valve_reads: Int = 0,
  refusals: Int = 0,
  garbled_flow: Text? = none,  // the JSON that a broken meter gives in place of the flow
  gauge_stopped_at: MonotonicTime? = none,
  gauge_stuck_at: F64? = none,  // It shows this pressure, with a fresh age.
}

pub shared type Waterworks {
  pub districts: Map<Text, District> = Map(),
  pub call_limit: Duration = 0s,  // the longest that a reduction may take to expire
  // Each reduction that was carried out, and its valve.
  pub steps: List<(Text, Moment)> = [],
  pub is_reference_night: Bool = false,
  // While this is set, reductions hang in the network until `deliver_delayed`.
  pub delays_reductions: Bool = false,
  pub delayed: List<PeerRequest> = [],
}

pub Waterworks is Peers {
  fn respond(edit self, request: PeerRequest) -> FakeResponse {
    expect request.header("authorization") == "Bearer sesame"
    match request.route {
      ["GET", "zones", name, "gauge"] => @gauge(name)
      ["GET", "zones", name, "valve"] if @districts[name].garbles_setting => {
        FakeResponse { body: `{"setting":-1,"revision":0}` }
      }
      ["GET", "zones", name, "valve"] => {
        @districts[name].valve_reads += 1
        District { revision, valve_reply_ms, .. } = @districts[name]
        setting = @districts[name].shown_setting()
        FakeResponse {
          body: "\{\"setting\":{setting},\"revision\":{revision}}",
          delay_ms: valve_reply_ms,
        }
      }
      ["POST", "zones", name, "valve", "raise"] if @districts[name].refuses_raises => {
        @districts[name].refusals += 1
        FakeResponse { status: 409, delay_ms: @districts[name].refusal_reply_ms }
      }
      ["POST", "zones", name, "valve", "raise"] => {
        edit district = @districts[name]
        if not district.is_jammed { district.setting = max(district.setting, target(request)) }
        district.revision += 1
        FakeResponse {}
      }
      ["POST", "zones", _, "valve", "lower"] if @delays_reductions => {
        @delayed.push(request)
        FakeResponse { status: 504, delay_ms: 60_000 }
      }
      ["POST", "zones", name, "valve", "lower"] => @lower(name, request)
      else => FakeResponse { status: 404 }
    }
  }
}

pub fn Waterworks.deliver_delayed(edit self) {
  for request in replace(edit @delayed, []) { _ = @lower(request.route[2], request) }
}

fn target(request: PeerRequest) -> F64 {
  json.parse(request.body).at("to").float() catch e { panic("a command has a target: {e}") }
}

// The zone's own valve, and every other whose water can reach it.
pub fn Waterworks.valves_above(self, zone: Str) -> Set<Text> {
  var found = Set<Text>()
  found.add(zone)
  for _ in 0..@districts.size {
    for name, district in @districts {
      if found.has(name) { found.extend(district.fed_by) }
    }
  }

  found
}

fn Waterworks.valves_felt(self, zone: Str) -> List<Text> {
  if @districts[zone].loses_upstream_steps { @valves_above(zone).keys() } else { [copy zone] }
}

// What the highest street has once the pipes have settled.
pub fn Waterworks.pressure(self, zone: Str) -> F64 {
  trimmed = @valves_felt(zone).sum(name => @districts[name].full - @districts[name].setting)
  @districts[zone].full - @districts[zone].drop - trimmed
}

fn District.shown_setting(self) -> F64 {
  if @setting == @full { return @setting }
  if @valve_reads % 2 == 0 { @setting + @wavers_by } else { @setting - @wavers_by }
}

fn District.read_at(self) -> MonotonicTime {
  (@gauge_stopped_at else Clock.monotonic()) - @gauge_age
}

// A step takes as long to reach a zone as the slowest zone on its way needs.
fn Waterworks.delay(self, valve: Str, zone: Str) -> Duration {
  var longest = 0s
  for name in @valves_above(zone) {
    if @valves_above(name).has(valve) { longest = max(longest, @districts[name].settles_in) }
  }

  longest
}

// A valve that makes up for the steps upstream is two centimeters out after every other one.
fn Waterworks.flicker(self, zone: Str) -> F64 {
  if @districts[zone].loses_upstream_steps { return 0.0 }
  path = @valves_above(zone)
  if @steps.count(((valve, _)) => valve != zone and path.has(valve)) % 2 == 0 { 0.0 } else { 0.02 }
}

// A gauge shows nothing of a step until the very end of its settling period.
fn Waterworks.gauge(self, zone: Str) -> FakeResponse {
  read_at = @districts[zone].read_at()
  var pressure = @pressure(zone)
  for name in @valves_felt(zone) {
    if @districts[name].lowered_at is some(lowered) and read_at - lowered < @delay(name, zone) {
      pressure += @districts[name].last_step
    }
  }

  flow = @districts[zone].garbled_flow else "{pressure / 10.0}"
  pressure = @districts[zone].gauge_stuck_at else (pressure + @flicker(zone))
  age = (Clock.monotonic() - read_at).float_seconds()
  FakeResponse {
    body: "\{\"pressure\":{pressure},\"flow\":{flow},\"age_seconds\":{age}}",
    delay_ms: @districts[zone].gauge_reply_ms,
  }
}

fn Waterworks.lower(edit self, name: Str, request: PeerRequest) -> FakeResponse {
  expect not @is_reference_night
  expiry = time.parse(request.text_at("expires_at")) else panic("a reduction has an expiry")
  if request.at > expiry or request.int_at("if_revision") != @districts[name].revision {
    return FakeResponse { status: 409 }
  }

  if @districts[name].is_jammed {
    @districts[name].revision += 1
    return FakeResponse {}
  }

  now = Clock.monotonic()
  size = @districts[name].setting - target(request)
  expect 0.0 < size <= step and expiry - request.at <= @call_limit
  @districts[name].setting = target(request)
  for zone, district in @districts {
    path = @valves_above(zone)
    if not path.has(name) { continue }
    expect @pressure(zone) >= district.minimum and not district.is_burning
    expect now - district.read_at() <= stale_after
    for valve in path {
      if @districts[valve].lowered_at is some(earlier) {
        expect now - earlier >= @delay(valve, zone)
      }
    }
  }

  edit lowered = @districts[name]
  lowered.revision += 1
  lowered.lowered_at = now
  lowered.last_step = size
  @steps.push((name, request.at))
  FakeResponse {}
}
