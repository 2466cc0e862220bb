// A slow model of the factory, for the random shifts to compare the relay with. It shares no code
// with the relay and knows nothing of work or slack. It moves parts a tick at a time, and finds a
// time to harm by stopping the station and watching.
//
// Stock is in sixths of a part, so that a station makes a whole number of them in each tick.

pub const tick = 10s

pub type Where = saw | drill | press | paint
pub type Trade = electrical | mechanical | safety

pub table Tempo | seconds: Int {
  brisk         | 10
  quick         | 20
  steady        | 30
  slow          | 60
}

pub data Machine { place: Where, tempo: Tempo }
pub data Store { sixths: Int, capacity: Int }
pub data OpenCall { id: Int, place: Where?, trade: Trade, callers: List<Text>, held_ticks: Int = 0 }

pub data Model {
  machines: List<Machine>,
  stores: List<Store>,
  calls: List<OpenCall> = [],
  calls_placed: Int = 0,
}

// The line of harness.factory.
pub fn Model.new() -> Model {
  Model {
    machines: [
      Machine { place: :saw, tempo: :quick },
      Machine { place: :drill, tempo: :steady },
      Machine { place: :press, tempo: :slow },
      Machine { place: :paint, tempo: :steady },
    ],
    stores: [
      Store { sixths: 6 * 6, capacity: 10 },
      Store { sixths: 6 * 4, capacity: 20 },
      Store { sixths: 6 * 5, capacity: 8 },
    ],
  }
}

// Every machine that isn't stopped tries to make its share, and then they give some back until no
// store is below empty or above full. Returns what each one made.
fn run_tick(machines: [Machine], edit stores: List<Store>, stopped: [Where]) -> List<Int> {
  var made = machines.map(each => if stopped.has(each.place) { 0 } else { 60 / each.tempo.seconds })
  for _ in machines {
    for i, store in stores {
      while store.sixths + made[i] - made[i + 1] < 0 { made[i + 1] -= 1 }
      while store.sixths + made[i] - made[i + 1] > 6 * store.capacity { made[i] -= 1 }
    }
  }

  for i in 0..stores.size { stores[i].sixths += made[i] - made[i + 1] }

  made
}

pub fn Model.wait(edit self, ticks: Int) {
  stopped = @calls.filter_map(call => call.place)
  for _ in 0..ticks { _ = run_tick(@machines, edit @stores, stopped) }
  for edit call in @calls { call.held_ticks = max(call.held_ticks - ticks, 0) }
}

// Stops just this station, and runs the line until a slowest machine falls short. The answer is to
// the nearest second.
pub fn Model.seconds_to_harm(self, place: Where) -> Int {
  pace = @machines.map(each => each.tempo.seconds).max() else panic("the line has no machines")
  var stores = copy @stores, sixths = 0
  loop {
    made = run_tick(@machines, edit stores, [place])
    var least = 60 / pace
    for i, machine in @machines {
      if machine.tempo.seconds == pace { least = min(least, made[i]) }
    }

    sixths += least
    if least < 60 / pace { return (sixths * pace + 3) / 6 }
  }
}

pub fn Model.position_of(self, place: Where) -> Int? {
  @machines.find_where(each => each.place == place)
}

// Returns the refusal's word if the count can't be right.
pub fn Model.count(edit self, place: Where, is_input: Bool, count: Int) -> Text? {
  position = @position_of(place) else return "no_station"
  edit store = @stores.get(if is_input { position - 1 } else { position }) else return "no_bin"
  if count > store.capacity { return "overfull" }
  store.sixths = 6 * count
  none
}

// Returns the number of the call, which may have been open already. A call with no place is its
// caller's alone.
pub fn Model.call(edit self, caller: Str, place: Where?, trade: Trade) -> Int {
  for edit call in @calls {
    if call.place == place
        and call.trade == trade
        and (place is not none or call.callers.has(caller)) {
      _ = call.callers.push_unique(caller)
      return call.id
    }
  }

  @calls_placed += 1
  @calls.push(OpenCall { id: @calls_placed, place, trade, callers: [caller] })
  @calls_placed
}

pub fn Model.is_open(self, id: Int) -> Bool { @calls.any(call => call.id == id) }

pub fn Model.callers_of(self, id: Int) -> List<Text> {
  @calls.first_where(call => call.id == id)?.callers else []
}

pub fn Model.is_danger(self, id: Int?) -> Bool {
  @calls.any(call => some(call.id) == id and call.trade is :safety)
}

// Returns the refusal's word if the call can't be passed or held.
pub fn Model.why_not_movable(self, id: Int) -> Text? {
  if not @is_open(id) { "no_call" } else if @is_danger(id) { "safety_call" } else { none }
}

// Returns the refusal's word if the call can't be passed to that trade.
pub fn Model.pass(edit self, id: Int, trade: Trade, is_anyones: Bool) -> Text? {
  if trade is :safety { return "not_a_skill" }
  if @why_not_movable(id) is some(refusal) { return refusal }

  at = @calls.find_where(call => call.id == id) else panic("the call is open")
  if @calls.any(call => call.place == @calls[at].place and call.trade == trade) {
    return "already_called"
  }

  if not is_anyones { return "no_skill" }
  @calls[at].trade = trade
  none
}

// Returns the refusal's word if the call can't be held for that long.
pub fn Model.hold(edit self, id: Int, ticks: Int) -> Text? {
  if ticks == 0 { return "bad_time" }
  if @why_not_movable(id) is some(refusal) { return refusal }
  for edit call in @calls {
    if call.id == id { call.held_ticks = ticks }
  }

  none
}

// Returns the refusal's word if there's no hold to end.
pub fn Model.resume(edit self, id: Int) -> Text? {
  edit call = @calls.first_where(each => each.id == id) else return "no_call"
  if call.held_ticks == 0 { return "not_held" }
  call.held_ticks = 0
  none
}

// How QUEUE should end the line of a call that's held.
pub fn Model.hold_on(self, id: Int) -> Text? {
  call = try @calls.first_where(each => each.id == id and each.held_ticks > 0)
  "held {(tick * call.held_ticks).seconds()}s"
}

pub fn Model.close(edit self, id: Int) { @calls.retain(call => call.id != id) }

// What follows LINE in the request that describes this line.
pub fn Model.description(self) -> Text {
  var words = List<Text>()
  for i, machine in @machines {
    words.push("{machine.place.name} {machine.tempo.seconds}s")
    if @stores.get(i) is some(store) { words.push("{store.sixths / 6}/{store.capacity}") }
  }

  words.join(" ")
}

// What FORECAST should list.
pub fn Model.forecast(self) -> List<Text> {
  var lines = List<Text>()
  for i, machine in @machines {
    status = if @calls.any(call => call.place == some(machine.place)) {
      "stopped"
    } else {
      "running"
    }

    seconds = @seconds_to_harm(machine.place)
    lines.push("station {machine.place.name} {machine.tempo.seconds}s {status} {seconds}s")
    if @stores.get(i) is some(store) { lines.push("bin {(store.sixths + 3) / 6}/{store.capacity}") }
  }

  lines
}

// What QUEUE should list, up to who has each call. Two times that differ do so by over a second, so
// rounding them can't make a tie.
pub fn Model.queue(self) -> List<Text> {
  dangers = @calls.filter(call => call.trade is :safety)
  breakdowns = @calls
    .filter(call => call.trade is not :safety)
    .sorted_by(call => @seconds_to_harm(call.place else panic("a breakdown has a place")))
  (dangers + breakdowns).map(call => match call.place {
    some(place) => "{call.id} {place.name} {call.trade.name} {@seconds_to_harm(place)}s"
    none => "{call.id} ? safety none"
  })
}
