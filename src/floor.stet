// The line as time passes. It's saved as it was at one moment, and forecast from there.
part of state

data Floor { line: Line, as_of: Moment }

// The line as it will be at this time, if no station stops or starts until then.
pub fn State.line_at(self, time: Moment) -> Line {
  floor = @floor else fail Refusal.no_line

  // If the machine's clock was set back, no time has passed.
  elapsed = max(time - floor.as_of, 0s)
  floor.line.after(floor.line.stations.map(station => @is_stopped(station.name)), elapsed.ms())
}

// Call this just before a station stops or starts, or the forecast would backdate that.
fn State.catch_up(edit self, now: Moment) { @floor = Floor { line: @line_at(now), as_of: now } }

pub fn State.set_line(edit self, take line: Line, now: Moment) {
  for call in @calls.all().values() {
    if line.position_of(call.station) is none { fail Refusal.station_in_use }
  }

  @floor = Floor { line, as_of: now }
}

// Takes what was counted at a station. Its other bins are left to the forecast.
pub fn State.recount(edit self, station: Name, counts: [(Side, Parts)], now: Moment) {
  var line = @line_at(now)
  position = line.position_of(station) else fail Refusal.no_station
  for (side, count) in counts { line.recount(position, side, count) }

  @floor = Floor { line, as_of: now }
}
