// The line as time passes. It's saved as it was at one moment, and forecast from there.
part of state

data Floor { line: Line, as_of: Moment }

// Whether this is the saved line at that time, with just the stations that have open calls stopped.
spec fn State.forecasts(self, line: Line, time: Moment) -> Bool {
  floor = @floor else return false
  is_stopped = floor.line.stations.map(station => @has_call_at(station.name))
  floor.line.becomes(
    line,
    is_stopped,
    if time < floor.as_of { 0 } else { (time - floor.as_of).ms() },
  )
}

pub fn State.is_on_the_line(self, station: Name) -> Bool {
  claim result == @has_station(station)

  @floor is some(floor) and floor.line.position_of(station) is not none
}

// The line as it will be at this time, if no station stops or starts until then.
pub fn State.line_at(self, time: Moment) -> Line {
  claim if @floor is none { fails } else { succeeds and @forecasts(result, time) }

  floor = @floor else fail Refusal.no_line

  // If the machine's clock was set back, no time has passed.
  elapsed = max(time - floor.as_of, 0s)
  floor.line.after(floor.line.stations.map(station => @is_stopped(station.name)), elapsed.ms())
}

// Whether the saved line is what `earlier` forecast for this time, and is timed from then.
spec fn State.has_caught_up(self, earlier: State, now: Moment) -> Bool {
  @floor is some(floor) and floor.as_of == now and earlier.forecasts(floor.line, now)
}

// Call this just before a station stops or starts, or the forecast would backdate that.
fn State.catch_up(edit self, now: Moment) { @floor = Floor { line: @line_at(now), as_of: now } }

pub fn State.set_line(edit self, take line: Line, now: Moment) {
  claim if succeeds { @is_ready_to_settle(old self, now) }
  claim succeeds == every (_, call) in @calls.entries() {
    if call.station is some(name) { (old line).has_station(name) }
  }

  claim if succeeds { @floor == some(Floor { line: old line, as_of: now }) }

  for call in @calls.all().values() {
    if call.station is some(name) and line.position_of(name) is none { fail Refusal.station_in_use }
  }

  @floor = Floor { line, as_of: now }
}

// Takes what was counted at a station. Its other bins are left to the forecast.
pub fn State.recount(edit self, station: Name, counts: [(Side, Parts)], now: Moment) {
  claim identical(self, State { ..old self, floor: @floor })
  claim if succeeds { @is_ready_to_settle(old self, now) }
  claim if (old self).line_at(now) returns forecast {
    match forecast.position_of(station) {
      none => fails
      some(position) => succeeds
          == (every (side, count) in counts { forecast.can_hold(position, side, count) })
        and if succeeds {
          @floor is some(floor)
            and floor.as_of == now
            and floor.line.is_recount_of(forecast, position, counts)
        }
    }
  }

  var line = @line_at(now)
  position = line.position_of(station) else fail Refusal.no_station
  spec forecast = line
  for done, (side, count) in counts {
    invariant line.is_recount_of(forecast, position, counts[..done])

    line.recount(position, side, count)
  }

  @floor = Floor { line, as_of: now }
}
