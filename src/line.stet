// The production line at one moment: its stations in order, and the bins between them.
import server/store
import ./bins { Bin, Pace, Parts }
import ./flow
import ./names { Name }
import ./refusal { Refusal }

pub const max_stations = 200

pub data Station { name: Name, pace: Pace }
pub data BinDescription { count: Parts, capacity: Parts }

// A station's two bins.
pub type Side = input | output

pub type Line {
  pub readonly stations: List<Station>,
  pub readonly bins: List<Bin>,  // bins[i] is between stations i and i + 1.
  pub readonly slowest_pace: Pace,
}
  claim @bins.size + 1 == @stations.size <= max_stations
  claim every station in @stations { station.pace <= @slowest_pace }
  claim any station in @stations { station.pace == @slowest_pace }
  claim every bin in @bins { bin.work_per_part == @slowest_pace }
  // allow(slow-guard): there are 200 stations at most.
  claim every i in 0..@stations.size {
    every j in 0..i { @stations[i].name != @stations[j].name }
  }

pub Line is store.Row

pub fn describe(stations: [Station], between: [BinDescription]) -> Line {
  require stations.size == between.size + 1
  claim if succeeds {
    result.stations == stations and every i in 0..between.size {
      result.bins[i].holds(between[i].count)
        and result.bins[i].count() == between[i].count
        and result.bins[i].capacity == between[i].capacity
    }
  }

  if stations.size > max_stations { fail Refusal.too_many_stations }
  if Set.of(stations.map(station => station.name)).size < stations.size { fail Refusal.same_name }

  slowest = stations.max_by(station => station.pace) else panic("there's at least one station")
  bins = between.map(
    bin => Bin.holding(bin.count, bin.capacity, slowest.pace) else fail Refusal.overfull
  )
  Line { stations: copy stations, bins, slowest_pace: slowest.pace }
}

pub spec fn Line.has_station(self, name: Str) -> Bool {
  any station in @stations { station.name == name }
}

pub fn Line.position_of(self, name: Str) -> Size? {
  claim match result {
    some(position) => position < @stations.size and @stations[position].name == name
    none => not @has_station(name)
  }

  @stations.find_where(station => station.name == name)
}

// Whether bin `index` is on this side of the station at `position`. A station takes its parts from
// its input, so that's the bin which leads to it.
pub spec fn is_beside(index: Int, position: Int, side: Side) -> Bool {
  (filled_by, emptied_by) = (index, index + 1)
  match side {
    :input => emptied_by == position
    :output => filled_by == position
  }
}

// Whether the station has a bin on that side, which can hold that many.
pub spec fn Line.can_hold(self, position: Int, side: Side, count: Int) -> Bool {
  any i, bin in @bins { is_beside(i, position, side) and count <= bin.capacity }
}

// The last of a station's counts that's of bin `index`, if any is.
spec fn count_for(index: Int, position: Int, counts: [(Side, Parts)]) -> Int? {
  (side, count) = try counts.last()
  if is_beside(index, position, side) {
    count
  } else {
    count_for(index, position, counts[..counts.size - 1])
  }
}

// Whether this is `earlier` with these counts from one station, and with nothing else changed.
pub spec fn Line.is_recount_of(
  self,
  earlier: Line,
  position: Int,
  counts: [(Side, Parts)],
) -> Bool {
  @stations == earlier.stations and every i, bin in earlier.bins {
    @bins[i].capacity == bin.capacity and match count_for(i, position, counts) {
      some(count) => @bins[i].holds(count)
      none => @bins[i].stock == bin.stock
    }
  }
}

// Replaces the forecast for one of a station's bins with what somebody has counted.
pub fn Line.recount(edit self, position: Size, side: Side, count: Parts) {
  claim succeeds == (old self).can_hold(position, side, count)

  // The count lands in that bin, and nothing else changes.
  claim @stations == old @stations
  claim every i, bin in old @bins {
    if succeeds and is_beside(i, position, side) {
      @bins[i].holds(count) and @bins[i].capacity == bin.capacity
    } else {
      @bins[i] == bin
    }
  }

  index = if side is :input { position - 1 } else { position }
  bin = @bins.get(index) else fail Refusal.no_bin
  @bins[index] = Bin.holding(count, bin.capacity, bin.work_per_part) else fail Refusal.overfull
}

// ## Forecasts

// How much work a station would do in this time if it were never starved or blocked.
spec fn Line.own_work(self, is_stopped: [Bool], ms: Int, position: Int) -> Int {
  station = @stations.get(position) else return 0
  if is_stopped.get(position) == some(true) { 0 } else { ms * @slowest_pace / station.pace }
}

// How much it does in the line. It can get ahead of any station by its slack against that one, and
// it does the most that all of them allow.
spec fn Line.work(self, is_stopped: [Bool], ms: Int, position: Int) -> Int {
  @work_allowed(is_stopped, ms, position, @bins.size)
}

// The most that stations 0 to `last` all allow.
spec fn Line.work_allowed(self, is_stopped: [Bool], ms: Int, position: Int, last: Int) -> Int {
  claim every other in 0..=last {
    result <= @own_work(is_stopped, ms, other) + flow.slack(@bins, other, position)
  }

  claim last < 0 or any other in 0..=last {
    result == @own_work(is_stopped, ms, other) + flow.slack(@bins, other, position)
  }

  limit = @own_work(is_stopped, ms, last) + flow.slack(@bins, last, position)
  if last <= 0 {
    limit
  } else {
    min(limit, @work_allowed(is_stopped, ms, position, last - 1))
  }
}

// Whether `forecast` is this line after that time. Each bin has gained what the station before it
// made, and lost what the next one took.
pub spec fn Line.becomes(self, forecast: Line, is_stopped: [Bool], ms: Int) -> Bool {
  forecast.stations == @stations and every i, bin in @bins {
    forecast.bins[i].capacity == bin.capacity
      and forecast.bins[i].stock
        == bin.stock + @work(is_stopped, ms, i) - @work(is_stopped, ms, i + 1)
  }
}

fn Line.unhindered_work(self, is_stopped: [Bool], ms: Int) -> List<i128> {
  require is_stopped.size == @stations.size, ms >= 0
  claim result.size == @stations.size
  claim every i in 0..result.size { result[i] == @own_work(is_stopped, ms, i) }
  claim every i in 0..result.size {
    if is_stopped[i] {
      result[i] == 0
    } else if @is_slowest(i) {
      result[i] == ms
    } else {
      result[i] >= ms
    }
  }

  List.filled_by(@stations.size, i => {
    if is_stopped[i] { i128(0) } else { i128(ms) * @slowest_pace / @stations[i].pace }
  })
}

// Returns the line after this many milliseconds, in which these stations are stopped.
pub fn Line.after(self, is_stopped: [Bool], ms: Int) -> Line {
  require is_stopped.size == @stations.size, ms >= 0
  claim @becomes(result, is_stopped, ms)

  // However far ahead it looks, a forecast has every bin between empty and the capacity that it
  // was described with.
  claim result.stations == @stations
  claim every i in 0..@bins.size { 0 <= result.bins[i].count() <= @bins[i].capacity }

  Line { ..self, bins: flow.bins_after(@bins, @unhindered_work(is_stopped, ms)) }
}

// ## Time to harm

fn Line.is_slowest(self, position: Size) -> Bool { @stations[position].pace == @slowest_pace }

// Whether this is the least slack that any slowest machine has against the stopped station.
pub spec fn Line.is_time_to_harm(self, stopped: Int, ms: Int) -> Bool {
  (every i, station in @stations {
    if station.pace == @slowest_pace { ms <= flow.slack(@bins, stopped, i) }
  })
    and any i, station in @stations {
      station.pace == @slowest_pace and ms == flow.slack(@bins, stopped, i)
    }
}

// Returns how many milliseconds this station can stay stopped before it idles a slowest machine,
// if every other station runs.
pub fn Line.time_to_harm(self, stopped: Size) -> Int {
  require stopped < @stations.size
  claim @is_time_to_harm(stopped, result)

  slacks = flow.slacks_from(@bins, stopped)
  var soonest = @stations.find_where(station => station.pace == @slowest_pace)
    else panic("some station is the slowest")
  for i in 0..slacks.size {
    if @is_slowest(i) and slacks[i] < slacks[soonest] { soonest = i }
  }

  slacks[soonest]
}

// How much work a station did between two states of the line, going only by the bins. While one
// station is stopped, whatever another does comes out of the slack between them.
spec fn work_seen(before: Line, after: Line, stopped: Int, position: Int) -> Int {
  flow.slack(before.bins, stopped, position) - flow.slack(after.bins, stopped, position)
}

// A slowest machine works all the time, unless a stopped station holds it up.
pub proof fn only_stoppages_idle(line: Line, is_stopped: [Bool], ms: Int, slowest: Size) {
  require is_stopped.size == line.stations.size, ms >= 0
  require slowest < is_stopped.size, line.is_slowest(slowest)
  claim (line.work(is_stopped, ms, slowest) == ms) == every i in 0..is_stopped.size {
    if is_stopped[i] { ms <= flow.slack(line.bins, i, slowest) }
  }

  prove every i in 0..is_stopped.size {
    if is_stopped[i] {
      line.own_work(is_stopped, ms, i) == 0
    } else {
      line.own_work(is_stopped, ms, i) >= ms
    }
  }
}

proof fn bins_show_the_work(
  line: Line,
  is_stopped: [Bool],
  ms: Int,
  forecast: Line,
  from: Int,
  to: Int,
) {
  require line.becomes(forecast, is_stopped, ms)
  require 0 <= from <= line.bins.size, 0 <= to <= line.bins.size
  claim work_seen(line, forecast, from, to)
    == line.work(is_stopped, ms, to) - line.work(is_stopped, ms, from)
  decreases (to - from).abs()

  if from < to {
    bins_show_the_work(line, is_stopped, ms, forecast, from, to - 1)
  }

  if to < from {
    bins_show_the_work(line, is_stopped, ms, forecast, from, to + 1)
  }
}

// **The time to harm is true.** In a forecast, the slowest machines work without a pause for just
// as long as no stopped station has run out of time. Only the prover calls this.
// `stopped` is any one of those stations, against which the work is measured.
pub fn time_to_harm_is_true(
  line: Line,
  is_stopped: [Bool],
  stopped: Size,
  ms: Int,
) -> ProofOnly<Bool> {
  require is_stopped.size == line.stations.size, ms >= 0
  require stopped < is_stopped.size, is_stopped[stopped]
  claim result

  times = List.filled_by(is_stopped.size, i => line.time_to_harm(i))
  forecast = line.after(is_stopped, ms)
  prove every i in 0..times.size {
    if line.is_slowest(i) {
      (line.work(is_stopped, ms, i) == ms) == every j in 0..is_stopped.size {
        if is_stopped[j] { ms <= flow.slack(line.bins, j, i) }
      }
    }
  } by {
    only_stoppages_idle(line, is_stopped, ms, i)
  }

  // The stopped station does nothing, so the bins show all that the others do.
  prove line.work(is_stopped, ms, stopped) == 0
  prove every i in 0..times.size {
    work_seen(line, forecast, stopped, i) == line.work(is_stopped, ms, i)
  } by {
    bins_show_the_work(line, is_stopped, ms, forecast, stopped, i)
  }

  spec none_idle = every i in 0..times.size {
    if line.is_slowest(i) { work_seen(line, forecast, stopped, i) == ms }
  }

  spec all_in_time = every i in 0..times.size {
    if is_stopped[i] { ms <= times[i] }
  }

  // Until then, each stoppage's time counts down with the clock.
  time_left = forecast.time_to_harm(stopped)
  spec counts_down = if all_in_time { time_left == times[stopped] - ms }

  prove if all_in_time { none_idle }
  prove if none_idle { all_in_time }
  proof_only(none_idle == all_in_time and counts_down)
}
