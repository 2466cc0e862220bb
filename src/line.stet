// The production line at one moment: its stations in order, and the bins between them.
import server/store
import ./bins { Bin, Pace, Parts }
import ./flow
import ./names { Name }
import ./refusal { Refusal }

pub const max_stations = 200

pub data Station { name: Name, pace: Pace }
pub data BinDescription { count: Parts, capacity: Parts }

// A station's two bins.
pub type Side = input | output

pub type Line {
  pub readonly stations: List<Station>,
  pub readonly bins: List<Bin>,  // bins[i] is between stations i and i + 1.
  pub readonly slowest_pace: Pace,
}
  claim @bins.size + 1 == @stations.size <= max_stations
  claim every station in @stations { station.pace <= @slowest_pace }
  claim any station in @stations { station.pace == @slowest_pace }
  claim every bin in @bins { bin.work_per_part == @slowest_pace }

pub Line is store.Row

pub fn describe(stations: [Station], between: [BinDescription]) -> Line {
  require stations.size == between.size + 1
  claim if succeeds {
    result.stations == stations and every i in 0..between.size {
      result.bins[i].holds(between[i].count)
        and result.bins[i].count() == between[i].count
        and result.bins[i].capacity == between[i].capacity
    }
  }

  if stations.size > max_stations { fail Refusal.too_many_stations }
  if Set.of(stations.map(station => station.name)).size < stations.size { fail Refusal.same_name }

  slowest = stations.max_by(station => station.pace) else panic("there's at least one station")
  bins = between.map(
    bin => Bin.holding(bin.count, bin.capacity, slowest.pace) else fail Refusal.overfull
  )
  Line { stations: copy stations, bins, slowest_pace: slowest.pace }
}

pub fn Line.position_of(self, name: Str) -> Size? {
  claim match result {
    some(position) => position < @stations.size and @stations[position].name == name
    none => every station in @stations { station.name != name }
  }

  @stations.find_where(station => station.name == name)
}

// Whether bin `index` is on this side of the station at `position`. A station takes its parts from
// its input, so that's the bin which leads to it.
pub spec fn is_beside(index: Int, position: Int, side: Side) -> Bool {
  (filled_by, emptied_by) = (index, index + 1)
  match side {
    :input => emptied_by == position
    :output => filled_by == position
  }
}

// Replaces the forecast for one of a station's bins with what somebody has counted.
pub fn Line.recount(edit self, position: Size, side: Side, count: Parts) {
  // A count is taken exactly when the station has such a bin, and the bin can hold that many.
  claim succeeds
    == any i, bin in old @bins { is_beside(i, position, side) and count <= bin.capacity }

  // It lands in that bin, and nothing else changes.
  claim @stations == old @stations
  claim every i, bin in old @bins {
    if succeeds and is_beside(i, position, side) {
      @bins[i].holds(count) and @bins[i].capacity == bin.capacity
    } else {
      @bins[i] == bin
    }
  }

  index = if side is :input { position - 1 } else { position }
  bin = @bins.get(index) else fail Refusal.no_bin
  @bins[index] = Bin.holding(count, bin.capacity, bin.work_per_part) else fail Refusal.overfull
}

// ## Forecasts

// How much work each station would do in this time if it were never starved or blocked.
fn Line.unhindered_work(self, is_stopped: [Bool], ms: Int) -> List<i128> {
  require is_stopped.size == @stations.size, ms >= 0
  claim result.size == @stations.size
  claim every i in 0..result.size {
    if is_stopped[i] {
      result[i] == 0
    } else if @is_slowest(i) {
      result[i] == ms
    } else {
      result[i] >= ms
    }
  }

  List.filled_by(@stations.size, i => {
    if is_stopped[i] { i128(0) } else { i128(ms) * @slowest_pace / @stations[i].pace }
  })
}

// Returns the line after this many milliseconds, in which these stations are stopped.
pub fn Line.after(self, is_stopped: [Bool], ms: Int) -> Line {
  require is_stopped.size == @stations.size, ms >= 0

  // However far ahead it looks, a forecast has every bin between empty and the capacity that it
  // was described with.
  claim result.stations == @stations
  claim every i in 0..@bins.size { 0 <= result.bins[i].count() <= @bins[i].capacity }

  Line { ..self, bins: flow.bins_after(@bins, @unhindered_work(is_stopped, ms)) }
}

// ## Time to harm

fn Line.is_slowest(self, position: Size) -> Bool { @stations[position].pace == @slowest_pace }

// Returns how many milliseconds this station can stay stopped before it idles a slowest machine,
// if every other station runs.
pub fn Line.time_to_harm(self, stopped: Size) -> Int {
  require stopped < @stations.size
  claim every i in 0..@stations.size {
    if @is_slowest(i) { result <= flow.slack(@bins, stopped, i) }
  }

  claim any i in 0..@stations.size { @is_slowest(i) and result == flow.slack(@bins, stopped, i) }

  slacks = flow.slacks_from(@bins, stopped)
  var soonest = @stations.find_where(station => station.pace == @slowest_pace)
    else panic("some station is the slowest")
  for i in 0..slacks.size {
    if @is_slowest(i) and slacks[i] < slacks[soonest] { soonest = i }
  }

  slacks[soonest]
}

// **The time to harm is true.** In a forecast, the slowest machines work without a pause for just
// as long as no stopped station has run out of time. Only the prover calls this.
pub fn time_to_harm_is_true(line: Line, is_stopped: [Bool], ms: Int) -> ProofOnly<Bool> {
  require is_stopped.size == line.stations.size, ms >= 0
  claim result

  times = List.filled_by(is_stopped.size, i => line.time_to_harm(i))
  done = flow.work_done(line.bins, line.unhindered_work(is_stopped, ms))
  spec none_idle = every i in 0..done.size {
    if line.is_slowest(i) { done[i] == ms }
  }

  spec all_in_time = every i in 0..done.size {
    if is_stopped[i] { ms <= times[i] }
  }

  proof_only(none_idle == all_in_time)
}
