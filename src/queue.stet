// The open calls as they stand at one moment, each with its time to harm.
part of state

// Whether the ticket is an open call's, with the time to harm of its own station on this line.
spec fn State.is_ticket(self, ticket: Ticket, line: Line) -> Bool {
  @names_call(ticket)
    and if ticket.time_to_harm is some(ms) {
      any position, station in line.stations {
        ticket.station == some(station.name) and line.is_time_to_harm(position, ms)
      }
    }
}

// Whether the ticket is an open call's, and has a time to harm just if that has a station.
spec fn State.names_call(self, ticket: Ticket) -> Bool {
  @calls.row(ticket.id) is some(call)
    and ticket.station == call.station
    and ticket.need == call.need
    and (ticket.time_to_harm is none) == (call.station is none)
}

// The open calls, with the most urgent first.
pub fn State.queue(self, now: Moment) -> List<Ticket> {
  // It lists every open call, once, and nothing else.
  claim if @calls_are_on_the_line() {
    every id: CallId {
      if @calls.row(id) is not none {
        any ticket in result { ticket.id == id }
      }
    }
  }

  claim triage.has_no_repeats(result)
  claim every ticket in result { @names_call(ticket) }

  // Each has its own station's time to harm, by the forecast for now.
  claim if @line_at(now) returns line {
    every ticket in result { @is_ticket(ticket, line) }
  }

  claim every i in 0..result.size {
    every j in i + 1..result.size { triage.comes_before(result[i], result[j]) }
  }

  if @calls.size() == 0 { return [] }
  var tickets = @tickets_at(none, none)
  if @floor is none { return triage.in_order(tickets) }
  line = @line_at(now) catch _ { panic("there's a line") }

  for position, station in line.stations {
    invariant every ticket in tickets { @is_ticket(ticket, line) }
    invariant every ticket in tickets {
      ticket.station is none
        or any i in 0..position { ticket.station == some(line.stations[i].name) }
    }

    invariant triage.has_no_repeats(tickets)
    invariant every id: CallId {
      if @calls.row(id) is some(call)
          and (call.station is none
            or any i in 0..position { call.station == some(line.stations[i].name) }) {
        any ticket in tickets { ticket.id == id }
      }
    }

    if @is_stopped(station.name) {
      tickets += @tickets_at(station.name, line.time_to_harm(position))
    }
  }

  triage.in_order(tickets)
}

fn State.tickets_at(self, station: Name?, time_to_harm: Int?) -> List<Ticket> {
  claim every ticket in result {
    @calls.row(ticket.id) is some(call)
      and call.station == station
      and ticket == Ticket { id: ticket.id, station, need: call.need, time_to_harm }
  }

  claim every id: CallId {
    if @calls.row(id) is some(call) and call.station == station {
      any ticket in result { ticket.id == id }
    }
  }

  claim triage.has_no_repeats(result)

  at_station = @calls.all_with_key(it => it.station, place_word(station)).to_list()
  at_station.map(((id, call)) => Ticket { id, station, need: call.need, time_to_harm })
}

pub fn State.ticket(self, id: CallId, now: Moment) -> Ticket {
  claim result.id == id and @names_call(result)
  claim if @line_at(now) returns line { @is_ticket(result, line) }

  call = @calls.get(id) else panic("the call is open")
  station = call.station
    else return Ticket { id, station: none, need: call.need, time_to_harm: none }
  line = @line_at(now) catch _ { panic("the call has a station, so there's a line") }
  position = line.position_of(station) else panic("a call's station stays on the line")
  Ticket { id, station, need: call.need, time_to_harm: line.time_to_harm(position) }
}
