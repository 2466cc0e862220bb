// The order in which calls get help.
import ./names { Name }

// Calls are numbered in the order that they arrive, so a change of the clock can't reorder them.
pub type CallId = distinct Int

pub type Need = safety | skill(Name)

pub fn Need.word(self) -> Text {
  match self {
    :safety => "safety"
    :skill(name) => name
  }
}

// A danger at no known station is at "?", which can't be a station's name.
pub fn place_word(station: Name?) -> Text { station else "?" }

// An open call, as it stands at one moment. Its time to harm is in milliseconds. A danger at no
// known station has none.
pub data Ticket { id: CallId, station: Name?, need: Need, time_to_harm: Int? }
  where need is :safety or time_to_harm is not none

pub spec fn harms_sooner(a: Ticket, b: Ticket) -> Bool {
  a.time_to_harm is some(a_ms) and b.time_to_harm is some(b_ms) and a_ms < b_ms
}

// The order as SPEC.md gives it.
pub spec fn comes_before(a: Ticket, b: Ticket) -> Bool {
  if a.need is :safety {
    b.need is not :safety or a.id < b.id
  } else {
    b.need is not :safety
      and (harms_sooner(a, b) or (a.time_to_harm == b.time_to_harm and a.id < b.id))
  }
}

// The lower this is, the sooner a call is taken.
pub fn Ticket.rank(self) -> (Int, Int, Int) {
  if @need is :safety { (0, 0, Int(@id)) } else { (1, @time_left(), Int(@id)) }
}

// A breakdown's time to harm.
pub fn Ticket.time_left(self) -> Int { @time_to_harm else panic("a breakdown stops a station") }

pub spec fn has_no_repeats(tickets: [Ticket]) -> Bool { tickets.all_distinct(ticket => ticket.id) }

pub fn in_order(tickets: [Ticket]) -> List<Ticket> {
  claim is_permutation(result, tickets)
  claim if has_no_repeats(tickets) { has_no_repeats(result) }
  claim every i in 0..result.size {
    every j in i..result.size { not comes_before(result[j], result[i]) }
  }

  // Nobody in danger is listed after a mere breakdown.
  claim every i in 0..result.size {
    every j in i..result.size {
      if result[j].need is :safety { result[i].need is :safety }
    }
  }

  tickets.sorted_by(ticket => ticket.rank())
}
