// Who is connected. It isn't saved, so after a restart nobody is.
import tasks
import ./names { Name }

pub const someone_left = tasks.Notify.new()

pub shared port Presence = Connections { add, remove, names }

pub type Connections { people: Map<Int, Name> = Map(), last_id: Int = 0 }

pub fn new() -> Connections { Connections {} }

// Its person counts as connected until it's dropped, however the connection ends.
pub unique type Visit { id: Int } cleanup Presence.remove(id)

pub fn Connections.add(edit self, name: Name) -> Visit {
  @last_id += 1
  @people[@last_id] = name
  Visit { id: @last_id }
}

pub fn Connections.remove(edit self, id: Int) {
  _ = @people.swap_remove(id)
  someone_left.wake_all()
}

pub fn Connections.names(self) -> Set<Name> { Set.of(@people.values()) }
