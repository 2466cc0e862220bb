import ./harness { factory, Factory, factory_with_tom_at_work }
import ./state { Event }

test "a forecast shows each station's time to harm, and each bin" {
  var relay = factory()
  expect relay.list("FORECAST") == [
    "station saw 20s running 600s",
    "bin 6/10",
    "station drill 30s running 240s",
    "bin 4/20",
    "station press 60s running 0s",
    "bin 5/8",
    "station paint 30s running 180s",
  ]
}

test "bins move with time, until somebody counts them" {
  var relay = factory()
  expect relay.bins("FORECAST 3m") == "9/10 7/20 2/8"
  relay.now += 3m
  relay.run("olga", "COUNT drill OUT=1 in=0")
  expect relay.bins("FORECAST") == "0/10 1/20 2/8"
  expect relay.bins("FORECAST 100000d") == "10/10 20/20 0/8"

  relay.now -= 1h
  expect relay.bins("FORECAST") == "0/10 1/20 2/8"
}

test "if a bin is counted twice, the last count stands, but both have to fit" {
  var relay = factory_with_tom_at_work()
  expect relay.send("omar", "COUNT drill out=9 OUT=2") == "OK"
  expect relay.bins("FORECAST") == "6/10 2/20 5/8"

  expect relay.send("omar", "CALL drill mechanical out=21 out=3") == "ERR overfull"
  expect relay.bins("FORECAST") == "6/10 2/20 5/8"
  expect relay.list("QUEUE") == ["1 saw mechanical 480s with tom"]
}

test "a bad description or count is refused, and changes nothing" {
  var relay = factory()
  (request, reply) = each(
    ("LINE", "ERR bad_arguments"),
    ("LINE saw 20s 1/2", "ERR bad_arguments"),
    ("LINE saw 20s press 1m", "ERR bad_count"),
    ("LINE Saw 20s", "ERR bad_name"),
    ("LINE saw 20", "ERR bad_time"),
    ("LINE saw 0s", "ERR bad_pace"),
    ("LINE saw 1500us", "ERR bad_pace"),
    ("LINE saw 25h", "ERR bad_pace"),
    ("LINE saw 20s 3/2 press 1m", "ERR overfull"),
    ("LINE saw 20s 1/1000001 press 1m", "ERR bad_count"),
    ("LINE saw 20s 1/2 saw 1m", "ERR same_name"),
    ("COUNT drill in=1 out=21", "ERR overfull"),
    ("COUNT drill in=-1", "ERR bad_count"),
    ("COUNT drill 3", "ERR bad_arguments"),
    ("COUNT saw in=1", "ERR no_bin"),
    ("COUNT lathe in=1", "ERR no_station"),
    ("FORECAST -1m", "ERR bad_time"),
  )
  expect relay.send("sue", request) == reply
  expect relay.bins("FORECAST") == "6/10 4/20 5/8"
}

test "only a supervisor describes the line, which may have 200 stations" {
  var relay = Factory()
  expect relay.send("olga", "FORECAST") == "ERR no_line"
  expect relay.send(each("olga", "tess"), "LINE saw 1s") == "ERR not_allowed"

  longest = List.filled_by(200, i => "s{i} 24h").join(" 1000000/1000000 ")
  relay.run("sue", "LINE {longest}")
  expect relay.send("sue", "LINE {longest} 0/0 more 1s") == "ERR too_many_stations"
}

test "a command is refused to just the roles that README.md doesn't give it to" {
  (request, roles) = each(
    ("LINE saw 1s", "sue"),
    ("QUALIFY tom welding", "sue"),
    ("CALL saw electrical", "sue tom olga"),
    ("SAFETY press", "sue tom olga"),
    ("COUNT saw out=1", "sue tom olga"),
    ("SAY 1 hello", "sue tom olga"),
    ("CANCEL 1", "sue tom olga"),
    ("DONE 1", "sue tom"),
    ("PASS 1 electrical", "sue tom"),
    ("HOLD 1 5m", "sue tom"),
    ("READY", "tom"),
    ("AWAY", "tom"),
    ("SWITCH 2", "tom"),
    ("DECLINE 2", "tom"),
  )

  // All three have called about the saw, where Tom is at work and has been asked to break off.
  var relay = factory_with_tom_at_work()
  for name in ["sue", "tom"] { relay.run(name, "CALL saw mechanical") }
  relay.run("olga", "SAFETY saw")

  sender = each("sue", "tom", "olga")
  reply = relay.send(sender, request)
  expect if roles.contains(sender) { reply.starts_with("OK") } else { reply == "ERR not_allowed" }
}

test "only a technician can be qualified, and that's checked before the sender's role" {
  var relay = factory()
  request = "QUALIFY {each("eve", "omar", "sue")} welding"
  expect relay.send(each("sue", "tom", "olga"), request) == "ERR no_technician"
}

test "a technician may have 32 skills" {
  var relay = factory()
  skills = List.filled_by(32, i => "k{i}").join(" ")
  relay.run("sue", "QUALIFY tom {skills} k0")
  expect relay.send("sue", "QUALIFY tom {skills} more") == "ERR too_many_skills"
}

// ## Calls

test "safety calls come first, and then the soonest harm, with ties going to the earliest" {
  var relay = factory()
  expect relay.send("olga", "CALL saw mechanical") == "OK 1"
  relay.run("olga", "CALL paint mechanical")
  relay.run("olga", "CALL drill mechanical out=3")
  relay.run("olga", "SAFETY saw")
  relay.run("olga", "CALL press electrical")
  relay.run("olga", "SAFETY press")
  expect relay.list("QUEUE") == [
    "4 saw safety 540s waiting",
    "6 press safety 0s waiting",
    "5 press electrical 0s waiting",
    "2 paint mechanical 180s waiting",
    "3 drill mechanical 180s waiting",
    "1 saw mechanical 540s waiting",
  ]
}

test "a station is stopped from when it calls until its last call closes" {
  var relay = factory()
  relay.now += 1m
  relay.run("olga", "CALL drill mechanical")
  relay.run("olga", "CALL drill electrical")
  relay.now += 2m
  relay.run("sue", "DONE 1")
  relay.now += 1m
  expect relay.list("QUEUE") == ["2 drill electrical 120s waiting"]
  expect relay.list("FORECAST").has("station drill 30s stopped 120s")

  relay.run("sue", "DONE 2")
  expect relay.bins("FORECAST 1m") == "10/10 3/20 0/8"
  expect relay.send("sue", "DONE 2") == "ERR no_call"
}

test "a new count reorders the calls that are open" {
  var relay = factory()
  relay.run("olga", "CALL drill mechanical")
  relay.run("omar", "CALL paint mechanical")
  relay.run("olga", "COUNT press in=1")
  expect relay.list("QUEUE")
    == ["1 drill mechanical 60s waiting", "2 paint mechanical 180s waiting"]
}

test "callers with the same need share a call, until the last of them cancels" {
  var relay = factory()
  for name in ["olga", "olga", "omar"] { expect relay.send(name, "SAFETY saw") == "OK 1" }
  expect relay.send("otto", "CANCEL 1") == "ERR not_yours"
  expect relay.send("olga", "DONE 1") == "ERR not_allowed"

  relay.run("olga", "CANCEL 1")
  expect relay.list("QUEUE").size == 1
  relay.run("omar", "CANCEL 1")
  expect relay.list("QUEUE").is_empty()
}

test "a call that nobody could ever answer is refused, along with its counts" {
  var relay = factory()
  expect relay.send("olga", "CALL saw plumbing out=0") == "ERR no_skill"
  expect relay.send("olga", "CALL saw safety") == "ERR not_a_skill"
  expect relay.send("olga", "CALL lathe mechanical") == "ERR no_station"
  expect relay.bins("FORECAST") == "6/10 4/20 5/8"
}

test "a new description keeps the open calls, and times them again" {
  var relay = factory()
  relay.run("olga", "CALL saw mechanical")
  expect relay.send("sue", "LINE press 1m") == "ERR station_in_use"
  relay.run("sue", "LINE press 1m 1/3 saw 1s")
  expect relay.list("QUEUE") == ["1 saw mechanical 120s waiting"]
}

test "a safety call is taken even when the queue is full" {
  var relay = Factory()
  relay.run("sue", "LINE {List.filled_by(32, i => "s{i} 1s").join(" 1/2 ")}")
  relay.run("sue", "QUALIFY tess {List.filled_by(32, i => "k{i}").join(" ")}")
  for i in 0..1000 { relay.run("olga", "CALL s{i / 32} k{i % 32}") }

  expect relay.send("olga", "CALL s31 k31") == "ERR too_many_calls"
  expect relay.send("olga", "SAFETY s31") == "OK 1001"
  expect relay.send("olga", "SAFETY man down") == "OK 1002"
}

// ## Conversations

test "a call's callers and the supervisors may speak on it, until it closes" {
  var relay = factory()
  relay.run("olga", "CALL drill mechanical in=2 the bit  snapped, out=0")
  relay.run("olga", "CALL drill mechanical still waiting")
  expect relay.send(each("omar", "tess"), "SAY 1 hello") == "ERR not_yours"
  relay.run("sue", "SAY 1 try the spare")
  relay.run("sue", "DONE 1 it worked")
  expect relay.send("olga", "SAY 1 thanks") == "ERR no_call"
  expect relay.talk_on(1) == [
    "olga: the bit  snapped, out=0",
    "olga: still waiting",
    "sue: try the spare",
    "sue: it worked",
  ]
}

test "a message may begin with something that only looks like a count" {
  var relay = factory()
  relay.run("olga", "CALL drill mechanical error=42 in=3")
  expect relay.talk_on(1) == ["olga: error=42 in=3"]
  expect relay.bins("FORECAST") == "6/10 4/20 5/8"
}

test "a message has up to 1000 bytes, and loses its control characters" {
  var relay = factory()
  relay.run("olga", "SAFETY saw fire\rLOG 1\u{1b}[2J près")
  expect relay.talk_on(1) == ["olga: fire LOG 1 [2J près"]

  relay.run("olga", "SAY 1 {"é".repeat(500)}")
  expect relay.send("olga", each("SAY 1", "SAY 1 \u{7}", "SAY 1 {"x".repeat(1001)}"))
    == "ERR bad_message"
}

test "a full conversation still hears a new caller and a technician's answer, and can be closed" {
  var relay = factory()
  relay.run("olga", "SAFETY saw")
  for _ in 1..2000 { relay.run("olga", "SAY 1 help") }

  expect relay.send("olga", "SAY 1 help") == "ERR too_much_talk"
  relay.run("omar", "SAFETY saw fire")
  relay.run("tom", "READY")
  relay.run("tom", "SAY 1 coming")
  expect relay.send("tom", "SAY 1 nearly there") == "ERR too_much_talk"
  relay.run("sue", "DONE 1 it's out")
  expect relay.talk_on(1).last_items(3) == ["omar: fire", "tom: coming", "sue: it's out"]
}

test "canceling and calling again doesn't get another message into a full conversation" {
  var relay = factory()
  relay.run("omar", "SAFETY saw")
  relay.run("olga", "SAFETY saw")
  for _ in 2..2000 { relay.run("olga", "SAY 1 help") }

  relay.run("olga", "CANCEL 1")
  expect relay.send("olga", "SAFETY saw one more") == "ERR too_much_talk"
  expect relay.send("olga", "SAFETY saw") == "OK 1"
}

test "a full conversation at no known station takes no more talk, and holds up nobody else" {
  var relay = factory()
  relay.run("olga", "SAFETY")
  for _ in 1..2000 { relay.run("olga", "SAFETY help") }

  expect relay.send("olga", "SAFETY help") == "ERR too_much_talk"
  expect relay.send("olga", "SAFETY") == "OK 1"
  expect relay.send("omar", "SAFETY help") == "OK 2"
}

// ## Technicians

test "a technician takes calls in order, passing over those that they aren't qualified for" {
  var relay = factory()
  for call in ["saw mechanical", "press electrical", "drill mechanical"] {
    relay.run("olga", "CALL {call}")
  }

  relay.run("olga", "SAFETY saw")
  relay.run("tom", "READY")
  for id in [4, 3, 1] {
    expect relay.list("CREW")[1] == "tom call={id} mechanical"
    relay.run("tom", "DONE {id}")
  }

  expect relay.list("CREW") == ["tess away electrical,mechanical", "tom free mechanical"]
  expect relay.list("QUEUE") == ["2 press electrical 0s waiting"]
}

test "a call goes to whoever has the fewest skills, and then has been free the longest" {
  var relay = factory()
  relay.run("sue", "QUALIFY tad mechanical")
  for name in ["tess", "tom", "tad", "tom"] {
    relay.run(name, "READY")
    relay.now += 1s
  }

  for station in ["press", "paint", "drill"] { relay.run("olga", "CALL {station} mechanical") }
  expect relay.list("CREW")
    == ["tad call=2 mechanical", "tess call=3 electrical,mechanical", "tom call=1 mechanical"]
}

test "a technician with no skills takes only safety calls" {
  var relay = factory()
  relay.run("olga", "CALL press mechanical")
  relay.run("tina", "READY")
  expect relay.list("CREW").has("tina free")
  relay.run("olga", "SAFETY saw")
  expect relay.list("CREW").has("tina call=2")
}

test "an interrupted call keeps its place, and its last technician has no more say in it" {
  var relay = factory()
  relay.run("olga", "CALL press mechanical")
  relay.run("tom", "READY")
  relay.run("olga", "CALL press electrical")
  relay.run("tom", "SAY 1 it's the belt")

  (name, interruption) = each(("tom", "AWAY"), ("sue", "QUALIFY tom welding"))
  relay.run(name, interruption)
  relay.run("tess", "READY")
  expect relay.list("QUEUE") == ["1 press mechanical 0s with tess", "2 press electrical 0s waiting"]
  expect relay.send("tom", each("SAY 1 hello", "DONE 1")) == "ERR not_yours"
  expect relay.talk_on(1) == ["tom: it's the belt"]
}

test "canceling a call frees its technician for the next" {
  var relay = factory()
  relay.run("tom", "READY")
  relay.run("olga", "CALL press mechanical")
  relay.run("omar", "CALL saw mechanical")
  relay.run("olga", "CANCEL 1")
  expect relay.list("QUEUE") == ["2 saw mechanical 600s with tom"]
  expect relay.send(each("olga", "sue"), each("READY", "AWAY")) == "ERR not_allowed"
}

test "a technician who doesn't answer in two minutes goes off duty, and the call passes on" {
  var relay = factory()
  relay.run("tom", "READY")
  relay.run("tess", "READY")
  relay.run("olga", "SAFETY saw")
  relay.run("olga", "SAY 1 hello?")
  relay.wait(119s)
  expect relay.list("CREW") == ["tess free electrical,mechanical", "tom call=1 mechanical"]
  relay.wait(1s)
  expect relay.list("CREW") == ["tess call=1 electrical,mechanical", "tom away mechanical"]

  relay.run("tess", "SAY 1 coming")
  relay.wait(10h)
  expect relay.list("CREW")[0] == "tess call=1 electrical,mechanical"
}

test "when two technicians drop out in one round, both of their calls pass on" {
  var relay = factory()
  for name in ["tad", "tina"] { relay.run("sue", "QUALIFY {name} mechanical") }
  for name in ["tess", "tom"] { relay.run(name, "READY") }
  for station in ["saw", "press"] { relay.run("olga", "CALL {station} mechanical") }
  for name in ["tad", "tina"] { relay.run(name, "READY") }

  relay.wait(1s, ["tess", "tom"])
  expect relay.list("QUEUE")
    == ["2 press mechanical 0s with tad", "1 saw mechanical 600s with tina"]
}

test "a technician who is sent to their own call leaves it again by repeating their report" {
  var relay = factory()
  request = each("SAFETY saw", "SAFETY saw it's worse", "SAFETY", "SAFETY it's worse")
  relay.run("tom", request)
  for name in ["tom", "tess"] { relay.run(name, "READY") }
  expect relay.list("CREW") == ["tess free electrical,mechanical", "tom call=1 mechanical"]

  expect relay.send("tom", request) == "OK 1"
  expect relay.list("CREW") == ["tess call=1 electrical,mechanical", "tom away mechanical"]
}

test "switching to a call answers it" {
  var relay = factory_with_tom_at_work()
  relay.run("olga", "SAFETY saw")
  relay.run("tom", "SWITCH 2")
  relay.wait(1h)
  expect relay.list("CREW")[1] == "tom call=2 mechanical"
}

// ## Passing and holding

// Tom has call 1, call 2 is the drill's too, and call 3 is a safety call.
test "a request to pass or hold a call that's refused logs nothing, and moves nobody" {
  var relay = factory()
  relay.run("tom", "READY")
  for request in ["CALL drill mechanical", "CALL drill electrical", "SAFETY paint fumes"] {
    relay.run("olga", request)
  }

  (name, request, reply) = each(
    ("tom", "PASS 1 electrical", "ERR already_called"),
    ("tom", "PASS 1 mechanical", "ERR already_called"),
    ("tom", "PASS 1 welding it's cracked", "ERR no_skill"),
    ("tom", "PASS 1 safety", "ERR not_a_skill"),
    ("tom", "PASS 1", "ERR bad_arguments"),
    ("tom", "PASS 2 welding", "ERR not_yours"),
    ("tom", "PASS 3 mechanical", "ERR not_yours"),
    ("olga", "PASS 1 welding", "ERR not_allowed"),
    ("sue", "PASS 3 mechanical", "ERR safety_call"),
    ("sue", "PASS 4 mechanical", "ERR no_call"),
    ("tom", "HOLD 1 0s", "ERR bad_time"),
    ("tom", "HOLD 1 999ms", "ERR bad_time"),
    ("tom", "HOLD 1 168h1ms", "ERR bad_time"),
    ("tom", "HOLD 1 169h", "ERR bad_time"),
    ("tom", "HOLD 1 seal on order", "ERR bad_time"),
    ("tom", "HOLD 1", "ERR bad_arguments"),
    ("tom", "HOLD 1 5m {"x".repeat(1001)}", "ERR bad_message"),
    ("tom", "HOLD 2 5m", "ERR not_yours"),
    ("olga", "HOLD 1 5m", "ERR not_allowed"),
    ("sue", "HOLD 3 5m", "ERR safety_call"),
    ("sue", "HOLD 4 5m", "ERR no_call"),
    ("tom", "RESUME 1", "ERR not_held"),
    ("olga", "RESUME 3", "ERR not_held"),
    ("olga", "RESUME 4", "ERR no_call"),
  )
  expect relay.send(name, request) == reply
  expect [1, 2, 3].map(id => relay.events_on(id).size) == [2, 1, 2]
  expect relay.list("CREW")[1] == "tom call=1 mechanical"
}

test "a technician whose call is passed or held has only been free since then" {
  var relay = factory()
  relay.run("sue", "QUALIFY tad mechanical")
  relay.run("tad", "READY")
  relay.run("olga", "CALL drill mechanical")
  relay.run("tom", "READY")
  relay.now += 1s
  relay.run("sue", each("PASS 1 electrical", "HOLD 1 1h"))
  relay.run("olga", "CALL saw mechanical")
  expect relay.list("CREW")
    == ["tad free mechanical", "tess away electrical,mechanical", "tom call=2 mechanical"]
}

// Olga and Omar have placed call 1, and Tom has yet to answer it.
fn factory_with_full_conversation() -> Factory {
  var relay = factory_with_tom_at_work()
  relay.run("omar", "CALL saw mechanical")
  for _ in 3..2000 { relay.run("olga", "SAY 1 help") }

  relay
}

test "a full conversation takes a pass, but not its message" {
  var relay = factory_with_full_conversation()
  expect relay.send(each("tom", "sue"), "PASS 1 electrical it's the motor") == "ERR too_much_talk"
  relay.run("tom", "PASS 1 electrical")
  expect relay.events_on(1)[2000..] == [:passed("electrical"), :left(:passed)]
}

test "a pass that fills a conversation is logged whole, and then only a new caller is heard" {
  var relay = factory_with_tom_at_work()
  for i in 1..=1997 { relay.run("olga", "SAY 1 m{i}") }

  expect relay.send("tom", "PASS 1 electrical motor") == "OK"
  expect relay.events_on(1)[1999..] == [:said("motor"), :passed("electrical"), :left(:passed)]
  expect relay.send("olga", "SAY 1 hello") == "ERR too_much_talk"
  expect relay.send("sue", "HOLD 1 5m part") == "ERR too_much_talk"

  expect relay.send("omar", "CALL saw electrical me too") == "OK 1"
  expect relay.send("omar", "CALL saw electrical again") == "ERR too_much_talk"
  expect relay.events_on(1)[2002..] == [:called("saw", :skill("electrical")), :said("me too")]
}

test "a full conversation takes a hold and its end, but not its message" {
  var relay = factory_with_full_conversation()
  expect relay.send(each("tom", "sue"), "HOLD 1 5m seal on order") == "ERR too_much_talk"
  relay.run("tom", "HOLD 1 5m")
  ending: Event = each(:resumed, :hold_expired)
  if ending is :resumed { relay.run("olga", "RESUME 1") } else { relay.wait(5m) }
  expect relay.events_on(1)[2000..] == [:held(5m), :left(:held), ending, :joined]
}

test "a caller who comes back to a full conversation isn't new to it because it has been passed" {
  var relay = factory_with_full_conversation()
  relay.run("olga", "CANCEL 1")
  relay.run("tom", "PASS 1 electrical")
  size = relay.events_on(1).size

  expect relay.send("olga", "CALL saw electrical one more") == "ERR too_much_talk"
  expect relay.send("olga", "CALL saw electrical") == "OK 1"
  expect relay.events_on(1).size == size
  expect relay.send("otto", "CALL saw electrical I'm new here") == "OK 1"
}

test "a held call takes talk and callers as a waiting one does, until anyone resumes it" {
  var relay = factory()
  relay.run("tom", "READY")
  relay.run("olga", "CALL drill mechanical")
  relay.run("tom", "HOLD 1 1h")
  expect relay.send("omar", "CALL drill mechanical any news") == "OK 1"
  relay.run("olga", "SAY 1 not yet")
  expect relay.send("tom", each("SAY 1 soon", "DONE 1", "HOLD 1 2h")) == "ERR not_yours"
  expect relay.list("QUEUE") == ["1 drill mechanical 240s held 3600s"]

  expect relay.send(each("sue", "tess", "otto"), "RESUME 1") == "OK"
  expect relay.list("QUEUE") == ["1 drill mechanical 240s with tom"]
  expect relay.talk_on(1) == ["omar: any news", "olga: not yet"]
}

test "a hold's time left is shown to the nearest second, and is within what it was given" {
  var relay = factory()
  relay.run("olga", "CALL press mechanical")
  (given, passed, shown) = each(
    ("1s", 0s, "1s"),
    ("168h", 0s, "604800s"),
    ("1.5s", 0s, "2s"),
    ("1m", 501ms, "59s"),
    ("1m", 62s, "0s"),
    ("1m", -1h, "60s"),
  )
  relay.run("sue", "HOLD 1 {given}")
  relay.now += passed
  expect relay.list("QUEUE") == ["1 press mechanical 0s held {shown}"]
}

test "passing, holding, resuming and declining never use the store's reserve" {
  request = each("PASS 1 electrical", "HOLD 1 5m", "RESUME 1", "DECLINE 1")
  :command(command) = protocol.parse(request) else panic("it's a command")
  expect not is_essential(factory_with_full_conversation().state, harness.person("tom"), command)
}

test "a hold ends at its time, counted from the last HOLD and under that sender's name" {
  var relay = factory()
  relay.run("tom", "READY")
  relay.run("olga", "CALL press mechanical")
  relay.run("tom", "HOLD 1 {each("6m", "1h")}")
  relay.wait(5m)
  relay.run("sue", "HOLD 1 10m")
  relay.wait(10m - 1ms)
  expect relay.list("QUEUE") == ["1 press mechanical 0s held 0s"]

  relay.wait(1ms)
  last_two = relay.state.entries_from(CallId(1), 5, 10)
  expect last_two.map(entry => entry.who) == ["sue", "tom"]
  expect last_two.map(entry => entry.event) == [:hold_expired, :joined]
}

test "calls whose holds end together are taken in order, with ties going by their old numbers" {
  var relay = factory()
  for call in ["saw mechanical", "press electrical", "press mechanical"] {
    relay.run("olga", "CALL {call}")
  }

  for request in ["HOLD 1 1s", "HOLD 3 2s", "HOLD 2 3s"] { relay.run("sue", request) }
  relay.run("tess", "READY")
  relay.wait(3s)
  expect relay.list("CREW")[0] == "tess call=2 electrical,mechanical"
}

// Tess has held call 1 for three seconds. Tom is free too, and has fewer skills.
fn factory_with_hold() -> Factory {
  var relay = factory()
  relay.run("tess", "READY")
  relay.run("olga", "CALL drill mechanical")
  relay.run("tess", "HOLD 1 3s")
  relay.run("tom", "READY")
  relay
}

test "the technician that a hold released comes first, whatever happens while the call is held" {
  var relay = factory_with_hold()
  relay.run("sue", "QUALIFY tom electrical")
  relay.run("sue", "PASS 1 electrical")
  if each(true, false) { relay.run("sue", "HOLD 1 2s") }
  if each(true, false) {
    for request in ["AWAY", "READY"] { relay.run("tess", request) }
  }

  if each(true, false) { relay.run("omar", "RESUME 1") } else { relay.wait(3s) }
  expect relay.list("CREW") == ["tess call=1 electrical,mechanical", "tom free electrical"]
}

test "a call never waits for the technician that a hold released" {
  var relay = factory_with_hold()
  (name, request) =
    each(("tess", "AWAY"), ("sue", "QUALIFY tess electrical"), ("omar", "CALL saw electrical"))
  relay.run(name, request)
  relay.wait(3s)
  expect relay.list("CREW")[1] == "tom call=1 mechanical"
}

test "the technician that a hold released comes first only once" {
  var relay = factory_with_hold()
  relay.run("sue", "QUALIFY tom electrical")
  relay.run("omar", "RESUME 1")
  relay.run("tess", "PASS 1 electrical")
  expect relay.list("QUEUE") == ["1 drill electrical 240s with tom"]
}

// ## Declining

// Tom has yet to answer call 1, and has call 2 suggested to him.
fn factory_with_suggestion() -> Factory {
  var relay = factory_with_tom_at_work()
  relay.run("omar", "CALL press mechanical")
  relay
}

test "a decline that's refused logs nothing, and leaves the suggestion standing" {
  var relay = factory_with_suggestion()
  (name, request, reply) = each(
    ("olga", "DECLINE 2", "ERR not_allowed"),
    ("sue", "DECLINE 2", "ERR not_allowed"),
    ("tess", "DECLINE 2", "ERR not_suggested"),
    ("tom", "DECLINE 1", "ERR not_suggested"),
    ("tom", "DECLINE 9", "ERR not_suggested"),
    ("tom", "DECLINE 9 not now", "ERR not_suggested"),
    ("tom", "DECLINE", "ERR bad_arguments"),
    ("tom", "DECLINE 2 {"x".repeat(1001)}", "ERR bad_message"),
  )
  expect relay.send(name, request) == reply
  expect [1, 2].map(id => relay.events_on(id).size) == [2, 1]
  expect relay.send("tom", "SWITCH 2") == "OK"
}

test "declining a call doesn't put a technician on it, or answer their own" {
  var relay = factory_with_suggestion()
  relay.wait(1m)
  relay.run("tom", "DECLINE 2 soon")
  expect relay.send("tom", each("SAY 2 very soon", "DONE 2", "CANCEL 2")) == "ERR not_yours"
  relay.wait(1m)
  expect relay.events_on(1).last() == some(:left(:silent))
}

test "a full conversation takes a decline, but not its message" {
  var relay = factory_with_suggestion()
  for _ in 1..2000 { relay.run("omar", "SAY 2 help") }

  expect relay.send("tess", "DECLINE 2 not now") == "ERR not_suggested"
  expect relay.send("tom", "DECLINE 2 not now") == "ERR too_much_talk"
  relay.run("tom", "DECLINE 2")
  expect relay.events_on(2)[2000..] == [:declined]
}

test "on a full conversation, a report ends a decline just if it's accepted" {
  var relay = factory_with_suggestion()
  relay.run("omar", "SAFETY paint")
  for _ in 1..2000 { relay.run("omar", "SAY 3 help") }
  relay.run("tom", "DECLINE 3")

  expect relay.send("omar", "SAFETY paint it's worse") == "ERR too_much_talk"
  expect relay.send("tom", "SWITCH 3") == "ERR not_suggested"
  expect relay.send("omar", "SAFETY paint") == "OK 3"
  expect relay.send("tom", "SWITCH 3") == "OK"
}

// Both calls run out of time, so neither is worse, but there has been no round to say so.
test "a suggestion that has gone stale can't be declined, just as it can't be taken" {
  var relay = factory_with_suggestion()
  relay.run("sue", "LINE saw 1s 2/9 left 1m 0/9 press 1m")
  relay.now += 1h
  expect relay.send("tom", each("DECLINE 2", "SWITCH 2")) == "ERR not_suggested"
}

test "a technician who is released and gets the same call back is asked again" {
  var relay = factory_with_suggestion()
  relay.run("tom", "DECLINE 2")
  relay.run("sue", "HOLD 2 1h")
  relay.run("sue", "QUALIFY tom mechanical electrical")
  relay.run("tom", "PASS 1 electrical")
  relay.run("omar", "RESUME 2")
  expect relay.list("CREW")[1] == "tom call=1 mechanical,electrical"
  expect relay.send("tom", "SWITCH 2") == "OK"
}

test "a long job remembers every open call that was declined, and not those that have closed" {
  var relay = factory_with_suggestion()
  relay.run("tom", "DECLINE 2")
  for id in 3..=10 {
    relay.run("omar", "SAFETY")
    relay.run("tom", "DECLINE {id}")
    relay.run("omar", "CANCEL {id}")
  }

  expect relay.state.job_of("tom")?.declined == some(Set.of([CallId(2), CallId(10)]))
}
