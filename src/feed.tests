import ./harness { drain, factory, factory_with_tom_at_work, feed_of, person }

test "a caller hears their own calls, and a supervisor hears the safety calls" {
  var relay = factory(), olga = Feed(person("olga")), sue = Feed(person("sue"))
  relay.run("olga", "CALL saw mechanical jammed")
  relay.run("omar", "SAFETY press")
  expect drain(edit olga, relay) == ["LOG 1 olga called saw mechanical", "LOG 1 olga said jammed"]
  expect drain(edit sue, relay) == ["LOG 2 omar called press safety"]

  relay.run("sue", "DONE 1")
  expect drain(edit olga, relay) == ["LOG 1 sue closed"]
  expect drain(edit sue, relay) == []
  expect olga.following.is_empty()
}

test "a supervisor who falls behind still hears a safety call that has come and gone" {
  var relay = factory(), sue = Feed(person("sue"))
  relay.run("olga", "SAFETY press before she signed in")
  relay.run("olga", "CANCEL 1")
  expect sue.advance(relay.state).is_empty()

  for line in ["CALL saw mechanical", "SAFETY saw", "CANCEL 2", "CANCEL 3"] {
    relay.run("olga", line)
  }

  expect drain(edit sue, relay)
    == ["LOG 3 olga called saw safety", "LOG 3 olga canceled", "LOG 3 olga closed"]
}

test "a caller who falls behind still hears a call that they placed from another connection" {
  var relay = factory(), olga = Feed(person("olga"))
  expect olga.advance(relay.state).is_empty()
  relay.run("olga", "CALL saw mechanical")
  relay.run("sue", "DONE 1 use the other saw")
  expect drain(edit olga, relay)
    == ["LOG 1 olga called saw mechanical", "LOG 1 sue said use the other saw", "LOG 1 sue closed"]
}

test "a caller who cancels hears no more, unless they ask to" {
  var relay = factory()
  for name in ["olga", "omar"] { relay.run(name, "SAFETY saw") }
  var olga = feed_of("olga", relay)
  relay.run("olga", "CANCEL 1")
  expect drain(edit olga, relay) == ["LOG 1 olga canceled"]
  relay.run("omar", "SAY 1 one")
  expect drain(edit olga, relay) == []

  olga.replay(CallId(1))
  expect drain(edit olga, relay).size == 4
  relay.run("omar", "SAY 1 two")
  expect drain(edit olga, relay) == ["LOG 1 omar said two"]
}

test "a client that falls behind gets every line once and in order, even after the call closes" {
  var relay = factory()
  relay.run("olga", "SAFETY saw")
  var olga = feed_of("olga", relay)

  count = each(99, 100, 250)
  for i in 0..count { relay.run("sue", "SAY 1 {i}") }
  relay.run("sue", "DONE 1")
  expect drain(edit olga, relay)
    == List.filled_by(count, i => "LOG 1 sue said {i}") + ["LOG 1 sue closed"]
}

test "a technician is told of each call, with everything that has happened on it" {
  var relay = factory(), tom = Feed(person("tom"))
  relay.run("olga", "CALL drill mechanical jammed")
  relay.run("tom", "READY")
  expect drain(edit tom, relay) == [
    "DUTY on",
    "CONNECTED 1 drill mechanical 240s",
    "LOG 1 olga called drill mechanical",
    "LOG 1 olga said jammed",
    "LOG 1 tom joined",
  ]

  relay.run("omar", "CALL saw mechanical")
  relay.run("olga", "CANCEL 1")
  expect drain(edit tom, relay) == [
    "LOG 1 olga canceled",
    "LOG 1 olga closed",
    "RELEASED 1",
    "CONNECTED 2 saw mechanical 600s",
    "LOG 2 omar called saw mechanical",
    "LOG 2 tom joined",
  ]

  relay.run("tom", "AWAY")
  expect drain(edit tom, relay) == ["LOG 2 tom left away", "RELEASED 2", "DUTY off"]
  relay.run("omar", "SAY 2 come back")
  expect drain(edit tom, relay) == []

  relay.run("tom", "READY")
  expect drain(edit tom, relay)[1..] == [
    "CONNECTED 2 saw mechanical 600s",
    "LOG 2 omar called saw mechanical",
    "LOG 2 tom joined",
    "LOG 2 tom left away",
    "LOG 2 omar said come back",
    "LOG 2 tom joined",
  ]
}

test "a technician who loses a call's skill stays on duty, and gets the call back with the skill" {
  var relay = factory_with_tom_at_work(), tom = feed_of("tom", relay)
  relay.run("sue", "QUALIFY tom")
  expect drain(edit tom, relay) == ["LOG 1 tom left unqualified", "RELEASED 1"]
  expect relay.list("CREW")[1] == "tom free"
  expect relay.list("QUEUE") == ["1 saw mechanical 600s waiting"]

  relay.run("sue", "QUALIFY tom mechanical")
  expect drain(edit tom, relay)[0] == "CONNECTED 1 saw mechanical 600s"
}

test "a technician who asked to follow a call still hears it after they've had it and left it" {
  var relay = factory(), tom = Feed(person("tom"))
  relay.run("olga", "SAFETY saw")
  tom.replay(CallId(1))
  for command in ["READY", "AWAY"] {
    relay.run("tom", command)
    _ = drain(edit tom, relay)
  }

  relay.run("olga", "SAY 1 it's spreading")
  expect drain(edit tom, relay) == ["LOG 1 olga said it's spreading"]
}

test "a technician is told of the worst call that they should break off for, while there is one" {
  var relay = factory()
  relay.run("tom", "READY")
  relay.run("olga", "CALL drill mechanical out=3")
  var tom = feed_of("tom", relay)

  // These are milder, no worse, and for another trade.
  for call in ["saw mechanical", "paint mechanical", "press electrical"] {
    relay.run("omar", "CALL {call}")
  }

  expect drain(edit tom, relay) == []

  relay.run("omar", "COUNT paint in=7")
  expect drain(edit tom, relay) == ["SUGGEST 3 paint mechanical 60s"]
  relay.run("omar", "SAFETY saw")
  expect drain(edit tom, relay) == ["WITHDRAWN 3", "SUGGEST 5 saw safety 540s"]
  expect relay.send("tom", "SWITCH 3") == "ERR not_suggested"

  relay.run("tom", "SWITCH 5")
  expect drain(edit tom, relay)[..3]
    == ["LOG 1 tom left switched", "RELEASED 1", "CONNECTED 5 saw safety 540s"]
  relay.run("omar", "SAFETY press")
  expect drain(edit tom, relay) == []
}

// ## A technician who reports a danger

test "a free technician who reports a danger goes off duty, and another is sent" {
  var relay = factory(), tom = Feed(person("tom")), tess = Feed(person("tess"))
  for name in ["tom", "tess"] { relay.run(name, "READY") }
  expect drain(edit tom, relay) + drain(edit tess, relay) == ["DUTY on", "DUTY on"]

  expect relay.send("tom", "SAFETY saw my hand is caught") == "OK 1"
  log: List<Text> = [
    "LOG 1 tom called saw safety",
    "LOG 1 tom said my hand is caught",
    "LOG 1 tess joined",
  ]
  expect drain(edit tom, relay) == ["DUTY off"] + log
  expect drain(edit tess, relay) == ["CONNECTED 1 saw safety 600s"] + log

  relay.run("tom", "SAY 1 please hurry")
  expect drain(edit tess, relay) == ["LOG 1 tom said please hurry"]
  expect relay.list("CREW") == ["tess call=1 electrical,mechanical", "tom away mechanical"]

  // That wasn't her answer.
  relay.wait(2m)
  expect drain(edit tess, relay) == ["LOG 1 tess left silent", "RELEASED 1", "DUTY off"]
}

test "a technician who reports a danger gives up their breakdown, and READY brings them back" {
  var relay = factory(), tom = Feed(person("tom")), tess = Feed(person("tess"))
  relay.run("tom", "READY")
  relay.run("olga", "CALL drill mechanical the bit snapped")
  expect drain(edit tom, relay).has("CONNECTED 1 drill mechanical 240s")

  expect relay.send("tom", "SAFETY drill I cut my arm") == "OK 2"
  expect drain(edit tom, relay) == [
    "LOG 1 tom left away",
    "RELEASED 1",
    "DUTY off",
    "LOG 2 tom called drill safety",
    "LOG 2 tom said I cut my arm",
  ]
  expect relay.list("QUEUE") == ["2 drill safety 240s waiting", "1 drill mechanical 240s waiting"]

  for name in ["tom", "tess"] { relay.run(name, "READY") }
  expect drain(edit tom, relay)[..2] == ["DUTY on", "CONNECTED 2 drill safety 240s"]
  expect drain(edit tess, relay)[1..4] == [
    "CONNECTED 1 drill mechanical 240s",
    "LOG 1 olga called drill mechanical",
    "LOG 1 olga said the bit snapped",
  ]
}

test "a technician keeps a safety call when they report another danger, but not that one" {
  var relay = factory()
  for name in ["tom", "tess"] { relay.run(name, "READY") }
  relay.run("olga", "SAFETY saw the guard is off")
  var tom = feed_of("tom", relay)

  expect relay.send("tom", "SAFETY paint fumes") == "OK 2"
  expect drain(edit tom, relay)
    == ["LOG 2 tom called paint safety", "LOG 2 tom said fumes", "LOG 2 tess joined"]

  expect relay.send("tom", "SAFETY saw now I'm hurt too") == "OK 1"
  expect drain(edit tom, relay) == [
    "LOG 1 tom called saw safety",
    "LOG 1 tom said now I'm hurt too",
    "LOG 1 tom left away",
    "RELEASED 1",
    "DUTY off",
  ]
  expect relay.list("QUEUE") == ["1 saw safety 600s waiting", "2 paint safety 180s with tess"]
}

test "a technician who is hurt on a safety call goes off duty when it closes, and is sent help" {
  var relay = factory_with_tom_at_work()
  relay.run("omar", "SAFETY press")
  relay.run("tom", "SWITCH 2")
  expect relay.send("tom", "SAFETY drill I am hurt") == "OK 3"
  expect relay.list("CREW")[1] == "tom call=2 mechanical"

  var tom = feed_of("tom", relay), tess = feed_of("tess", relay)
  relay.run("sue", "DONE 2")
  expect drain(edit tom, relay) == ["LOG 2 sue closed", "RELEASED 2", "DUTY off"]
  expect relay.list("QUEUE") == ["3 drill safety 240s waiting", "1 saw mechanical 600s waiting"]

  for name in ["tess", "tom"] { relay.run(name, "READY") }
  expect drain(edit tess, relay)[..2] == ["DUTY on", "CONNECTED 3 drill safety 240s"]
  expect drain(edit tom, relay)[..2] == ["DUTY on", "CONNECTED 1 saw mechanical 600s"]
}

test "a technician who has sent READY since they reported a danger stays on duty" {
  var relay = factory_with_tom_at_work()
  relay.run("omar", "SAFETY press")
  for request in ["SWITCH 2", "SAFETY drill oil on floor", "READY"] { relay.run("tom", request) }

  var tom = feed_of("tom", relay)
  relay.run("tom", "DONE 2")
  expect drain(edit tom, relay)[..3]
    == ["LOG 2 tom closed", "RELEASED 2", "CONNECTED 3 drill safety 240s"]
}

// ## A danger at no known station

test "a danger at no known station takes its turn among the safety calls, and stops nothing" {
  var relay = factory(), sue = Feed(person("sue")), tom = Feed(person("tom"))
  relay.run("tom", "READY")
  relay.run("olga", "CALL press mechanical jammed")
  expect drain(edit tom, relay).has("CONNECTED 1 press mechanical 0s")

  expect relay.send("omar", "SAFETY man down by the saw") == "OK 2"
  expect drain(edit sue, relay)
    == ["LOG 2 omar called ? safety", "LOG 2 omar said man down by the saw"]
  expect drain(edit tom, relay) == ["SUGGEST 2 ? safety none"]

  expect relay.send("olga", "SAFETY drill sparks") == "OK 3"
  expect relay.send("olga", "SAFETY") == "OK 4"
  expect relay.send("omar", "SAFETY sawe he isn't moving") == "OK 2"
  expect relay.talk_on(2) == ["omar: man down by the saw", "omar: sawe he isn't moving"]
  expect relay.talk_on(4) == []
  expect relay.list("QUEUE") == [
    "2 ? safety none waiting",
    "3 drill safety 240s waiting",
    "4 ? safety none waiting",
    "1 press mechanical 0s with tom",
  ]

  forecast = relay.list("FORECAST")
  expect forecast.has("station saw 20s running 600s")
  expect forecast.has("station paint 30s running 180s")
}

// ## Passing and holding

test "a pass frees the technician, and the call reaches the other trade with all that was said" {
  var relay = factory(), olga = Feed(person("olga"))
  var tom = Feed(person("tom")), tess = Feed(person("tess"))
  relay.run("tom", "READY")
  relay.run("olga", "CALL drill mechanical it won't start")
  expect relay.send("omar", "CALL saw mechanical") == "OK 2"
  expect drain(edit tom, relay).has("CONNECTED 1 drill mechanical 240s")
  earlier = drain(edit olga, relay)
  expect earlier[0] == "LOG 1 olga called drill mechanical"

  expect relay.send("tom", "PASS 1 electrical the motor is dead") == "OK"
  log: List<Text> = [
    "LOG 1 tom said the motor is dead",
    "LOG 1 tom passed electrical",
    "LOG 1 tom left passed",
  ]
  expect drain(edit tom, relay)[..5] == log + ["RELEASED 1", "CONNECTED 2 saw mechanical 600s"]
  expect drain(edit olga, relay) == log
  expect relay.list("QUEUE")
    == ["1 drill electrical 240s waiting", "2 saw mechanical 600s with tom"]

  relay.run("tess", "READY")
  expect drain(edit tess, relay)
    == ["DUTY on", "CONNECTED 1 drill electrical 240s"] + earlier + log + ["LOG 1 tess joined"]
  expect relay.send("omar", "CALL drill electrical") == "OK 1"
  expect relay.send("omar", "CALL drill mechanical") == "OK 3"
}

test "a technician who passes a call to a skill of their own may get it again" {
  var relay = factory(), tess = Feed(person("tess"))
  relay.run("tess", "READY")
  relay.run("olga", "CALL drill mechanical")
  expect drain(edit tess, relay).has("CONNECTED 1 drill mechanical 240s")

  expect relay.send("tess", "PASS 1 electrical") == "OK"
  log: List<Text> = ["LOG 1 tess passed electrical", "LOG 1 tess left passed", "LOG 1 tess joined"]
  expect drain(edit tess, relay)
    == log
      + ["RELEASED 1", "CONNECTED 1 drill electrical 240s"]
      + ["LOG 1 olga called drill mechanical", "LOG 1 tess joined"]
      + log
}

test "a call that's passed stays suggested only to those who have its new skill" {
  var relay = factory()
  for name in ["tom", "tess"] { relay.run(name, "READY") }
  for station in ["saw", "drill", "press"] { relay.run("olga", "CALL {station} mechanical") }
  var tom = feed_of("tom", relay), tess = feed_of("tess", relay)

  relay.run("sue", "PASS 3 electrical")
  expect drain(edit tom, relay) == ["WITHDRAWN 3"]
  expect drain(edit tess, relay) == []
  relay.run("tess", "SWITCH 3")
  expect drain(edit tess, relay).has("CONNECTED 3 press electrical 0s")
}

test "holding a call frees its technician, who isn't asked to break off for it until it's resumed" {
  var relay = factory(), tom = Feed(person("tom")), sue = Feed(person("sue"))
  relay.run("tom", "READY")
  relay.run("olga", "CALL press mechanical leaking")
  expect relay.send("omar", "CALL paint mechanical") == "OK 2"
  expect drain(edit tom, relay).has("CONNECTED 1 press mechanical 0s")
  expect drain(edit sue, relay) == []

  expect relay.send("tom", "HOLD 1 20m seal on order") == "OK"
  log: List<Text> = ["LOG 1 tom said seal on order", "LOG 1 tom held 1200s", "LOG 1 tom left held"]
  expect drain(edit tom, relay)
    == log + [
      "RELEASED 1",
      "CONNECTED 2 paint mechanical 180s",
      "LOG 2 omar called paint mechanical",
      "LOG 2 tom joined",
    ]
  expect drain(edit sue, relay)
    == ["LOG 1 olga called press mechanical", "LOG 1 olga said leaking", "LOG 1 tom joined"] + log
  expect relay.list("QUEUE")
    == ["1 press mechanical 0s held 1200s", "2 paint mechanical 180s with tom"]
  expect relay.list("FORECAST").has("station press 60s stopped 0s")

  expect relay.send("omar", "RESUME 1") == "OK"
  expect drain(edit sue, relay) == ["LOG 1 omar resumed"]
  expect drain(edit tom, relay) == ["SUGGEST 1 press mechanical 0s"]
}

test "a supervisor can hold a call that's suggested, hold it again and pass it" {
  var relay = factory_with_tom_at_work(), tom = feed_of("tom", relay)
  relay.run("omar", "CALL press mechanical")
  expect drain(edit tom, relay) == ["SUGGEST 2 press mechanical 0s"]
  var omar = feed_of("omar", relay)

  relay.run("sue", "HOLD 2 1h")
  expect drain(edit omar, relay) == ["LOG 2 sue held 3600s"]
  expect drain(edit tom, relay) == ["WITHDRAWN 2"]
  expect relay.send("tom", "SWITCH 2") == "ERR not_suggested"

  for request in ["HOLD 2 10m", "PASS 2 electrical"] { relay.run("sue", request) }
  expect relay.list("QUEUE")
    == ["2 press electrical 0s held 600s", "1 saw mechanical 600s with tom"]

  relay.run("omar", "CANCEL 2")
  expect drain(edit omar, relay).last() == some("LOG 2 omar closed")
  expect relay.send("omar", "RESUME 2") == "ERR no_call"
  expect relay.state.holds.size() == 0
}

test "a danger at a station whose call is held gets help, and the station stays stopped" {
  var relay = factory(), tom = Feed(person("tom"))
  relay.run("tom", "READY")
  relay.run("olga", "CALL drill mechanical")
  relay.run("tom", "HOLD 1 1h")
  relay.run("omar", "SAFETY drill oil on the floor")
  expect drain(edit tom, relay).has("CONNECTED 2 drill safety 240s")

  relay.run("tom", "DONE 2")
  expect relay.list("CREW")[1] == "tom free mechanical"
  expect relay.list("FORECAST").has("station drill 30s stopped 240s")
}

test "a supervisor hears a call that has been held until it closes, however late they look" {
  var relay = factory(), sue = Feed(person("sue")), heard = List<Text>()
  expect sue.advance(relay.state).is_empty()
  relay.run("olga", "CALL saw mechanical")
  for request in ["HOLD 1 1h", "RESUME 1", "PASS 1 electrical", "DONE 1"] {
    relay.run("sam", request)
    if each(true, false) { heard += drain(edit sue, relay) }
  }

  expect heard + drain(edit sue, relay) == [
    "LOG 1 olga called saw mechanical",
    "LOG 1 sam held 3600s",
    "LOG 1 sam resumed",
    "LOG 1 sam passed electrical",
    "LOG 1 sam closed",
  ]
}

// ## Declining

test "a declined call hears why, and isn't suggested again, but gets its technician afterwards" {
  var relay = factory_with_tom_at_work()
  var tom = feed_of("tom", relay), olga = feed_of("olga", relay)
  relay.run("omar", "CALL press mechanical")
  var omar = feed_of("omar", relay)
  expect drain(edit tom, relay) == ["SUGGEST 2 press mechanical 0s"]

  expect relay.send("tom", "DECLINE 2 two minutes from done") == "OK"
  log: List<Text> = ["LOG 2 tom said two minutes from done", "LOG 2 tom declined"]
  expect drain(edit tom, relay) == ["WITHDRAWN 2"]
  expect drain(edit omar, relay) == log
  expect drain(edit olga, relay) == []
  expect relay.list("QUEUE") == ["2 press mechanical 0s waiting", "1 saw mechanical 600s with tom"]

  relay.wait(3s)
  expect drain(edit tom, relay) == []
  for request in ["SWITCH 2", "DECLINE 2"] {
    expect relay.send("tom", request) == "ERR not_suggested"
  }

  relay.run("tom", "DONE 1")
  heard = drain(edit tom, relay)
  expect heard[..3] == ["LOG 1 tom closed", "RELEASED 1", "CONNECTED 2 press mechanical 0s"]
  expect heard[3..] == ["LOG 2 omar called press mechanical"] + log + ["LOG 2 tom joined"]
}

test "a technician who has declined a call is still asked to break off for a worse one" {
  var relay = factory_with_tom_at_work(), tom = feed_of("tom", relay)
  relay.run("omar", "CALL drill mechanical")
  var omar = feed_of("omar", relay)
  expect drain(edit tom, relay) == ["SUGGEST 2 drill mechanical 240s"]
  relay.run("tom", "DECLINE 2")
  expect drain(edit omar, relay) == ["LOG 2 tom declined"]

  relay.run("omar", "CALL press mechanical")
  expect drain(edit tom, relay) == ["WITHDRAWN 2", "SUGGEST 3 press mechanical 0s"]
  relay.run("omar", "CANCEL 3")
  expect drain(edit tom, relay) == ["WITHDRAWN 3"]
}

test "a decline leaves another technician's suggestion, and outlasts their turn on the call" {
  var relay = factory_with_tom_at_work()
  relay.run("tess", "READY")
  relay.run("olga", "CALL drill electrical")
  var tom = feed_of("tom", relay), tess = feed_of("tess", relay)
  relay.run("omar", "CALL press mechanical")
  expect drain(edit tom, relay) == ["SUGGEST 3 press mechanical 0s"]
  expect drain(edit tess, relay) == ["SUGGEST 3 press mechanical 0s"]

  relay.run("tom", "DECLINE 3")
  expect drain(edit tom, relay) == ["WITHDRAWN 3"]
  expect drain(edit tess, relay) == []
  expect relay.send("tess", "SWITCH 3") == "OK"
  relay.run("tess", "AWAY")
  expect relay.list("QUEUE")[0] == "3 press mechanical 0s waiting"
  expect drain(edit tom, relay) == []
}

test "a declined call is like any other once the technician has left their own" {
  var relay = factory_with_tom_at_work(), tom = feed_of("tom", relay)
  relay.run("omar", "CALL drill mechanical")
  relay.run("tom", "DECLINE 2")
  relay.run("omar", "CALL paint mechanical")
  expect drain(edit tom, relay) == ["SUGGEST 3 paint mechanical 180s"]
  relay.run("tom", "SWITCH 3")
  _ = drain(edit tom, relay)

  relay.run("olga", "COUNT drill out=1")
  expect drain(edit tom, relay) == ["SUGGEST 2 drill mechanical 60s"]
}

test "a call stays declined through a hold or a pass, and goes to whoever is free" {
  var relay = factory_with_tom_at_work()
  relay.run("omar", "CALL press mechanical")
  relay.run("tom", "DECLINE 2")
  var tom = feed_of("tom", relay), tess = feed_of("tess", relay)
  (set_aside, name, bring_back) =
    each(("HOLD 2 1h", "omar", "RESUME 2"), ("PASS 2 electrical", "sue", "PASS 2 mechanical"))
  relay.run("sue", set_aside)
  relay.run(name, bring_back)
  expect drain(edit tom, relay) == []

  relay.run("tess", "READY")
  expect drain(edit tess, relay)[1] == "CONNECTED 2 press mechanical 0s"
}

// Switching to it would leave the declined call waiting, against rule 1 or 2 in NOTES.md.
test "a breakdown that's behind a declined call is only suggested once that isn't theirs to take" {
  var relay = factory_with_tom_at_work()
  call = each("CALL press mechanical", "CALL paint mechanical in=4", "SAFETY")
  relay.run("omar", call)
  relay.run("tom", "DECLINE 2")
  var tom = feed_of("tom", relay)
  relay.run("omar", "CALL drill mechanical")  // It ties with paint.
  expect drain(edit tom, relay) == []
  expect relay.send("tom", "SWITCH 3") == "ERR not_suggested"

  (name, request) = each(
    ("omar", "CANCEL 2"),
    ("tess", "READY"),
    ("sue", "HOLD 2 1h"),
    ("sue", "PASS 2 electrical"),
  )
  if call == "SAFETY" and name == "sue" { return }  // It can't be held or passed.
  relay.run(name, request)
  expect drain(edit tom, relay) == ["SUGGEST 3 drill mechanical 240s"]
}

test "a technician who has declined a danger is told of the next, but of no breakdown" {
  var relay = factory_with_tom_at_work(), tom = feed_of("tom", relay), sue = feed_of("sue", relay)
  for request in ["SAFETY loose guard", "CALL press mechanical"] { relay.run("omar", request) }
  expect drain(edit tom, relay) == ["SUGGEST 2 ? safety none"]
  relay.run("tom", "DECLINE 2 I'm holding up the blade")
  expect drain(edit tom, relay) == ["WITHDRAWN 2"]
  expect drain(edit sue, relay)[2..]
    == ["LOG 2 tom said I'm holding up the blade", "LOG 2 tom declined"]

  for request in ["SAFETY drill smoke", "SAFETY paint fire"] { relay.run("omar", request) }
  expect drain(edit tom, relay) == ["SUGGEST 4 drill safety 240s"]
  relay.run("tom", "DECLINE 4")
  expect drain(edit tom, relay) == ["WITHDRAWN 4", "SUGGEST 5 paint safety 180s"]

  for request in ["SWITCH 5", "DONE 5"] { relay.run("tom", request) }
  expect relay.list("CREW")[1] == "tom call=2 mechanical"
}

test "a technician who has declined a danger is asked again when it's reported again" {
  var relay = factory_with_tom_at_work(), tom = feed_of("tom", relay)
  relay.run("omar", "SAFETY oil on floor")
  relay.run("tom", "DECLINE 2")
  relay.run("omar", "SAY 2 hurry")
  expect drain(edit tom, relay) == []

  expect relay.send("omar", "SAFETY man trapped in press") == "OK 2"
  expect drain(edit tom, relay) == ["SUGGEST 2 ? safety none"]
  expect relay.send("tom", "SWITCH 2") == "OK"
}

test "a danger that's reported again can be declined afresh, and other declines stand" {
  var relay = factory_with_tom_at_work(), tom = feed_of("tom", relay)
  relay.run("omar", "CALL press mechanical")
  relay.run("tom", "DECLINE 2")
  relay.run("omar", "SAFETY drill oil on floor")
  relay.run("tom", "DECLINE 3")
  relay.run("olga", "SAFETY drill")
  expect drain(edit tom, relay) == ["SUGGEST 3 drill safety 240s"]

  expect relay.send("tom", "DECLINE 3") == "OK"
  expect drain(edit tom, relay) == ["WITHDRAWN 3"]
  relay.wait(3s)
  expect drain(edit tom, relay) == []

  relay.run("olga", "CALL press mechanical")
  relay.run("sue", "DONE 3")
  expect drain(edit tom, relay) == []
}

test "a technician is asked again even if the report comes before their connection next looks" {
  var relay = factory_with_tom_at_work()
  relay.run("omar", "SAFETY oil on floor")
  var tom = feed_of("tom", relay)
  relay.run("tom", "DECLINE 2")
  relay.run("omar", "SAFETY man trapped in press")
  expect drain(edit tom, relay) == ["WITHDRAWN 2", "SUGGEST 2 ? safety none"]
}
