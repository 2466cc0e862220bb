import ./harness { factory, Factory }

test "a forecast shows each station's time to harm, and each bin" {
  var relay = factory()
  expect relay.list("FORECAST") == [
    "station saw 20s 600s",
    "bin 6/10",
    "station drill 30s 240s",
    "bin 4/20",
    "station press 60s 0s",
    "bin 5/8",
    "station paint 30s 180s",
  ]
}

test "bins move with time, until somebody counts them" {
  var relay = factory()
  expect relay.bins("FORECAST 3m") == "9/10 7/20 2/8"
  relay.now += 3m
  relay.run("olga", "COUNT drill OUT=1 in=0")
  expect relay.bins("FORECAST") == "0/10 1/20 2/8"
  expect relay.bins("FORECAST 100000d") == "10/10 20/20 0/8"

  relay.now -= 1h
  expect relay.bins("FORECAST") == "0/10 1/20 2/8"
}

test "a bad description or count is refused, and changes nothing" {
  var relay = factory()
  (request, reply) = each(
    ("LINE", "ERR bad_arguments"),
    ("LINE saw 20s 1/2", "ERR bad_arguments"),
    ("LINE saw 20s press 1m", "ERR bad_count"),
    ("LINE Saw 20s", "ERR bad_name"),
    ("LINE saw 20", "ERR bad_time"),
    ("LINE saw 0s", "ERR bad_pace"),
    ("LINE saw 1500us", "ERR bad_pace"),
    ("LINE saw 25h", "ERR bad_pace"),
    ("LINE saw 20s 3/2 press 1m", "ERR overfull"),
    ("LINE saw 20s 1/1000001 press 1m", "ERR bad_count"),
    ("LINE saw 20s 1/2 saw 1m", "ERR same_name"),
    ("COUNT drill in=1 out=21", "ERR overfull"),
    ("COUNT drill in=-1", "ERR bad_count"),
    ("COUNT drill 3", "ERR bad_arguments"),
    ("COUNT saw in=1", "ERR no_bin"),
    ("COUNT lathe in=1", "ERR no_station"),
    ("FORECAST -1m", "ERR bad_time"),
  )
  expect relay.send("sue", request) == reply
  expect relay.bins("FORECAST") == "6/10 4/20 5/8"
}

test "only a supervisor describes the line, which may have 200 stations" {
  var relay = Factory()
  expect relay.send("olga", "FORECAST") == "ERR no_line"
  expect relay.send(each("olga", "tess"), "LINE saw 1s") == "ERR not_allowed"

  longest = List.filled_by(200, i => "s{i} 24h").join(" 1000000/1000000 ")
  relay.run("sue", "LINE {longest}")
  expect relay.send("sue", "LINE {longest} 0/0 more 1s") == "ERR too_many_stations"
}
