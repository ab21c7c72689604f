// How a crossing's weighings reach its record.
import ./bridge { Bridge }
import ./site { Site }

fn traded(loads: [(Kg, Str)]) -> List<Text> {
  var site = Site(50ms, ["printer", "stock"])
  site.weigh_loads(loads)
  site.hold(0, 1s)
  site.summaries()
}

test "a record has the weight that the truck was billed by" {
  expect traded([(45_000, ""), (43_900, "printer stock"), (50_000, "")]) == ["43900,50000,"]
}

test "of weighings that differ at all, the first port's last is recorded, and flagged" {
  expect traded([(32_480, "printer"), (32_560, "stock")]) == ["32480,32560,REWEIGHED"]
  expect traded([(32_480, "stock"), (32_481, "printer")]) == ["32481,32481,REWEIGHED"]
  expect traded([(32_560, "printer"), (32_480, "printer stock")]) == ["32480,32560,REWEIGHED"]
}

test "a truck that settles is missed unless every trade port weighs it" {
  expect traded([(30_000, "printer stock"), (0, ""), (20_000, "")])
    == ["30000,30000,", "20000,20000,MISSED"]
  expect traded([(31_000, ""), (30_000, "stock")]) == ["30000,31000,MISSED"]

  var site = Site(50ms, ["printer"])
  for kg in [18_000, 0] { site.hold(kg, 1s) }
  expect site.summaries() == [",18000,UNSETTLED"]
}

test "PARTIAL goes by the recorded weight, and the flags keep their order" {
  expect traded([(32_480, "printer"), (250, ""), (18_000, "printer")])
    == ["18000,32480,PARTIAL REWEIGHED MISSED OFF_ZERO INTERRUPTED"]
}

test "a record goes by the ports that are named at its end, but no weighing is forgotten" {
  (ports, expected) = each(
    ("stock printer", "31000,32000,REWEIGHED INTERRUPTED"),
    ("printer", "30000,32000,REWEIGHED INTERRUPTED"),
    ("kiosk stock", "31000,32000,REWEIGHED MISSED INTERRUPTED"),
    ("", "32000,32000,REWEIGHED INTERRUPTED"),
  )

  var site = Site(50ms, ["printer", "stock"])
  site.weigh_loads([(30_000, "printer"), (31_000, "stock"), (32_000, "")])
  site.bridge = Bridge(Rules {}, site.bridge.deck, ports.words().map(name => copy name))
  site.hold(0, 1s)
  expect site.summaries() == [expected]
}

type Asker = printer | stock | retired
type Extra = Int where 0 <= it <= 2

test "a record is what a list of all of its weighings gives" (weighings: [(Asker, Extra)]) {
  var site = Site(100ms, ["printer", "stock"])
  site.hold(30_002, 4s)
  for (asker, extra) in weighings { site.bridge.add_weighing(asker.name, 30_000 + extra) }
  site.hold(0, 1s)

  lasts = [Asker.printer, :stock].filter_map(port => {
    weighings.last_where(weighing => weighing.0 == port).map(weighing => weighing.1)
  })

  recorded = lasts.first() else 2
  var flags = List<Text>()
  if weighings.any(weighing => weighing.1 != recorded) { flags.push("REWEIGHED") }
  if lasts.size < 2 { flags.push("MISSED") }
  expect site.summaries() == ["{30_000 + recorded},30002,{flags.join(" ")}"]
}
