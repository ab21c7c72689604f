// A weighbridge with a made-up scale and a ticket printer, for other modules' tests.
import ./bridge { Bridge }
import ./crossings { Deck, Record }
import ./formats { Message }
import ./record_file
import ./requests { Conversation }
import ./rules { Kg, Reading, Rules }
import ./views { Status, View }

// These are short, so that a few readings reach every threshold.
pub const short_rules = Rules { period: 300ms, silence: 300ms, clear: 200ms }

// A reading, and whether a damaged line came just before it.
pub data Line { kg: Kg, at: MonotonicTime, follows_damage: Bool }

// Its scale sends a reading in each `interval`.
pub data Site {
  bridge: Bridge,
  at: MonotonicTime,
  interval: Duration = 100ms,
  lines: List<Line> = [],
  views: List<View> = [],  // what a new request would have found just after each line
  follows_damage: Bool = false,
  records: List<Record> = [],
  printer: Conversation = Conversation(:ticket, 15s),
  answers: List<Message> = [],
}

// Its deck has read zero for a second.
pub fn Site.new(
  interval: Duration = 100ms,
  trade_ports: [Text] = [],
  rules: Rules = Rules {},
) -> Site {
  var site = Site { bridge: Bridge(rules, Deck(), trade_ports), at: Clock.monotonic(), interval }
  site.hold(0, 1s)
  site
}

pub fn Site.with_no_readings(rules: Rules) -> Site {
  Site { bridge: Bridge(rules, Deck()), at: Clock.monotonic() }
}

pub fn Site.hold(edit self, kg: Kg, time: Duration) {
  for _ in 0..time.ms() / @interval.ms() {
    @at += @interval

    // A line's position stands for its time of day, so that a record shows which lines it spans.
    now = Moment.from_ms(@lines.size)
    if @bridge.observe(Reading { kg, earliest: @at, at: @at }, now) is some(record) {
      @records.push(record)
    }

    @lines.push(Line { kg, at: @at, follows_damage: @follows_damage })
    @views.push(@bridge.view(@at, asked_since: @at))
    @follows_damage = false
    @serve_printer("")
  }
}

pub fn Site.play(edit self, loads: [(Kg, Duration)]) {
  for (kg, time) in loads { @hold(kg, time) }
}

// Each load stands for 5 s, and then the ports that are named with it have a weighing.
pub fn Site.weigh_loads(edit self, loads: [(Kg, Str)]) {
  for (kg, ports) in loads {
    @hold(kg, 5s)
    for name in ports.words() { @bridge.add_weighing(name, kg) }
  }
}

// It takes no time.
pub fn Site.damage_line(edit self) {
  @bridge.miss_reading()
  @follows_damage = true
}

pub fn Site.garble(edit self, time: Duration) {
  for _ in 0..time.ms() / 100 {
    @at += 100ms
    @damage_line()
  }
}

pub table Load | kg: Kg {
  zero         | 0
  drift        | -200
  sunken       | -300
  spill        | 201
  rubble       | 979
  van          | 1000
  heavy        | 30_000
}

pub type Tenths = Int where 1 <= it <= 4

// What a test with generated inputs has the scale do.
pub type Step = hold(Load, Tenths) | garble | pause

pub fn Site.play_steps(edit self, steps: [Step]) {
  for step in steps {
    match step {
      :hold(load, tenths) => @hold(load.kg, 100ms * tenths)
      :garble => @damage_line()
      :pause => @at += 100ms
    }
  }
}

pub fn Site.serve_printer(edit self, input: Str) {
  @answers += @printer.respond(input, @bridge.view(@at), @at).answers
}

pub fn Site.status(self) -> Status { @bridge.view(@at).status }

pub fn Site.weights(self) -> List<Kg?> { @records.map(record => record.crossing.weight) }

// Returns the weight, the peak and the flags of each record.
pub fn Site.summaries(self) -> List<Text> {
  @records.map(record => record_file.record_line(record).trim().split(',').list()[3..].join(","))
}
