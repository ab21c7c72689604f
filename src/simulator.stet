// Plays a scale on a pseudo-terminal.
import random { Rng }
import tasks
import ./cleanups { with_resource }
import ./links { Link }
import ./rules { Kg }
import ./scale_format
import ./terminals { Supply, Terminal }
import ./traffic { Event }

pub type Speed = Int where 1 <= it <= 100

// Plays `script` and then an empty deck, or random traffic if there's no script, until it's
// canceled.
pub fn run(link: Link, script: [Event], speed: Speed) {
  var supply = Supply()
  var terminal = Terminal.open(link, scale_format.width, 1s, edit supply)
  terminal.make_link()
  with_resource(edit terminal, (edit linked) => play(edit linked, script, speed), Terminal.unlink)
}

fn play(edit terminal: Terminal, script: [Event], speed: Speed) {
  proved require terminal.width == scale_format.width

  var rng = random.new(Random.bytes(8).load_le64(0)), played = 0
  while not tasks.is_canceled() {
    next: Event? = if script.is_empty() {
      traffic.random_event(edit rng)
    } else {
      script.get(played)
    }

    if next is some(event) {
      Console.print("{event}")
      send(edit terminal, event.readings(edit rng), speed)
      played += 1
    } else {
      send(edit terminal, traffic.empty_deck(edit rng), speed)
    }
  }
}

fn send(edit terminal: Terminal, readings: [Kg?], speed: Speed) {
  proved require terminal.width == scale_format.width

  for index, reading in readings {
    terminal.sweep(Clock.monotonic())
    _ = terminal.replace_if_broken()
    if reading is some(kg) {
      // Like a cheap indicator, it calls any two equal readings stable.
      is_still = index > 0 and readings[index - 1] == kg
      terminal.send("{scale_format.line(kg, is_still)}\r\n")
    }

    if tasks.sleep(1s / (traffic.readings_per_second * speed)) is not :woke { return }
  }
}
