// What a simulated scale reads as trucks cross it.
import math { tau }
import random { Rng }
import ./rules { Kg }

pub const readings_per_second = 10

// The scale shows multiples of this many kg.
const division = 10

// This leaves room for a truck's bounce in the scale's seven digits.
pub type TruckKg = Int where 1 <= it <= 9_000_000

pub type Event =
  | stop(TruckKg)  // a truck that waits to be weighed
  | roll(TruckKg)  // one that drives straight over
  | silence

pub Event is Shown, FromText {
  misfit = "must be stop:KG, roll:KG or silence, with KG from 1 to 9000000"

  fn text(self) -> Text {
    match self {
      :stop(kg) => "stop:{kg}"
      :roll(kg) => "roll:{kg}"
      :silence => "silence"
    }
  }

  fn read(text: Str) -> Event? {
    match text.split(':').list() {
      ["stop", kg] => :stop(try TruckKg.of(try kg.to_int()))
      ["roll", kg] => :roll(try TruckKg.of(try kg.to_int()))
      ["silence"] => :silence
      else => none
    }
  }
}

pub fn random_event(edit rng: Rng) -> Event {
  kg = rng.between(800, 4400) * division
  match rng.below(10) {
    0 => :silence
    1 | 2 => :roll(kg)
    else => :stop(kg)
  }
}

// A reading is none while the scale is silent. Each event begins with an empty deck.
pub fn Event.readings(self, edit rng: Rng) -> List<Kg?> {
  empty_deck(edit rng) + match self {
    :stop(kg) => crossing(kg, 10, edit rng)
    :roll(kg) => crossing(kg, 1, edit rng)
    :silence => List<Kg?>.filled(4 * readings_per_second, none)
  }
}

pub fn empty_deck(edit rng: Rng) -> List<Kg?> { load(0.0, 4, edit rng) }

// Three axles drive on, one at a time, and then off.
fn crossing(kg: TruckKg, seconds_on_deck: Size, edit rng: Rng) -> List<Kg?> {
  var readings = List<Kg?>()
  for (share, seconds) in [(0.3, 1), (0.65, 1), (1.0, seconds_on_deck), (0.7, 1), (0.35, 1)] {
    readings.append(load(F64(kg) * share, seconds, edit rng))
  }

  readings
}

// A new load bounces on its springs for a few seconds, and the last digit flickers throughout.
fn load(kg: F64, seconds: Size, edit rng: Rng) -> List<Kg?> {
  var readings = List<Kg?>()
  for index in 0..seconds * readings_per_second {
    elapsed = F64(index) / F64(readings_per_second)
    bounce = 0.06 * kg * (-2.0 * elapsed).exp() * (1.5 * tau * elapsed).sin()
    flicker = 1.2 * (rng.float() - 0.5)
    divisions = ((kg + bounce) / F64(division) + flicker).round()
    readings.push(division * (divisions.to_int() else panic("a load is finite")))
  }

  readings
}
