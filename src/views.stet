// What the bridge shows to the listeners.
import ./rules { Kg }

pub type Status =
  | unavailable
  | moving(Kg)
  | empty(Kg)    // stable, with no truck
  | settled(Kg)  // a truck's stable weight

// A truck whose crossing has ended, and whose recorded weight may be given late.
pub data Grace {
  truck: Size,
  kg: Kg,
  is_open: Bool,  // to new requests, and not just to those that are already waiting
}

// What the listeners can be told at one instant.
pub data View {
  status: Status,
  truck: Size?,
  // A request that has only now been read may have been sent about an earlier truck.
  has_truck_left: Bool = false,
  grace: Grace? = none,
}

// What a request for a stable weight is about: the truck that's on the deck, or else the one that
// has a grace, which counts as settled at its recorded weight.
pub data Subject {
  truck: Size?,
  status: Status,
  is_open: Bool,  // to new requests, and not just to those that are already waiting
}

pub fn View.subject(self) -> Subject {
  // Rules 5, 6 and 11: only a grace makes it differ from the deck, and no grace hides a silence.
  claim if @status is not :unavailable and @grace is some(given) {
    result.status == :settled(given.kg)
      and result.truck == given.truck
      and result.is_open == given.is_open
  } else {
    result.status == @status and result.truck == @truck and result.is_open != @has_truck_left
  }

  if @grace is some(grace) and @status is not :unavailable {
    Subject { truck: grace.truck, status: :settled(grace.kg), is_open: grace.is_open }
  } else {
    Subject { truck: @truck, status: @status, is_open: not @has_truck_left }
  }
}
