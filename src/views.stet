// What the bridge shows to the listeners.
import ./rules { Kg }

pub type Status =
  | unavailable
  | moving(Kg)
  | empty(Kg)    // stable, with no truck
  | settled(Kg)  // a truck's stable weight

// A truck whose crossing has ended, and whose recorded weight may be given late.
pub data Grace {
  truck: Size,
  kg: Kg,
  is_open: Bool,  // to new requests, and not just to those that are already waiting
}

// What the listeners can be told at one instant.
pub data View {
  status: Status,
  truck: Size?,
  // A request that has only now been read may have been sent about an earlier truck.
  has_truck_left: Bool = false,
  grace: Grace? = none,
}

// What a request for a stable weight is answered from. To it, a truck that has a grace is still
// standing on the deck, at its recorded weight.
pub fn View.with_grace(self) -> View {
  // Rules 5 and 11: it hides no silence, and changes nothing without a grace.
  claim if @status is :unavailable or @grace is none { result == self }

  // Rules 6 and 11.
  claim if @status is not :unavailable and @grace is some(given) {
    result.status == :settled(given.kg)
      and result.truck == given.truck
      and result.has_truck_left != given.is_open
  }

  grace = @grace else return self
  if @status is :unavailable { return self }
  View { status: :settled(grace.kg), truck: grace.truck, has_truck_left: not grace.is_open }
}
