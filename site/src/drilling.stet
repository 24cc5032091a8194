// The cores that the traveler has drilled, which are kept in the browser, and the open one.
import storage
import widgets/toasts

import ./cores/rack { Rack, most_cores, read_rack }
import ./cores/spot { Spot }

// These are saved apart from the finds, so that no damage to a core can cost her one.
live saved = storage.slot("cores", Rack(), from_text: read_rack)

pub live kept = @saved.value.spots
pub var opened: Spot? = none

// Opens the core at a spot, which is drilled first if it's new.
pub fn drill_at(spot: Spot) {
  if @saved.change(rack => rack.keep(spot)) {
    open(spot)
  } else {
    toasts.show(
      "Your log already has {most_cores} cores. Discard one there to drill another.",
      kind: :warning,
    )
  }
}

pub fn open(spot: Spot) { @opened = spot }

pub fn close() { @opened = none }

pub fn discard(spot: Spot) { @saved.change(rack => rack.discard(spot)) }

pub fn discard_all() { @saved.set(Rack()) }
