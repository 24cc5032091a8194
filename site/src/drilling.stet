// The cores that the traveler has drilled, which are kept in the browser, and the open one.
import storage
import widgets/toasts

import ./cores/rack { Rack, most_cores, read_rack }
import ./geology/side { column_count }
import ./geology/spot { Spot, nearest_side }
import ./helm

// These are saved apart from the finds, so that no damage to a core can cost her one.
live saved = storage.slot("cores", Rack(), from_text: read_rack)

pub live kept = @saved.value.spots
pub var opened: Spot? = none

// Where the drill would go, while she's choosing.
pub var aim: Spot? = none
pub live can_aim = not helm.is_sailing and helm.steps_ago == 0

pub fn begin_aiming() {
  if not @can_aim { return }
  side = nearest_side(helm.voyage.pose.bearing)
  aim_at(Spot { island: helm.nearest, side, column: column_count / 2 })
}

pub fn aim_at(spot: Spot) { @aim = spot }

pub fn stop_aiming() { @aim = none }

// Opens the core at a spot, which is drilled first if it's new.
pub fn drill_at(spot: Spot) {
  if @saved.change(rack => rack.keep(spot)) {
    stop_aiming()
    open(spot)
  } else {
    toasts.show(
      "Your log already has {most_cores} cores. Discard one there to drill another.",
      kind: :warning,
    )
  }
}

pub fn open(spot: Spot) { @opened = spot }

pub fn close() { @opened = none }

pub fn discard(spot: Spot) { @saved.change(rack => rack.discard(spot)) }

pub fn discard_all() { @saved.set(Rack()) }
