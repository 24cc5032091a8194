// What the traveler is reading in a cutaway, and how the pointer and the keys move that.
import ../words { ago, meters }
import ./cells { Fill, Frame }
import ./ink { ink_of }
import ./picture { picture_height, picture_width }
import ./pin { Pin }
import ./probe { Probe }

// The pin moves with the moment and the view, and a cell's place holds still.
pub type Target = pin | cell(Probe)

pub type Source = pointer | keys

pub data Reading { target: Target, source: Source }

// Each share is of the picture's width or height.
pub fn by_pointer(pin: Pin, right: F64, down: F64) -> Reading {
  is_on_pin = pin.covers(right * picture_width, down * picture_height)
  target: Target = if is_on_pin { :pin } else { :cell(Probe.at_shares(right, down)) }
  Reading { target, source: :pointer }
}

// The first press reads the find itself, and each later one goes this many cells.
pub fn by_keys(before: Reading?, pin: Pin, frame: Frame, right: Int, down: Int) -> Reading {
  target: Target = match before?.target {
    none => :pin
    some(:pin) => :cell(pin.foot.moved(frame, right, down))
    some(:cell(probe)) => :cell(probe.moved(frame, right, down))
  }

  Reading { target, source: :keys }
}

// Where it is in the picture.
pub fn Reading.point(self, pin: Pin) -> (F64, F64) {
  if @target is :cell(probe) { probe.middle() } else { pin.head() }
}

pub fn Reading.fill(self, pin: Pin, frame: Frame, cells: [List<Fill>]) -> Fill {
  if @target is :cell(probe) { cells[probe.across(frame)][probe.row] } else { pin.fill }
}

pub fn describe(fill: Fill, step: Int, today: Int) -> Text {
  match fill {
    :air => "Air"
    :water => "Sea"
    :rock => "Volcanic rock"
    :layer(layer) => {
      depth = meters(layer.waterline - layer.base)
      "{ink_of(layer, step).label}, laid {ago(today - layer.step)} under {depth} of water"
    }
  }
}
