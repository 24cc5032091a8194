// A picture that a place is chosen on, by a click or a drag. A drag belongs to the track where it
// was pressed until it's let go, so the places that it gives may be beyond the track's edges.

// A finger that goes up or down is scrolling the page. One that goes sideways drags, if
// `follows_finger` is set.
pub view Track(follows_finger: Bool, children: view(), on.point: PointerEvent, ...div) {
  var pressed: PointerEvent? = none

  // Whether the latest press has chosen a place, which its click then needn't do.
  var is_drag = false

  fn press(event: PointerEvent) {
    if event.button != 0 { return }
    @pressed = event
    @is_drag = false
  }

  fn drag_to(event: PointerEvent) {
    @is_drag = true
    on.point(event)
  }

  fn move(event: PointerEvent) {
    if @pressed?.id != event.id { return }
    if event.touch {
      if @is_drag or (follows_finger and event.dx.abs() > event.dy.abs()) { drag_to(event) }
    } else if event.pressure > 0.0 {
      drag_to(event)
    } else {
      // A menu that opens during a press can keep its end from the page.
      @pressed = none
    }
  }

  fn lift(event: PointerEvent) {
    if @pressed?.id != event.id { return }
    if @is_drag { on.point(event) }
    @pressed = none
  }

  // A mouse chooses as it's pressed, unless that's the rest of a double click, which may have
  // opened this very track. Only `mousedown` can tell. The keys have a slider of their own.
  <div
    role="presentation"
    on.pointerdown={press(event)}
    on.mousedown={if event.click_count <= 1 and @pressed is some(pressed) { drag_to(pressed) }}
    on.pointermove={move(event)}
    on.pointerup={lift(event)}
    on.pointercancel={@pressed = none}
    on.click={if not replace(edit @is_drag, false) { on.point(event) }}
    ...
  >
    children()
  </div>
}
