// A picture that a place is chosen on, by a click or a drag. A drag belongs to the track where it
// was pressed until it's let go, so the places that it gives may be beyond the track's edges.

// A finger that goes up or down is scrolling the page. One that goes sideways drags, if
// `follows_finger` is set.
pub view Track(follows_finger: Bool, children: view(), on.point: PointerEvent, ...div) {
  var held: Int? = none

  // Whether the latest press has chosen a place, which its click then needn't do.
  var is_drag = false

  fn follow(event: PointerEvent) {
    if @held == event.id and @is_drag { on.point(event) }
  }

  fn press(event: PointerEvent) {
    if event.button != 0 { return }
    @held = event.id
    @is_drag = not event.touch
    follow(event)
  }

  fn move(event: PointerEvent) {
    if @held != event.id { return }
    if event.touch and follows_finger and event.dx.abs() > event.dy.abs() { @is_drag = true }

    // A menu that opens during a press can keep its end from the page.
    if not event.touch and event.pressure == 0.0 { @held = none }
    follow(event)
  }

  // The keys have a slider of their own.
  <div
    role="presentation"
    on.pointerdown={press(event)}
    on.pointermove={move(event)}
    on.pointerup={
      follow(event)
      @held = none
    }
    on.pointercancel={@held = none}
    on.click={if not replace(edit @is_drag, false) { on.point(event) }}
    ...
  >
    children()
  </div>
}
