// What the pointer does. One pointer sweeps lanes. Two fingers, the wheel or another mouse button
// move the view.
import shading { Vec2 }
import extra/gestures
import ./game { Order }
import ./picture/stage { ground_under }
import ./viewport { Viewport }

pub var viewport = Viewport()

// The place on the ground that the pointer is over.
pub var hand: Vec2? = none

var orders: List<Order> = []
var pointers = gestures.Pointers()
var is_sweeping = false

// Where a press began, until it has moved far enough not to be a tap or the start of a pinch.
var unsure_start: Vec2? = none

pub fn give(order: Order) { @orders.push(order) }

pub fn take_orders() -> List<Order> { replace(edit @orders, []) }

pub fn resize(width: F64, height: F64) { @viewport.resize(width, height) }

pub fn zoom_by(scale: F64) { @viewport.zoom_by(scale) }

pub fn press(event: PointerEvent) {
  @pointers.press(event)
  stop_sweeping()
  @is_sweeping = @pointers.count() == 1 and event.button == 0 and not event.shift
  @unsure_start = place_of(event)
}

pub fn move(event: PointerEvent) {
  if @pointers.move(event) is some(motion) { drag(event, motion) }

  // This comes last, since a drag may have moved the view.
  @hand = place_of(event)
}

fn drag(event: PointerEvent, motion: gestures.Motion) {
  if @is_sweeping {
    if @unsure_start.take() is some(start) { give(:sweep_to(start)) }
    give(:sweep_to(place_of(event)))
  } else {
    @viewport.follow(motion)
  }
}

pub fn lift(event: PointerEvent) {
  @pointers.cancel(event)
  stop_sweeping()
}

pub fn leave() { @hand = none }

pub fn turn_wheel(event: PointerEvent) {
  event.prevent_default()
  @viewport.follow(gestures.wheel(event, always_zooms: true))
}

fn place_of(event: PointerEvent) -> Vec2 { ground_under(@viewport.point_under(event.x, event.y)) }

fn stop_sweeping() {
  @is_sweeping = false
  give(:end_sweep)
}
