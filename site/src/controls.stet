// What the pointer does. One pointer sweeps lanes. Two fingers, the wheel or another mouse button
// move the view.
import shading { Vec2 }
import extra/gestures
import ./game { Order }
import ./picture/stage { ground_under }
import ./viewport { Viewport }

pub var viewport = Viewport()

// The place on the ground that the pointer is over.
pub var hand: Vec2? = none

var orders: List<Order> = []
var pointers = gestures.Pointers()
var is_sweeping = false

pub fn give(order: Order) { @orders.push(order) }

pub fn take_orders() -> List<Order> { replace(edit @orders, []) }

pub fn resize(width: F64, height: F64) { @viewport.resize(width, height) }

pub fn zoom_by(scale: F64) { @viewport.zoom_by(scale) }

pub fn press(event: PointerEvent) {
  @pointers.press(event)
  stop_sweeping()
  @is_sweeping = @pointers.count() == 1 and event.button == 0 and not event.shift
  point(event)
}

pub fn move(event: PointerEvent) {
  if @pointers.move(event) is some(motion) and not @is_sweeping { @viewport.follow(motion) }
  point(event)
}

pub fn lift(event: PointerEvent) {
  @pointers.cancel(event)
  stop_sweeping()
}

pub fn leave() { @hand = none }

pub fn turn_wheel(event: PointerEvent) {
  event.prevent_default()
  @viewport.follow(gestures.wheel(event, always_zooms: true))
}

fn point(event: PointerEvent) {
  place = ground_under(@viewport.point_under(event.x, event.y))
  @hand = place
  if @is_sweeping { give(:sweep_to(place)) }
}

fn stop_sweeping() {
  @is_sweeping = false
  give(:end_sweep)
}
