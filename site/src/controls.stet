// What the pointer does. One pointer sweeps lanes. Two fingers, the wheel or another mouse button
// move the view. The arrow keys can stand in for a pointer.
import shading { Vec2, vec2 }
import extra/gestures
import ./game { Order }
import ./picture/stage { ground_under }
import ./viewport { Viewport }

// How many pixels an arrow key moves the pointer.
const key_step: F32 = 20

pub var viewport = Viewport()

// The pixel of the window that the pointer is at, and the place on the ground that it's over.
var cursor: Vec2? = none
pub live hand = @cursor.map(pixel => place_under(pixel))

var orders: List<Order> = []
var pointers = gestures.Pointers()
var is_sweeping = false

// Where a press began, until it has moved far enough not to be a tap or the start of a pinch.
var unsure_start: Vec2? = none

pub fn give(order: Order) { @orders.push(order) }

pub fn take_orders() -> List<Order> { replace(edit @orders, []) }

pub fn resize(width: F64, height: F64) { @viewport.resize(width, height) }

pub fn zoom_by(scale: F64) { @viewport.zoom_by(scale) }

pub fn press(event: PointerEvent) {
  @pointers.press(event)
  stop_sweeping()
  @is_sweeping = @pointers.count() == 1 and event.button == 0 and not event.shift
  @unsure_start = place_under(pixel_of(event))
}

pub fn move(event: PointerEvent) {
  @cursor = pixel_of(event)
  if @pointers.move(event) is some(motion) { drag(event, motion) }
}

fn drag(event: PointerEvent, motion: gestures.Motion) {
  if @is_sweeping {
    if @unsure_start.take() is some(start) { give(:sweep_to(start)) }
    give(:sweep_to(place_under(pixel_of(event))))
  } else {
    @viewport.follow(motion)
  }
}

pub fn lift(event: PointerEvent) {
  @pointers.cancel(event)
  stop_sweeping()
}

pub fn leave() { @cursor = none }

pub fn turn_wheel(event: PointerEvent) {
  event.prevent_default()
  @viewport.follow(gestures.wheel(event, always_zooms: true))
}

// The arrows move the pointer, which pans the view at the window's edge. It sweeps while Shift is
// held, and each press of Shift starts a new sweep.
pub fn press_key(event: KeyEvent) {
  if @pointers.count() > 0 or event.ctrl or event.alt or event.meta { return }
  if event.key == "Shift" { give(:end_sweep) }
  way = way_of(event.key) else return
  event.prevent_default()
  from = @cursor else @viewport.size() / 2
  if event.shift { give(:sweep_to(place_under(from))) }
  to = @viewport.bring_inside(from + way * key_step, key_step)
  if event.shift { give(:sweep_to(place_under(to))) }
  @cursor = to
}

table way_of(key: Str) -> Vec2? {
  "ArrowLeft"  => vec2(-1, 0)
  "ArrowRight" => vec2(1, 0)
  "ArrowUp"    => vec2(0, -1)
  "ArrowDown"  => vec2(0, 1)
  else         => none
}

fn pixel_of(event: PointerEvent) -> Vec2 { vec2(F32(event.x), F32(event.y)) }

fn place_under(pixel: Vec2) -> Vec2 {
  ground_under(@viewport.point_under(F64(pixel.x), F64(pixel.y)))
}

fn stop_sweeping() {
  @is_sweeping = false
  give(:end_sweep)
}
