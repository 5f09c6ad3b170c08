// Runs the game: passes on the player's orders, steps it in time, and draws it on each frame.
import browser
import gpu
import graphics
import ./band
import ./controls
import ./game { Game }
import ./picture/scene { Scene }
import ./picture/town
import ./progress
import ./records { SquareNumber, square_after }
import ./report { Report }
import ./rules/plan { Plan }
import ./rules/square { ticks_per_second }

// Auntie enjoys the party for this long before she moves on to the next square.
const party_seconds = 60

// A hidden tab gets no frames, so only this much lost time is made up.
const most_ticks_due = 3.9

pub var has_gpu: Bool? = none
pub var latest: Report? = none
pub var is_paused = false

// The sun also stands still while somebody's reading the help, or choosing a square.
pub var is_reading = false
pub var is_choosing = false

// The player has put the win's panel away, to watch the party.
pub var is_win_put_away = false

var screen: HTMLCanvasElement? = none
var seed: SquareNumber = progress.last_square()
var tries = 0

// This is on the GPU, and is lost with it.
var shown: Scene? = none

pub fn draw_on(canvas: HTMLCanvasElement) { @screen = canvas }

pub fn set_paused(should_pause: Bool) { @is_paused = should_pause }

pub fn set_reading(should_read: Bool) { @is_reading = should_read }

pub fn set_choosing(should_choose: Bool) { @is_choosing = should_choose }

pub fn put_win_away() { @is_win_put_away = true }

// The player has chosen a square. Those that Auntie goes on to by herself aren't remembered.
pub fn choose(number: SquareNumber) {
  progress.remember_square(number)
  start_morning(number)
}

pub fn start_over() { choose(@seed) }

pub fn next_square() { choose(square_after(@seed)) }

fn start_morning(number: SquareNumber) { (@seed, @tries, @is_paused) = (number, @tries + 1, false) }

// A browser may take its GPU away, as after a long sleep. The game waits until it's back.
task find_gpu {
  loop {
    @has_gpu = await gpu.start()
    if @has_gpu == true {
      await gpu.lost()
      (@has_gpu, @shown) = (none, none)
    }

    await sleep(2s)
  }
}

task move_on {
  run while @latest is some(report)
    and report.is_auntie_steering
    and report.seconds_since_end >= party_seconds

  if report.seed == @seed { start_morning(square_after(@seed)) }
}

task play {
  run while @screen is some(canvas)
  restart on @tries

  scenery = town.build(@seed, Plan(@seed))
  var game = Game(@seed)
  @shown = none
  if @latest?.is_auntie_steering == false { game.obey(:let_auntie_steer(false)) }
  var last_frame = await Window.next_frame(), ticks_due = 0.0
  loop {
    now = await Window.next_frame()
    seconds = (now - replace(edit last_frame, now)) / 1000
    if @has_gpu != true { continue }
    if not (@is_paused or @is_reading or @is_choosing) {
      ticks_due = min(ticks_due + seconds * ticks_per_second, most_ticks_due)
    }

    if advance(edit game, edit ticks_due) or @shown is none {
      @shown = Scene(game.snapshot(), scenery)
      publish(game.report())
    }

    if @shown is some(scene) { draw(canvas, scene, F32(1 - ticks_due)) }
  }
}

// Returns whether anything may have changed.
fn advance(edit game: Game, edit ticks_due: F64) -> Bool {
  orders = controls.take_orders()
  has_changed = ticks_due >= 1 or not orders.is_empty()
  for order in orders { game.obey(order) }
  got_hint = orders.has(:ask_auntie) and game.report().can_ask_auntie()
  if got_hint or orders.any(order => order is :sweep_to(_) | :let_auntie_steer(false)) {
    progress.remember_square(@seed)
  }

  while ticks_due >= 1 {
    game.step()
    ticks_due -= 1
  }

  has_changed
}

fn publish(report: Report) {
  if @latest is some(before) { band.accompany(before, report) }
  if report.is_players_win() and @latest?.phase != :won { progress.note_win(report) }
  if report.phase != :won { @is_win_put_away = false }
  @latest = report
}

fn draw(canvas: HTMLCanvasElement, scene: Scene, lag: F32) {
  graphics.resize_to_display(canvas)
  controls.resize(F64(canvas.client_width), F64(canvas.client_height))
  scene.draw(canvas, controls.viewport.camera(), controls.hand, lag)
}
