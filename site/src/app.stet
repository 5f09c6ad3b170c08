// The page: it steps the game, and draws it on each frame.
import browser
import gpu
import graphics
import site
import ./controls
import ./game { Game }
import ./picture/scene { Scene }
import ./picture/town
import ./rules/plan { Plan }
import ./rules/square { ticks_per_second }

const config = site.Config { wasm: ["site/src/game"] }

var screen: HTMLCanvasElement? = none
var has_gpu: Bool? = none

// A browser may take its GPU away, as after a long sleep, and then have none for a while.
task find_gpu {
  loop {
    @has_gpu = await gpu.start()
    if @has_gpu == true {
      await gpu.lost()
      @has_gpu = none
    }

    await sleep(2s)
  }
}

task play {
  run while @has_gpu == true and @screen is some(canvas)

  scenery = town.build(1, Plan(1).fixtures)
  var game = Game(1), scene = Scene(game.snapshot(), scenery)
  var last_frame = await Window.next_frame(), ticks_due = 0.0
  loop {
    now = await Window.next_frame()

    // A hidden tab gets no frames, so the gap is limited.
    ticks_due = min(ticks_due + (now - last_frame) / 1000.0 * ticks_per_second, 3.5)
    last_frame = now
    for order in controls.take_orders() { game.obey(order) }
    while ticks_due >= 1 {
      game.step()
      ticks_due -= 1
      if ticks_due < 1 { scene = Scene(game.snapshot(), scenery) }
    }

    graphics.resize_to_display(canvas)
    controls.resize(F64(canvas.client_width), F64(canvas.client_height))
    scene.draw(canvas, controls.viewport.camera(), controls.hand, F32(1 - ticks_due))
  }
}

view Page() {
  <main>
    <canvas
      role="img"
      aria-label="Twenty thousand neighbors around a greased pole"
      on.mount={@screen = element}
      on.pointerdown={controls.press(event)}
      on.pointermove={controls.move(event)}
      on.pointerup={controls.lift(event)}
      on.pointercancel={controls.lift(event)}
      on.pointerleave={controls.leave()}
      on.wheel={controls.turn_wheel(event)}
      on.contextmenu={event.prevent_default()}
    ></canvas>
    if @has_gpu == false { <p>"This page needs WebGPU."</p> }
  </main>
}
