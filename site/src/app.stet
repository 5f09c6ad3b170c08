// The page: a canvas that fills the window, with a few panels over its sky.
import browser
import site
import ./announcer
import ./controls
import ./scoreboard { Scoreboard }
import ./session

const config = site.Config { wasm: ["site/src/game"] }

view Page() {
  <main class="light">
    <canvas
      role="img"
      aria-label="Twenty thousand neighbors around a greased pole"
      on.mount={session.draw_on(element)}
      on.pointerdown={controls.press(event)}
      on.pointermove={controls.move(event)}
      on.pointerup={controls.lift(event)}
      on.pointercancel={controls.lift(event)}
      on.pointerleave={controls.leave()}
      on.wheel={controls.turn_wheel(event)}
      on.contextmenu={event.prevent_default()}
    ></canvas>
    if session.has_gpu == false {
      <p class="announcer panel" role="alert">"This page needs WebGPU."</p>
    } else if session.latest is some(report) {
      <Scoreboard report={report}/>
      <p class="announcer panel" role="status">{announcer.line_for(report)}</p>
    }
  </main>
}
