// The page: a canvas that fills the window, with a few panels over its sky.
import browser
import icons { Icon }
import site
import extra/zoomable/buttons { Buttons }
import widgets/tooltips
import ./announcer
import ./controls
import ./kettle_row { KettleRow }
import ./report { Report }
import ./scoreboard { Scoreboard }
import ./session
import ./toolbar { Toolbar }

const config = site.Config { wasm: ["site/src/game"] }

view Page() {
  <main
    class="light"
    on.keydown={
      toolbar.press_key(event)
      controls.press_key(event)
    }
  >
    <canvas
      role="img"
      aria-label="Twenty thousand neighbors around a greased pole"
      on.mount={session.draw_on(element)}
      on.pointerdown={controls.press(event)}
      on.pointermove={controls.move(event)}
      on.pointerup={controls.lift(event)}
      on.pointercancel={controls.lift(event)}
      on.pointerleave={controls.leave()}
      on.wheel={controls.turn_wheel(event)}
      on.contextmenu={event.prevent_default()}
    ></canvas>
    if session.has_gpu == false {
      <p class="announcer panel" role="alert">"This page needs WebGPU."</p>
    } else if session.latest is some(report) {
      <Scoreboard report={report}/>
      if not session.is_win_put_away { <Announcement report={report}/> }
      <Toolbar/>
      scale = controls.viewport.zoom.scale
      <div class="zoom">
        <Buttons
          can_zoom_in={scale < controls.viewport.closest_zoom()}
          can_zoom_out={scale > 1}
          on.zoom={controls.zoom_by(value)}
        />
      </div>
    }
    <tooltips.Tooltips/>
  </main>
}

view Announcement(report: Report) {
  <div class="announcer panel" class.is-over={report.phase != :playing}>
    <div class="words">
      <p role="status">{announcer.line_for(report)}</p>
      if report.is_players_win() { <KettleRow count={report.kettles_earned()}/> }
    </div>
    match report.phase {
      :playing => {}
      :won => <div class="choices">
        <button class="primary" on.click={session.next_square()}>"On to the next square"</button>
        <button
          class="icon ghost"
          aria-label="Put this away"
          data-tip="Put this away"
          on.click={session.put_win_away()}
        >
          <Icon name={icons.x}/>
        </button>
      </div>
      :lost => <button class="primary" on.click={session.start_over()}>"Try again"</button>
    }
  </div>
}
