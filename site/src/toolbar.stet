// The buttons, their keys, and the help.
import icons { Icon }
import widgets/dialog
import widgets/shortcuts { Command }
import ./band
import ./controls
import ./session
import ./squares { Squares }

table Tool    | label: Str               | keys: Str {
  auntie      | "Let Auntie steer"       | "a"
  ask_auntie  | "Ask Auntie"             | "h"
  rub_out     | "Rub out the lanes"      | "x"
  pause       | "Pause"                  | "p"
  start_over  | "Start this square over" | "shift+r"
  next_square | "Next square"            | "shift+n"
  squares     | "Squares"                | "s"
  sound       | "Sound"                  | "m"
  help        | "How to play"            | "?"
}

const commands: List<Command<Tool>> =
  Tool.all.map(tool => Command { id: tool, label: tool.label, keys: tool.keys })

var listener = shortcuts.Listener()

pub fn press_key(event: KeyEvent) {
  if @listener.press(event, commands) is some(tool) and not event.repeat { use_tool(tool) }
}

fn use_tool(tool: Tool) {
  match tool {
    :auntie => controls.give(:let_auntie_steer(session.latest?.is_auntie_steering != true))
    :ask_auntie => controls.give(:ask_auntie)
    :rub_out => controls.give(:rub_out)
    :pause => session.set_paused(not session.is_paused)
    :start_over => session.start_over()
    :next_square => session.next_square()
    :squares => session.set_choosing(true)
    :sound => band.toggle()
    :help => session.set_reading(true)
  }
}

pub view Toolbar() {
  <div class="tools panel" role="group" aria-label="Controls">
    <ToolButton tool={:auntie} icon={icons.megaphone} is_on={session.latest?.is_auntie_steering}/>
    <ToolButton
      tool={:ask_auntie}
      icon={icons.lightbulb}
      is_disabled={session.latest?.can_ask_auntie() != true}
    />
    <ToolButton tool={:rub_out} icon={icons.eraser}/>
    <ToolButton tool={:pause} icon={icons.pause} is_on={session.is_paused}/>
    <ToolButton tool={:start_over} icon={icons.rotate_ccw}/>
    <ToolButton tool={:next_square} icon={icons.skip_forward}/>
    <ToolButton tool={:squares} icon={icons.map}/>
    <ToolButton tool={:sound} icon={icons.music} is_on={band.is_playing}/>
    <ToolButton tool={:help} icon={icons.info}/>
  </div>
  if session.is_reading { <Help/> }
  if session.is_choosing { <Squares/> }
}

view ToolButton(tool: Tool, icon: icons.Drawing, is_on: Bool? = none, is_disabled: Bool = false) {
  <button
    class="icon ghost"
    aria-label={tool.label}
    aria-pressed={is_on}
    disabled={is_disabled}
    data-tip={tool.label}
    on.click={use_tool(tool)}
  >
    <Icon name={icon}/>
  </button>
}

view Help() {
  <dialog.Dialog aria-label="How to play" on.close={session.set_reading(false)}>
    <h2 tabindex="-1" autofocus>"Get somebody to the top before sunset"</h2>
    <p>"Every slide wipes a little of the pole, and brings the grease down into the crowd."</p>
    <p>
      <b>"Drag toward the pole"</b>
      " to lay a white lane. People run along it and climb, until one of them touches fresh grease and they all slide off with some of it."
    </p>
    <p>
      <b>"Drag away from the pole"</b>
      " to lay a yellow exit, which only the greasy take. Without one they go back for another try, and nobody can stand on them."
    </p>
    <p>
      "A tower falls away from the lane that fed it, so put the exit opposite. Scroll or pinch to zoom, and use the right button or two fingers to look around."
    </p>
    <p>
      <b>"Walls"</b>
      " start at No. 5, and stop people, grease and lanes alike. Follow the streets, and sweep over the green mat in each gateway, which marks its opening. A red cross shows where a wall has broken your lane. Start your exit in the pole's own yard."
    </p>
    <p>
      <b>"Ask Auntie"</b>
      " with the light bulb or H, if you're steering and don't know where to sweep. She lays one way in and one exit, which fade like your own, and leaves the rest to you. It works while paused too."
    </p>
    <p>
      <b>"Kettles"</b>
      " are for winning: one, or two or three if your time to spare reaches the marks on the scoreboard. You earn none if Auntie steers, or you ask her, after the first ten seconds. Your best times are in Squares."
    </p>
    <p>"With a keyboard, the arrows move the ring, and it lays a lane while you hold Shift."</p>
    <shortcuts.Sheet commands={commands}/>
    <footer>
      <button class="primary" on.click={session.set_reading(false)}>"Up we go"</button>
    </footer>
  </dialog.Dialog>
}
