// Each slide leaves the pole cleaner, and its climbers filthier between them. A flop needn't.
import ./frame { Frame }

// `on_pole` is the drops that the last fall left there, and `brought` has the drops that each
// climber had on joining the tower.
pub type Scales { on_pole: Int, brought: Map<Size, Size> = Map() }

pub fn Scales.new(morning: Frame) -> Scales { Scales { on_pole: morning.on_pole.sum() } }

// This has to see every tick.
pub fn Scales.foul(edit self, frame: Frame) -> Text? {
  if frame.fall is some(style) {
    before = replace(edit self, Scales(frame))
    gain = before.brought.map((who, drops) => frame.on_people[who] - drops).sum()
    if style != :pancake and @on_pole >= before.on_pole { return "a slide wiped nothing" }
    if style != :pancake and gain <= 0 { return "a slide left its climbers no filthier" }
  }

  for who, person in frame.people {
    if person.stance == :climbing and not @brought.has(who) { @brought[who] = frame.on_people[who] }
  }

  none
}
