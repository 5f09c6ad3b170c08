// The game as the page sees it. This module runs as Wasm, which keeps the twenty thousand people to
// itself, and hands the page only what it needs to draw them.
import ./figures { Cast, Figure }
import ./rules/day { Day }

pub unique type Game { day: Day, cast: Cast }

export fn Game.new(seed: u32) -> Game {
  day = Day(seed)
  Game { cast: Cast(day), day }
}

export fn Game.step(edit self) {
  @cast.remember_places(@day)
  @day.step()
}

export fn Game.figures(self) -> List<Figure> { @cast.figures(@day) }
