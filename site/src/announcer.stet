// The announcer, who calls each fall and gives advice in between.
import ./report { Report }
import ./rules/day { Fall }

pub fn line_for(report: Report) -> Text {
  if report.phase == :won {
    return "They've done it, after {report.falls.with_noun("fall", "falls")} and with {report.time_left()} to spare! {reward(report)}"
  }

  if report.phase == :lost {
    return "The sun's down and the kettles are still up. Everybody had a lovely time."
  }

  if report.has_fresh_break {
    return "That lane is broken, since nobody can get through a wall. Go by a gateway."
  }

  if report.fresh_fall is some(fall) { return call(fall) }
  if report.is_auntie_steering {
    return "Auntie is showing how it's done. Drag through the crowd to take over."
  }

  if not report.has_way_in {
    return "Drag from some clean shirts all the way to the pole."
  }

  if not report.has_exit {
    return "Now drag away from the pole on the far side, so that the greasy have a way out."
  }

  if report.footing != :firm { return "It's getting slippery in there. Hold on, everybody!" }
  "Lanes fade and run dry, so keep sweeping in fresh shirts."
}

fn reward(report: Report) -> Text {
  if not report.is_players_win() { return "Auntie steered, so the kettles are hers." }
  "You've earned {report.kettles_earned().with_noun("kettle", "kettles")}."
}

fn call(fall: Fall) -> Text {
  count = fall.size.with_commas()
  match fall.style {
    :fan => "The Peacock! {count} neighbors fan out across the square."
    :banana => "The Banana! {count} neighbors peel off three ways."
    :noodle => "The Long Noodle! {count} neighbors, served with extra oil."
    :carpet => "The Carpet! {count} neighbors are rolled out for the guests."
    :pancake => "A Pancake! {count} neighbors, too greasy to stand on. Find cleaner shirts."
  }
}
