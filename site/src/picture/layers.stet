// Shuffles the people, the scenery and the pole together, so that nearer things cover farther ones.
import ../rules/square { corner }
import ./people { back_of_tower }
import ./props { Prop }

pub type Layer = people(first: Size, end: Size) | props(first: Size, end: Size) | pole | tower_glow

// Both lists have to be sorted from back to front.
pub fn interleave(figure_depths: [F32], scenery: [Prop]) -> List<Layer> {
  // Only the pole and what's inside the square can have people both behind it and in front.
  var depths = scenery
    .filter(prop => prop.at.x.abs() <= corner.x and prop.depth.abs() <= corner.y)
    .map(prop => prop.depth)
  depths.extend([back_of_tower, 0, corner.y + 1])
  depths.sort_with((a, b) => a < b)

  var layers = List<Layer>(), figures_done: Size = 0, props_done: Size = 0
  for k, depth in depths {
    if k > 0 and depth == depths[k - 1] { continue }
    props_behind = scenery.partition_point(prop => prop.depth < depth)
    figures_behind = figure_depths.partition_point(other => other < depth)
    layers.extend([:props(props_done, props_behind), :people(figures_done, figures_behind)])
    if depth == back_of_tower { layers.push(:tower_glow) }
    if depth == 0 { layers.push(:pole) }
    (figures_done, props_done) = (figures_behind, props_behind)
  }

  layers + [:props(props_done, scenery.size)]
}
