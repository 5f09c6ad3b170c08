// Where the scenery goes: the plan's fixtures and walls inside the square, and houses and trees
// around it.
import random { Rng }
import shading { Vec2, vec2 }
import ../rules/plan { Fixture, Plan }
import ../rules/square { corner }
import ../rules/walls { Walls }
import ./props { Prop, PropKind }

// A mat's depth is this far in front of its middle, and a gatepost's in front of its wall, so that
// nobody who's standing by can cover them.
const mat_lead: F32 = 9.5
const gatepost_lead: F32 = 5

// All the scenery, from back to front.
pub fn build(seed: u32, plan: Plan) -> List<Prop> {
  var rng = random.new(seed), scenery = brickwork_of(plan.walls)
  for fixture in plan.fixtures {
    scenery.push(Prop(kind_of(fixture), fixture.at, F32(rng.float())))
  }

  for plot in plots() {
    (x, y) = rng.float32_pair()
    kind: PropKind = if rng.chance(0.76) { :house } else { :banyan }
    scenery.push(Prop(kind, plot + vec2(x, y) * 2 - 1, F32(rng.float())))
    if rng.chance(0.25) { scenery.push(Prop(:palm, plot + vec2(5, 1.5), x)) }
  }

  scenery.sort_with((a, b) => a.depth < b.depth)
  scenery
}

// Where two meet, the wall that runs from back to front is drawn first, and a gatepost last.
fn brickwork_of(walls: Walls) -> List<Prop> {
  var stretches = List<Prop>(), posts = List<Prop>()
  for wall in walls.stretches {
    front = max(wall.from.y, wall.to.y)
    stretches.push(Prop {
      kind: :wall,
      at: wall.middle(),
      depth: front,
      extent: (wall.to - wall.from).abs(),
    })

    for gateway in walls.gateways {
      end = [wall.from, wall.to].first_where(it => it == gateway.from or it == gateway.to)
        else continue

      // A post is set back from its gateway.
      at = end + (end - gateway.middle()).normalize_or_zero() * 1.5
      posts.push(Prop { kind: :gatepost, at, depth: front + gatepost_lead })
    }
  }

  mats = walls.gateways.map(gateway => Prop {
    kind: :mat,
    at: gateway.middle(),
    depth: gateway.middle().y + mat_lead,
    extent: (gateway.to - gateway.from).abs(),
  })

  stretches.sorted_by(prop => prop.extent.y == 0) + mats + posts
}

fn kind_of(fixture: Fixture) -> PropKind {
  match fixture.kind {
    :stall => :stall
    :fountain => :fountain
    :palm => :palm
    :banyan => :banyan
  }
}

// The town goes on far enough to fill a very wide or tall window. The streets in front are set
// back, so that their roofs don't hide the crowd.
fn plots() -> List<Vec2> {
  var found = List<Vec2>()
  for street in 0..56 {
    for number in -20..=20 {
      at = vec2(F32(number) * 11 + F32(street % 2) * 5.5, F32(street) * 10 - 81)
      is_in_view = street < 19 or at.x.abs() < 130
      if is_in_view and not (at.x.abs() < corner.x + 9 and -corner.y < at.y < corner.y + 20) {
        found.push(at)
      }
    }
  }

  found
}
