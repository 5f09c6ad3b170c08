// Where the scenery goes: the plan's fixtures inside the square, and houses and trees around it.
import random { Rng }
import shading { Vec2, vec2 }
import ../rules/plan { Fixture }
import ../rules/square { corner }
import ./props { Prop, PropKind }

// All the scenery, from back to front.
pub fn build(seed: u32, fixtures: [Fixture]) -> List<Prop> {
  var rng = random.new(seed), scenery = List<Prop>()
  for fixture in fixtures {
    scenery.push(Prop { kind: kind_of(fixture), at: fixture.at, quirk: F32(rng.float()) })
  }

  for plot in plots() {
    (x, y) = rng.float32_pair()
    kind: PropKind = if rng.chance(0.76) { :house } else { :banyan }
    scenery.push(Prop { kind, at: plot + vec2(x, y) * 2 - 1, quirk: F32(rng.float()) })
    if rng.chance(0.25) {
      scenery.push(Prop { kind: :palm, at: plot + vec2(5, 1.5), quirk: x })
    }
  }

  scenery.sort_with((a, b) => a.at.y < b.at.y)
  scenery
}

fn kind_of(fixture: Fixture) -> PropKind {
  match fixture.kind {
    :stall => :stall
    :fountain => :fountain
    :palm => :palm
    :banyan => :banyan
  }
}

// The town goes on far enough to fill a very wide or tall window. The streets in front are set
// back, so that their roofs don't hide the crowd.
fn plots() -> List<Vec2> {
  var found = List<Vec2>()
  for street in 0..26 {
    for number in -20..=20 {
      at = vec2(F32(number) * 11 + F32(street % 2) * 5.5, F32(street) * 10 - 81)
      is_in_view = street < 19 or at.x.abs() < 130
      if is_in_view and not (at.x.abs() < corner.x + 9 and -corner.y < at.y < corner.y + 20) {
        found.push(at)
      }
    }
  }

  found
}
