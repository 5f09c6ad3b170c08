import shading { vec2 }
import /site/src/rules/neighbor { Neighbor }

// There's a wall at x = 30, which ends at y = 10.
fn judge(before: Frame, after: Frame) -> Text? {
  Survey([Span { from: vec2(30, -65), to: vec2(30, 10) }]).foul(before, after)
}

fn pair(one: Vec2, other: Vec2) -> Frame {
  Frame {
    people: [Neighbor { at: one, stance: :sliding }, Neighbor { at: other }],
    on_people: [900, 0],
    on_ground: List.filled(tile_count, 0),
    holders: [0],
  }
}

fn judge_move(from: Vec2, to: Vec2) -> Text? {
  judge(pair(from, Vec2.zero()), pair(to, Vec2.zero()))
}

test judge_move {
  vec2(28, 0), vec2(29, 1)       => none
  vec2(28, 12), vec2(32, 12)     => none
  vec2(28, 0), vec2(29.5, 0)     => "neighbor 0 went into a wall"
  vec2(29, 0), vec2(31, 0)       => "neighbor 0 went into a wall"
  vec2(20, 0), vec2(40, 0)       => "neighbor 0 went into a wall"
  vec2(29, 10.5), vec2(29.5, 11) => "neighbor 0 went into a wall"
}

test "a smear, a tumble and a prize may each pass through a gateway, but not a wall" {
  y = F32(each(0, 12))
  before = pair(vec2(29, y), vec2(31, y))
  var bowled = copy before
  bowled.people[1].stance = :sliding
  after = each(Frame { ..before, on_people: [899, 1] }, Frame { ..before, holders: [1] }, bowled)
  expect (judge(before, after) is none) == (y == 12)
}

test "no grease gets under a wall" {
  before = pair(vec2(29, 0), vec2(20, 0))
  var after = copy before
  after.on_ground[65 * 220 + 139] = 1
  expect judge(before, after) == "tile 14439 was smeared under a wall"
}
