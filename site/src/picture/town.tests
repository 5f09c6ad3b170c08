import ../rules/plan { walled }

test "mats and gateposts stand at their gateways, and each post is drawn after its wall" (
  seed: u32,
) {
  plan = Plan(walled(seed))
  scenery = build(seed, plan)
  posts = scenery.filter(prop => prop.kind == :gatepost)
  for gateway in plan.walls.gateways {
    expect scenery.count(prop => prop.kind == :mat and prop.at == gateway.middle()) == 1
    for end in [gateway.from, gateway.to] {
      expect posts.any(post => (post.at - end).length() == 1.5)
    }
  }

  // Where a gateway ends at a corner, each of the two walls has a post on the same spot.
  for post in posts {
    expect plan.walls.stretches.any(
      wall => wall.distance_to(post.at) < 1 and post.depth > max(wall.from.y, wall.to.y)
    )
  }
}
