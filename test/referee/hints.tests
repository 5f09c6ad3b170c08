import shading { vec2 }

// A way in comes from the left and an exit goes to the right, along y = 0. There's a wall at x
// = 30.
fn is_allowed(way_in: [F32], way_out: [F32]) -> Bool {
  arrows = way_in.map(x => Arrow { at: vec2(x, 0), heading: vec2(1, 0) })
    + way_out.map(x => Arrow { at: vec2(x, 0), heading: vec2(1, 0), is_exit: true })
  is_whole_pair(arrows, [Span { from: vec2(30, -65), to: vec2(30, 10) }])
}

test is_allowed {
  [-12, -9.5], [11.5, 14]                                => true
  [], [11.5, 14]                                         => false
  [-12, -9.5], []                                        => false
  [-12.5, -10], [11.5, 14]                               => false
  [-12, -9.5], [12, 14.5]                                => false
  [-12.2, -9.5], [11.5, 14]                              => false
  [-12, -9.5], [11.5, 14.2]                              => false
  [-9.5], [11.5, 14, 16.5, 19, 21.5, 24, 26.5, 29]       => true
  [-9.5], [11.5, 14, 16.5, 19, 21.5, 24, 26.5, 29, 31.5] => false
}

test "a pair has no broken arrow, and no white one in its exit" {
  arrow = Arrow { at: vec2(5, 0), heading: vec2(1, 0) }
  exit = Arrow { ..arrow, is_exit: true }
  expect is_whole_pair([arrow, exit], [])
  expect not is_whole_pair([arrow, exit, each(arrow, Arrow { ..exit, is_broken: true })], [])
}
