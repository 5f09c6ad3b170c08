// What's drawn: the crowd, the tower, the walls and their gateways.
import shading { Vec2, vec2 }
import test_tabs { BrowserTab, css, role, wait }
import ../rules/plan { Plan }
import ../rules/walls { Span }
import ./pixels {
  count_in_row, develop, is_grease, is_hem, is_lantern, is_mat, is_red, is_sandy, is_smeared,
  is_vivid, is_white, is_yellow, lanterns_of, look, over, pixel_of, wall_height,
}
import ./playing { drag, open_square, skip_squares, sweep, take_over }

with test_tabs

test "the first picture has a bright crowd around a greased pole, under a high sun" {
  set_time_limit(480s)
  tab = open_square()
  expect tab.texts(css("dd")) == ["6:00", "20,000", "0", "firm"]
  expect tab.texts(css(".grease-key b")) == ["pole 100%", "people 0%", "ground 0%"]
  develop(tab, () => {
    expect count_in_row(tab, vec2(-35, 0), is_vivid) >= 3
    expect count_in_row(tab, vec2(-11, 2), is_vivid) == 0
    expect is_grease(look(tab, vec2(-0.5, -60))) and not is_grease(look(tab, vec2(-0.5, -8)))
    expect is_white(look(tab, vec2(30, -84)))
    stall = Plan(1).fixtures.first_where(fixture => fixture.kind == :stall) else panic("no stall")
    expect is_white(look(tab, over(stall.at + vec2(0.9, 0), 3)))
    kettle = look(tab, vec2(15.6, -71.3))
    expect kettle.r > 240 and 140 < kettle.g < 170 and kettle.b < 70
    sky = look(tab, vec2(-30, -90))
    expect sky.b > sky.r + 100
  })
}

test "a tower rises, and its slide wipes the pole and greases the climbers" {
  set_time_limit(1920s)
  tab = open_square()
  develop(tab, () => { expect is_grease(look(tab, vec2(-0.5, -25))) })
  sweep(tab, 80, -60)
  wait(9s)
  develop(tab, () => {
    expect count_in_row(tab, vec2(-4, -6), is_vivid) >= 5

    // The spyglass is on the top climber, who has the grease just overhead.
    expect count_in_row(tab, vec2(87, -86), is_grease) >= 3
  })

  wait(6200ms)
  develop(tab, () => {
    expect not is_grease(look(tab, vec2(-0.5, -25)))
    expect count_in_row(tab, vec2(-22, -1), is_smeared) >= 3

    // A "HA" floats over some red shirts. Its strokes are thin, so this tries every pixel.
    expect [-20.0, -19.75, -19.5].sum(x => count_in_row(tab, vec2(F32(x), -17.5), is_white)) >= 2
  })

  expect tab.has_text(role(:status), "The Peacock!")
  expect tab.texts(css("dd"))[0] == "5:45" and tab.texts(css("dd"))[1].starts_with("19,")
  expect not tab.is_visible("pole 100%") and not tab.is_visible("people 0%")
}

test "in the spyglass, the tower's white outline is a thin line" {
  set_time_limit(480s)
  tab = open_square()
  wait(10s)
  develop(tab, () => {
    // This goes across the spyglass a pixel at a time, below the top climber.
    row = List.filled_by(70, k => is_white(tab.color_at(css("canvas"), 791 + F64(k), 130)))
    expect 1 <= row.count(it => it) <= 6
  })
}

test "walls and gateways show over the crowd, and a sweep across a wall is crossed out there" {
  set_time_limit(480s)
  tab = open_square()
  skip_squares(tab, 4)
  develop(tab, () => {
    for place in [vec2(30, -10), vec2(-30, 5), vec2(-18, 25), vec2(18, -25)] {
      top = over(place, wall_height)
      expect is_sandy(look(tab, top)) and is_grease(look(tab, top - vec2(1.1, 0.85)))
    }

    for lantern in lanterns_of(5) { expect is_lantern(look(tab, lantern)) }
    expect not is_red(look(tab, vec2(30, 0)))
  })

  sweep(tab, 50, 5)
  develop(tab, () => {
    expect is_red(look(tab, vec2(30, 0))) and is_red(look(tab, vec2(31.5, 1.5)))
  })

  expect tab.has_text(role(:status), "nobody can get through a wall")
  tab.click("Rub out the lanes")
  wait(100ms)
  expect tab.has_text(role(:status), "all the way to the pole")
}

// A gateway's middle, and a meter along its wall and through it.
fn bearings_of(gateway: Span) -> (Vec2, Vec2, Vec2) {
  along = (gateway.to - gateway.from).normalize_or_zero().abs()
  (gateway.middle(), along, vec2(along.y, along.x))
}

fn sweep_through(tab: BrowserTab, place: Vec2, way: Vec2) {
  drag(tab, pixel_of(tab, over(place - way * 4)), pixel_of(tab, over(place + way * 4)))
}

test "a mat shows each gateway's real opening over the crowd, and a sweep over it gets through" {
  set_time_limit(20m)
  number = each(9, 10, 11, 12)
  tab = open_square()
  tab.resize(1280, 760)
  skip_squares(tab, number - 1)
  tab.press("p")
  take_over(tab)
  gateways = Plan(u32(number)).walls.gateways.map(bearings_of)
  for (middle, _, through) in gateways { sweep_through(tab, middle, through) }
  tab.hover("Pause")
  develop(tab, () => {
    for (middle, along, through) in gateways {
      expect is_mat(look(tab, over(middle - through * 4.5)))

      // The opening is 8 meters wide, and the hems are just inside that.
      to_hem = along * vec2(3.65, 3.42)
      for place in [middle - through * 4, middle + through * 4] {
        expect is_hem(look(tab, over(place - to_hem))) and is_hem(look(tab, over(place + to_hem)))
      }

      // The sweep's last arrow is drawn over the mat.
      expect [3.7, 4.0, 4.3].any(meters => {
        color = look(tab, over(middle + through * F32(meters)))
        is_white(color) or is_yellow(color)
      })
    }
  })

  for (middle, along, through) in gateways {
    for place in [middle - along * 3, middle + along * 3] { sweep_through(tab, place, through) }
  }

  wait(100ms)
  expect not tab.has_text(role(:status), "nobody can get through a wall")
  (center, sideways, forward) = gateways[0]
  sweep_through(tab, center - sideways * 4.6, forward)
  wait(100ms)
  expect tab.has_text(role(:status), "nobody can get through a wall")
}
