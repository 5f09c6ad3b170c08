// Paints the scenery. Each piece is measured from the middle of its base, with y running up.
import gpu
import graphics { RenderPass }
import shading { Rgb, Rgba, Vec2, direction, noise, sin, smoothstep, srgb, vec2, white }
import ./brickwork
import ./houses
import ./shapes { box, disc, oval, repeat, stripes }
import ./stage { Brush, Stage, project }

pub type PropKind = house | stall | fountain | palm | banyan | wall | gatepost | mat

// `at` is the middle of its base. It's drawn over whatever has a smaller `depth`, which for a
// person is their y. `extent` is the length of a wall or of a mat's gateway, from side to side and
// from back to front. `quirk` is a random number that makes it different from others of its kind.
pub data Prop { kind: PropKind, at: Vec2, depth: F32, extent: Vec2 = Vec2.zero(), quirk: F32 = 0 }

// Most props are drawn at the depth where they stand.
pub fn Prop.new(kind: PropKind, at: Vec2, quirk: F32) -> Prop {
  Prop { kind, at, depth: at.y, quirk }
}

const awnings: [Rgb; 3] = [srgb(0xd92b2b), srgb(0x0c9a6a), srgb(0x1f6fd6)]
const fruit: [Rgb; 3] = [srgb(0xffc21f), srgb(0xff6a2a), srgb(0x9bd63a)]
const bark: Rgb = srgb(0x8a5a38)
const dark_leaf: Rgb = srgb(0x17673f)
const light_leaf: Rgb = srgb(0x6cbb4a)
const stone: Rgb = srgb(0xf3ead8)
const water: Rgb = srgb(0x2fb4e0)

// Draws the props from `first` up to `end`.
pub fn draw(
  edit pass: RenderPass,
  stage: Stage,
  scenery: gpu.Buffer<Prop>,
  first: Size,
  end: Size,
) {
  camera = pass.camera
  pass.draw(
    :triangle_strip,
    4,
    end - first,
    :premultiplied,
    (corner, k) => {
      prop = try scenery.items().get(first + k)
      half = project(prop.extent) / 2
      point = vec2(
        if corner % 2 == 0 { -8.5 - half.x } else { 8.5 + half.x },
        if corner < 2 { 15 + half.y } else { -5.5 - half.y },
      )
      (camera.project(project(prop.at) + point * vec2(1, -1)), point)
    },
    (_, point, k) => (try scenery.items().get(first + k)).color_at(stage, point),
  )
}

fn Prop.color_at(self, stage: Stage, point: Vec2) -> Rgba {
  var brush = stage.brush()
  wind = sin(stage.seconds * 0.9 + @quirk * 20)
  match @kind {
    :house => houses.paint(edit brush, stage, point, @quirk)
    :stall => paint_stall(edit brush, point, (@quirk * 3).to_int_clamped(0, 2))
    :fountain => paint_fountain(edit brush, point, stage.seconds)
    :palm => paint_palm(edit brush, point, (@quirk - 0.5) * 3 + wind * 0.2)
    :banyan => paint_banyan(edit brush, point, @quirk, wind)
    :wall => brickwork.paint_wall(edit brush, point, @extent)
    :gatepost => brickwork.paint_gatepost(edit brush, point)
    :mat => brickwork.paint_mat(edit brush, point, @extent)
  }

  stage.lit(brush)
}

fn paint_stall(edit brush: Brush, point: Vec2, trade: Size) {
  brush.paint(box(point, vec2(0, 1), vec2(2.7, 2.2)), bark * 0.3)
  brush.paint(box(vec2(point.x.abs(), point.y), vec2(2.7, 1), vec2(0.14, 2.3)), bark)
  heaps = disc(vec2(repeat(point.x, 1), point.y), vec2(0, 0.3), 0.48)
  brush.paint(max(heaps, point.x.abs() - 2.5), fruit[trade])
  brush.paint(box(point, vec2(0, -0.6), vec2(2.9, 0.8)), bark * 1.7)

  // The stripes draw together toward the back of the awning, and each ends in a scallop.
  across = point.x / max(1 - (point.y - 2.2) * 0.09, 0.1)
  scallops = disc(vec2(repeat(across, 1), point.y), vec2(0, 2.2), 0.5)
  awning = max(min((point.y - 3.5).abs() - 1.3, scallops), across.abs() - 3.5)
  sunlit: F32 = if point.y < 2.5 { 0.7 } else { 1 }
  brush.paint(awning - 0.15, bark * 0.3)
  brush.paint(awning, white * sunlit)
  brush.paint(max(awning, stripes(across, 2, 1)), awnings[trade] * sunlit)
}

fn paint_fountain(edit brush: Brush, point: Vec2, seconds: F32) {
  brush.paint(oval(point, vec2(0, 0), vec2(7.9, 4.7)), stone * 0.45)
  brush.paint(oval(point, vec2(0, 0.9), vec2(7.9, 4.6)), stone)
  pool = oval(point, vec2(0, 0.9), vec2(7, 3.9))
  brush.paint(pool, water * (0.9 - point.y * 0.07))
  brush.paint(
    max(pool, stripes(((point - vec2(0, 0.9)) * vec2(1, 1.8)).length() - seconds, 1.5, 0.2)),
    white,
    0.4,
  )
  brush.paint(box(point, vec2(0, 2.8), vec2(0.5, 2)), stone * 0.6)
  brush.paint(max(oval(point, vec2(0, 4.4), vec2(2.2, 1.1)), point.y - 4.4), stone)
  for k in 1..=3 {
    along = point.x.abs() / (F32(k) * 1.5)
    jet = (point.y - 4.4 - along * (15 - along * 18)).abs()
      / vec2(1, (15 - along * 36) / (F32(k) * 1.5)).length()
    brush.paint(max(jet - 0.1 - sin(along * 20 - seconds * 9) * 0.05, 0.8 - point.y), white, 0.85)
  }
}

fn paint_palm(edit brush: Brush, point: Vec2, lean: F32) {
  brush.paint(oval(point, vec2(0, 0), vec2(1.7, 1)), dark_leaf)
  trunk = box(point, vec2(lean * point.y * point.y / 100, 5), vec2(0.42 - point.y * 0.015, 5))
  brush.paint(trunk, bark)
  brush.paint(max(trunk, stripes(point.y, 0.8, 0.2)), bark * 0.5)
  crown = point - vec2(lean, 10)
  drooping = crown + vec2(0, crown.x * crown.x * 0.12)
  for k in 0..7 {
    frond = drooping.rotate(direction(0.15 - F32(k) * 0.573))
    leaf = oval(frond, vec2(2.3, 0), vec2(2.3, 0.62)) + sin(frond.x * 12) * 0.06
    brush.paint(leaf - 0.08, dark_leaf * 0.7)
    brush.paint(max(leaf, frond.y), light_leaf * 0.7)
  }

  brush.paint(disc(vec2(crown.x.abs(), crown.y), vec2(0.35, -0.4), 0.38), bark * 0.7)
}

fn paint_banyan(edit brush: Brush, point: Vec2, quirk: F32, wind: F32) {
  brush.paint(oval(point, vec2(0, 0), vec2(5.4, 3.2)), dark_leaf.mix(light_leaf, 0.3))
  brush.paint(
    box(point, vec2(0, 2.5), vec2(0.8 + smoothstep(2, -1, point.y), 3)),
    bark * (0.7 + point.x * 0.2).abs(),
  )
  brush.paint(max(stripes(point.x, 1.2, 0.14), box(point, vec2(0, 3), vec2(4, 2.8))), bark * 0.6)
  ruffle = noise(point * 1.6) * 0.5
  for k in reverse 0..9 {
    center =
      vec2(wind * 0.12, 7.4) + direction(F32(k) * 2.4 + quirk * 6) * vec2(1.7, 0.95) * F32(k).sqrt()
    bough = disc(point, center, 2.9) + ruffle
    brush.paint(bough, dark_leaf)
    brush.paint(
      max(bough + 0.1, disc(point, center + vec2(0.5, 0.9), 2.7) + ruffle),
      dark_leaf.mix(light_leaf, center.y * 0.11 - 0.35),
    )
  }
}
