// Draws the neighbors. Each is posed once for each corner of its quad, and painted for each pixel.
import gpu
import graphics { RenderPass }
import shading {
  Rgb, Rgba, Vec2, direction, noise, random, rgb, saturate, smoothstep, srgb, vec2, white,
}
import ../figures { Figure, numbers_per_figure, shirt_count, unpack }
import ./poses { Posture, posture_of }
import ./shapes { box, corner_of, disc, oval, stroke }
import ./stage { Brush, Stage, grease_color, slick }

pub const shirts: [Rgb; shirt_count] = [
  srgb(0xff3b3b), srgb(0xffd21f), srgb(0x14d2d8), srgb(0xff69b8),
  srgb(0xfffaf0), srgb(0x58a8ff), srgb(0xff8c1a), srgb(0x63dd45),
]

const palest_skin: Rgb = srgb(0xf2c094)
const darkest_skin: Rgb = srgb(0xa5683f)
const hair: Rgb = srgb(0x4a3028)
const trousers: Rgb = srgb(0x56608c)
const shadow: Rgb = srgb(0x60384a)

// Even the widest tower is all in front of this.
pub const back_of_tower: F32 = -12

// `point` is the place on the body that a pixel shows. Climbers have a `prominence` of 1, which
// makes them larger and outlines them, so that the tower stands out from the crowd behind it.
data Portrait {
  point: Vec2,
  posture: Posture,
  shirt: Rgb,
  quirk: F32,
  grime: F32,
  grease: Rgb,
  shade: F32,
  prominence: F32,
}

// Draws the figures from `first` up to `end`. `lag` is how much of their latest move is still to
// go.
pub fn draw(
  edit pass: RenderPass,
  stage: Stage,
  figures: gpu.Buffer<F32>,
  first: Size,
  end: Size,
  lag: F32,
) {
  camera = pass.camera
  pass.draw(
    :triangles,
    6 * (end - first),
    1,
    :premultiplied,
    (vertex, _) => {
      figure = unpack(figures.items(), first + vertex / 6)
      portrait = portray(figure, corner_of(vertex), stage.seconds)
      (camera.project(portrait.place(feet_of(figure, lag))), portrait)
    },
    (_, portrait, _) => portrait.paint(stage),
  )
}

// Where the portrait's point is in the picture.
fn Portrait.place(self, feet: Vec2) -> Vec2 {
  turned = @point.rotate(direction(-@posture.tilt))
  feet + vec2(turned.x, -turned.y - @posture.waist) * (1 + @prominence * 0.3)
}

fn is_in_the_tower(figure: Figure) -> Bool {
  figure.pose is :climbing | :falling and figure.ground_y >= back_of_tower
}

// In the spyglass, the tower's edge is a thin line that follows the climbers' own shapes.
pub fn draw_tower_outline(edit pass: RenderPass, stage: Stage, figures: gpu.Buffer<F32>, lag: F32) {
  camera = pass.camera
  pass.draw(
    :triangles,
    6 * figures.size / numbers_per_figure,
    1,
    :premultiplied,
    (vertex, _) => {
      figure = unpack(figures.items(), vertex / 6)
      if not is_in_the_tower(figure) { return none }
      portrait = portray(figure, corner_of(vertex) * 1.2, stage.seconds)
      (camera.project(portrait.place(feet_of(figure, lag))), portrait)
    },
    (_, portrait, _) => {
      var brush = stage.brush()
      head = disc(portrait.point, vec2(0, 0.82), 0.17)
      brush.paint(min(head, min(portrait.legs(), portrait.shirt_shape())) - 0.16, white)
      stage.lit(brush)
    },
  )
}

// A pale edge around the whole tower, without which it would be lost among the shirts behind it.
pub fn draw_tower_glow(edit pass: RenderPass, stage: Stage, figures: gpu.Buffer<F32>, lag: F32) {
  camera = pass.camera
  pass.draw(
    :triangles,
    6 * figures.size / numbers_per_figure,
    1,
    :premultiplied,
    (vertex, _) => {
      figure = unpack(figures.items(), vertex / 6)
      if not is_in_the_tower(figure) { return none }
      point = corner_of(vertex) * 2
      (camera.project(feet_of(figure, lag) - vec2(0, 1.3) + point), point)
    },
    (_, point, _) => {
      var brush = stage.brush()
      brush.paint(point.length() - 1.65, white)
      stage.lit(brush)
    },
  )
}

fn feet_of(figure: Figure, lag: F32) -> Vec2 { figure.feet - figure.motion * lag }

fn portray(figure: Figure, corner: Vec2, seconds: F32) -> Portrait {
  Portrait {
    point: corner * vec2(0.92, 1.2),
    posture: posture_of(figure, seconds),
    shirt: shirts[figure.shirt % shirt_count] * (0.82 + random(figure.who +% 50_000) * 0.22),
    quirk: random(figure.who +% 90_000),
    grime: saturate(figure.grime * 12) * 0.16 + smoothstep(0.5, 1.05, figure.grime) * 0.84,
    grease: slick(figure.grime * 0.25),
    prominence: if figure.pose is :climbing | :falling { 1 } else { 0 },
    shade: if figure.pose is :upright | :cheering { 0.25 } else { 0 },
  }
}

fn Portrait.paint(self, stage: Stage) -> Rgba {
  var brush = stage.brush()
  (point, posture) = (@point, @posture)

  // From far away, faces take on the color of the clothes. Thousands of specks of skin would turn
  // the whole crowd beige.
  clothes = @shirt.mix(@grease * 2.2, @grime)
  skin =
    palest_skin.mix(darkest_skin, @quirk).mix(clothes, stage.remoteness * (0.5 + @grime * 0.35))
  brush.paint(oval(point, vec2(0.15, -0.86), vec2(0.6, 0.2)), shadow, @shade)

  legs = @legs()
  brush.paint(legs - 0.07, hair, @prominence)
  brush.paint(legs, trousers.mix(@shirt, 0.25).mix(@grease, @grime))
  hands = min(disc(point, posture.left_hand, 0.1), disc(point, posture.right_hand, 0.1))
  @paint_shirt(edit brush)
  brush.paint(hands, skin.mix(@grease, @grime * @grime))
  @paint_head(edit brush, skin)
  stage.lit(brush)
}

fn Portrait.legs(self) -> F32 {
  min(
    stroke(@point, vec2(-0.13, -0.1), @posture.left_foot, 0.11),
    stroke(@point, vec2(0.13, -0.1), @posture.right_foot, 0.11),
  )
}

fn Portrait.shirt_shape(self) -> F32 {
  sleeves = min(
    stroke(@point, vec2(-0.27, 0.46), @posture.left_hand, 0.11),
    stroke(@point, vec2(0.27, 0.46), @posture.right_hand, 0.11),
  )
  min(sleeves, box(@point, vec2(0, 0.18), vec2(0.16 + @quirk * 0.05, 0.27)) - 0.15)
}

// Grease spreads over a shirt in blots, until they join up and it shines.
fn Portrait.paint_shirt(self, edit brush: Brush) {
  shirt = @shirt_shape()
  brush.paint(shirt - 0.045, @shirt * 0.35, 0.75)
  brush.paint(shirt - 0.06, hair, @prominence)
  brush.paint(
    shirt,
    @shirt * (0.8 + @point.y * 0.45 - @point.x * 0.25) * (1 - @grime * @grime * 0.6),
  )
  if @grime > 0.01 {
    blots = (noise(@point * 3.5 + @quirk * 90) + 0.05 - @grime * 1.25) * 0.4
    brush.paint(max(shirt - 0.02, blots), @grease, saturate(@grime * 8))
    brush.paint(
      stroke(@point, vec2(-0.18, 0.42), vec2(-0.2, 0.2), 0.025),
      rgb(0.7, 0.7, 1),
      @grime.powi(3) * 0.3,
    )
  }
}

fn Portrait.paint_head(self, edit brush: Brush, skin: Rgb) {
  face = vec2(@point.x.abs(), @point.y - 0.78)
  brush.paint(disc(face, vec2(0, 0.04), 0.215), hair)
  brush.paint(disc(face, vec2(0, -0.02), 0.2), skin)
  headscarf = max(disc(face, vec2(0, 0.05), 0.23), 0.085 - face.y)
  brush.paint(headscarf, @shirt.mix(@grease, smoothstep(0.2, 0.8, @grime)))

  // From far away, a face would only be a smudge.
  clarity = saturate(2 - brush.pixel * 18)
  if clarity > 0 {
    brush.paint(disc(face, vec2(0.075, 0.03), 0.025), grease_color, clarity)
    grin = max(
      disc(face, vec2(0, -0.03), 0.1 + @posture.mouth * 0.04),
      face.y + 0.085 - @posture.mouth * 0.05,
    )
    brush.paint(grin, rgb(0.25, 0.01, 0.02), clarity)
    brush.paint(max(grin, -0.075 - face.y), rgb(1, 1, 1), clarity * @posture.mouth)
  }
}
