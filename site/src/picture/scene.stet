// Puts the picture together, from back to front.
import browser
import gpu
import graphics { Frame, Grid, RenderPass, Texture }
import shading { Camera2d, Vec2, black, smoothstep, vec2 }
import ../game { Snapshot }
import ../lookout { Lookout }
import ../rules/lanes { Arrow }
import ../rules/square
import ../trophies { Trophy }
import ./arrows
import ./goods
import ./ground
import ./layers { Layer }
import ./merriment
import ./people
import ./pole
import ./props { Prop }
import ./sky
import ./spyglass { Lens, field_of_view }
import ./stage { Stage, ground_under }

// What the GPU needs to draw the latest tick.
pub type Scene {
  figures: gpu.Buffer<F32>,
  scenery: gpu.Buffer<Prop>,
  layers: List<Layer>,
  grime: Grid<F32>,
  coat: gpu.Buffer<F32>,
  trophies: gpu.Buffer<Trophy>,
  lookout: Lookout,
  seconds: F32,
  lateness: F32,
  party_seconds: F32,
  arrows: gpu.Buffer<Arrow>,
  aunties_hand: Vec2?,
}

pub fn Scene.new(snapshot: Snapshot, scenery: [Prop]) -> Scene {
  var grime = Grid.filled(square.columns, square.rows, F32(0))
  grime.cells = gpu.Buffer.of(snapshot.grime)
  Scene {
    figures: gpu.Buffer.of(snapshot.lineup.numbers),
    scenery: gpu.Buffer.of(scenery),
    layers: layers.interleave(snapshot.lineup.depths, scenery),
    grime,
    coat: gpu.Buffer.of(snapshot.coat),
    trophies: gpu.Buffer.of(snapshot.trophies),
    lookout: snapshot.lookout,
    seconds: snapshot.seconds,
    party_seconds: snapshot.party_seconds,
    lateness: snapshot.lateness,
    arrows: gpu.Buffer.of(snapshot.arrows),
    aunties_hand: snapshot.aunties_hand,
  }
}

// `lag` is how far this frame is behind the latest tick, from 0 to 1.
pub fn Scene.draw(self, canvas: HTMLCanvasElement, camera: Camera2d, hand: Vec2?, lag: F32) {
  var frame = Frame(canvas)
  seconds = @seconds - lag * square.tick_seconds
  stage = Stage {
    seconds,
    lateness: @lateness,
    pixel: camera.size.x / F32(frame.width),
    remoteness: smoothstep(50, 110, camera.size.y),
  }

  size = vec2(F32(frame.width), F32(frame.height))
  lens = Lens(size, pixel_ratio: size.x / F32(max(canvas.client_width, 1)))
  close_up = @draw_close_up(edit frame, stage, lens, lag)
  frame.render_to_screen(black, (edit pass) => {
    pass.camera = camera
    @paint(edit pass, stage, lag)
    arrows.draw(edit pass, stage, @arrows)
    arrows.draw_breaks(edit pass, stage, @arrows)
    for ring in [@aunties_hand, hand] {
      if ring is some(at) { arrows.draw_hand(edit pass, stage, at) }
    }

    lens.draw(edit pass, close_up)
  })
}

fn Scene.draw_close_up(self, edit frame: Frame, stage: Stage, lens: Lens, lag: F32) -> Texture {
  pixels = (lens.radius * 2).to_int_clamped(1, 2048)
  frame.render_to_texture(pixels, pixels, black.opaque(), (edit pass) => {
    size = vec2(field_of_view, field_of_view)
    pass.camera = Camera2d { top_left: @lookout.aim - @lookout.motion * lag - size / 2, size }
    @paint(
      edit pass,
      Stage { ..stage, pixel: field_of_view / F32(pixels), remoteness: 0 },
      lag,
      is_spyglass: true,
    )
  })
}

fn Scene.paint(self, edit pass: RenderPass, stage: Stage, lag: F32, is_spyglass: Bool = false) {
  pass.fill(pixel => {
    point = pixel.position_2d()
    if point.y < sky.horizon_y { return sky.color_at(stage, point) }
    ground.color_at(stage, @grime, ground_under(point))
  })

  party_seconds = @party_seconds - lag * square.tick_seconds
  if @party_seconds > 0 { merriment.draw_fireworks(edit pass, party_seconds) }
  for layer in @layers {
    match layer {
      :people(first, end) => people.draw(edit pass, stage, @figures, first, end, lag)
      :props(first, end) => props.draw(edit pass, stage, @scenery, first, end)
      :pole => pole.draw(edit pass, stage, @coat)
      :tower_glow if is_spyglass => people.draw_tower_outline(edit pass, stage, @figures, lag)
      :tower_glow => people.draw_tower_glow(edit pass, stage, @figures, lag)
    }
  }

  goods.draw(edit pass, stage, @trophies, lag)
  merriment.draw_laughter(edit pass, stage, @figures)
  if @party_seconds > 0 { merriment.draw_confetti(edit pass, party_seconds) }
}
