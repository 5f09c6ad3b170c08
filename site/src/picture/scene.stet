// Puts the picture together, from back to front.
import browser
import gpu
import graphics { Frame, Grid, RenderPass }
import shading { Camera2d, black, vec2 }
import ../figures { Figure }
import ../game { Snapshot }
import ../rules/square
import ./ground
import ./people
import ./pole
import ./sky
import ./stage { Stage, ground_under }

// What the GPU needs to draw the latest tick.
pub type Scene {
  figures: gpu.Buffer<Figure>,
  behind_pole: Size,
  grime: Grid<F32>,
  coat: gpu.Buffer<F32>,
  lateness: F32,
}

pub fn Scene.new(snapshot: Snapshot) -> Scene {
  var grime = Grid.filled(square.columns, square.rows, F32(0))
  grime.cells = gpu.Buffer.of(snapshot.grime)
  Scene {
    figures: gpu.Buffer.of(snapshot.figures),
    behind_pole: snapshot.figures.partition_point(figure => figure.ground_y < 0),
    grime,
    coat: gpu.Buffer.of(snapshot.coat),
    lateness: snapshot.lateness,
  }
}

pub fn Scene.draw(self, canvas: HTMLCanvasElement, seconds: F32, lag: F32) {
  frame = Frame(canvas)
  pixel = 230 / F32(frame.width)
  size = vec2(F32(frame.width), F32(frame.height)) * pixel
  frame.render_to_screen(black, (edit pass) => {
    pass.camera = Camera2d { top_left: vec2(0, -22) - size / 2, size }
    @paint(edit pass, Stage { seconds, lateness: @lateness, pixel }, lag)
  })
}

fn Scene.paint(self, edit pass: RenderPass, stage: Stage, lag: F32) {
  pass.fill(pixel => {
    point = pixel.position_2d()
    if point.y < sky.horizon_y { return sky.color_at(stage, point) }
    ground.color_at(stage, @grime, ground_under(point))
  })

  people.draw(edit pass, stage, @figures, 0, @behind_pole, lag)
  pole.draw(edit pass, stage, @coat)
  people.draw(edit pass, stage, @figures, @behind_pole, @figures.size, lag)
}
