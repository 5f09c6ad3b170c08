// Puts the picture together, from back to front.
import browser
import gpu
import graphics { Frame }
import shading { Camera2d, srgb, vec2 }
import ../figures { Figure }
import ../game { Game }
import ./people
import ./stage { Stage }

// What the GPU needs to draw the latest tick.
pub type Scene { figures: gpu.Buffer<Figure> }

pub fn Scene.new(game: Game) -> Scene { Scene { figures: gpu.Buffer.of(game.figures()) } }

pub fn Scene.draw(self, canvas: HTMLCanvasElement, seconds: F32, lag: F32) {
  frame = Frame(canvas)
  pixel = 230 / F32(frame.width)
  size = vec2(F32(frame.width), F32(frame.height)) * pixel
  stage = Stage { seconds, lateness: 0, pixel }
  frame.render_to_screen(srgb(0xf0d9ae), (edit pass) => {
    pass.camera = Camera2d { top_left: vec2(0, -22) - size / 2, size }
    people.draw(edit pass, stage, @figures, 0, @figures.size, lag)
  })
}
