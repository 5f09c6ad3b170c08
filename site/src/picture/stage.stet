// What every part of the picture shares: where things go, what light they're in, and a brush to
// paint them with. The picture is flat, like a folk painting, and is measured in meters.
import shading { Rgb, Rgba, Vec2, rgb, saturate, sin, smoothstep, srgb, transparent, vec2, white }

// The ground is squashed by this much, as if it were seen from a rooftop.
pub const foreshortening: F32 = 0.6

pub const grease_color: Rgb = srgb(0x1b1145)
const grease_violet: Rgb = srgb(0x5a1fa8)
const grease_teal: Rgb = srgb(0x0a4f6b)

// Like oil on water, the grease shows bands of color as its thickness changes.
pub fn slick(thickness: F32) -> Rgb {
  band = sin(min(thickness, 2) * 14 - 2)
  grease_color.mix(if band > 0 { grease_violet } else { grease_teal }, band * band * 0.7)
}

// Where something is in the picture, given the place on the ground that it's over.
pub fn project(at: Vec2, height: F32 = 0) -> Vec2 { vec2(at.x, at.y * foreshortening - height) }

pub fn ground_under(point: Vec2) -> Vec2 { vec2(point.x, point.y / foreshortening) }

// `lateness` goes from 0 at the start to 1 at sunset, and `pixel` is a pixel's width in meters.
// `remoteness` goes from 0 in a close-up to 1 when the whole square is in view.
pub data Stage { seconds: F32, lateness: F32, pixel: F32, remoteness: F32 }

pub fn Stage.light(self) -> Rgb {
  white
    .mix(rgb(1.08, 0.92, 0.78), smoothstep(0.3, 0.85, @lateness))
    .mix(rgb(0.6, 0.42, 0.58), smoothstep(0.88, 1.04, @lateness))
}

// A brush builds up one pixel's color from shapes, each of which covers those before it. It paints
// them larger by `swell`.
pub data Brush { pixel: F32, swell: F32 = 0, ink: Rgba = transparent }

pub fn Stage.brush(self) -> Brush { Brush { pixel: @pixel } }

// `distance` is how far the pixel is outside the shape.
pub fn Brush.paint(edit self, distance: F32, color: Rgb, opacity: F32 = 1) {
  @ink = @ink.mix(color.opaque(), saturate(0.5 - (distance - @swell) / @pixel) * opacity)
}

pub fn Brush.wash(edit self, color: Rgb, opacity: F32 = 1) {
  @ink = @ink.mix(color.opaque(), opacity)
}

// What a brush has painted, in the light of the hour. It's premultiplied.
pub fn Stage.lit(self, brush: Brush) -> Rgba { brush.ink * @light().opaque() }
