// The referee's own measure of the square, which is paved with 220 tiles by 130.
import shading { Vec2, vec2 }

pub const tile_count = 220 * 130

pub fn tile_under(at: Vec2) -> Int {
  (at.y + 65).to_int_clamped(0, 129) * 220 + (at.x + 110).to_int_clamped(0, 219)
}

pub fn center_of(tile: Size) -> Vec2 { vec2(F32(tile % 220) - 109.5, F32(tile / 220) - 64.5) }

expect tile_under(vec2(5.1, 0.9)) == 65 * 220 + 115 and center_of(65 * 220 + 115) == vec2(5.5, 0.5)
expect tile_under(vec2(-110, -65)) == 0 and tile_under(vec2(110, 65)) == tile_count - 1
