// Paints the walls and their gateways. They're pale on top with a dark edge, so that they stand out
// from bright shirts and greasy ones alike.
import shading { Rgb, Vec2, srgb, vec2, white }
import ../rules/walls { half_thickness }
import ./shapes { box, disc, stripes }
import ./stage { Brush, foreshortening, project }

// A taller wall would hide the gateway behind its end.
const wall_height: F32 = 2

const brick: Rgb = srgb(0x9c3f2a)
const mortar: Rgb = srgb(0x33140f)
const coping: Rgb = srgb(0xf6d9a4)
const lantern: Rgb = srgb(0x00b050)
const matting: Rgb = srgb(0x007034)
const hem: Rgb = srgb(0x9dffb0)

// A mat reaches this far to each side of its wall, which is well clear of the lanterns.
const mat_reach: F32 = 5.5

// `extent` is the wall's length from side to side and from back to front, of which one is 0.
pub fn paint_wall(edit brush: Brush, point: Vec2, extent: Vec2) {
  half_top = (extent / 2 + half_thickness) * vec2(1, foreshortening)
  whole = box(point, vec2(0, wall_height / 2), half_top + vec2(0, wall_height / 2))
  top = box(point, vec2(0, wall_height), half_top)
  brush.paint(whole - edge_width(brush), mortar)
  brush.paint(whole, brick)

  // The bricks and the coping stones are laid from the front end.
  laid = point + project(vec2(0, extent.y / 2))
  stagger: F32 = if stripes(laid.y - 0.35, 1.4, 0.7) < 0 { 0.8 } else { 0 }
  joints = min(stripes(laid.y, 0.7, 0.1), stripes(laid.x + stagger, 1.6, 0.1))
  brush.paint(max(whole, joints), mortar, 0.4)
  brush.paint(top, coping)
  along = if extent.y > 0 { laid.y } else { laid.x }
  brush.paint(max(top, stripes(along + 0.75, 1.5, 0.15)), brick, 0.4)
}

// A green lantern stands on each side of a gateway.
pub fn paint_gatepost(edit brush: Brush, point: Vec2) {
  globe = disc(point, vec2(0, wall_height), 1.1 + brush.pixel * 0.8)
  brush.paint(globe - 0.3 - edge_width(brush), mortar)
  brush.paint(globe - 0.3, white)
  brush.paint(globe, lantern)
}

// A mat lies flat in a gateway, whose `extent` is like a wall's. It's just as wide as the opening,
// which is a tile short of each end. The people on it show through.
pub fn paint_mat(edit brush: Brush, point: Vec2, extent: Vec2) {
  along = extent.normalize_or_zero()
  half = project(extent / 2 - along + vec2(along.y, along.x) * mat_reach)
  offset = point.abs()
  mat = box(offset, Vec2.zero(), half)
  brush.paint(mat, matting, 0.9)

  // Only its sides have a hem, so that it looks like a way through.
  from_side = (half - offset).dot(along)
  brush.paint(max(mat, from_side - edge_width(brush) * 1.4), mortar)
  brush.paint(max(mat, (from_side - edge_width(brush) * 0.7).abs() - edge_width(brush) * 0.35), hem)
}

// The edge is never less than a pixel wide, even on a phone.
fn edge_width(brush: Brush) -> F32 { max(0.5, brush.pixel) }
