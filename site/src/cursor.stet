// How the tool in hand is shown over the glass.
import shading { Rgb, Vec2, exp, gray, rgb, smoothstep, vec2 }
import ./plane
import ./shapes
import ./sky
import ./touch { Tool }
import ./view { View }

pub const ultraviolet = rgb(0.42, 0.1, 1)
const brass = rgb(1.5, 0.95, 0.35)

// `heading` is the way that the tool is going, while it `is_down`.
pub data Cursor {
  tool: Tool,
  at: Vec2,
  radius: F32,
  heading: Vec2 = vec2(0, -1),
  is_down: Bool = false,
}

// How clearly the cured flakes at a point are marked, from 0 to 1. The lamp shows them all, and the
// comb and the magnet only the ones that they can't move. Fill leaves them their true colors.
pub fn Cursor.reveals(self, point: Vec2) -> F32 {
  match @tool {
    :comb | :magnet => smoothstep(@radius * 1.5, @radius, (point - @at).length())
    :lamp => 1
    :fill => 0
  }
}

pub fn Cursor.over(self, behind: Rgb, point: Vec2, view: View) -> Rgb {
  offset = point - @at
  rim = view.coverage(view.pixel * 0.6 - (offset.length() - @radius).abs())
  ringed = behind.mix(gray(1.2), rim * (if @is_down { 0.25 } else { 0.5 }))
  match @tool {
    :comb => @with_comb(ringed, offset, view) + @hour_mark(point, view)
    :magnet => @with_magnet(ringed, offset, view)
    :lamp => ringed + @lamplight(offset, view)
    :fill => with_tip(behind, offset, view)
  }
}

// Paints a shape with a soft shadow, so that it shows over the brightest flakes.
fn painted(behind: Rgb, color: Rgb, inside: F32, view: View) -> Rgb {
  (behind * (1 - smoothstep(view.pixel * -5, 0, inside) * 0.75)).mix(color, view.coverage(inside))
}

fn Cursor.with_comb(self, behind: Rgb, offset: Vec2, view: View) -> Rgb {
  (along, across) = (offset.dot(@heading) / @radius, @heading.cross(offset) / @radius)
  spine = shapes.limb(vec2(across, along), vec2(-0.62, 0.16), 0.07, vec2(0.62, 0.16), 0.07)
  tooth_at = (across * 5).round().clamp(-3, 3) / 5
  tooth = shapes.limb(vec2(across, along), vec2(tooth_at, 0.16), 0.045, vec2(tooth_at, -0.3), 0.012)
  painted(behind, brass * (0.6 + along * 1.2), max(spine, tooth) * @radius, view)
}

// While the comb moves, a ring shows where the light will be when the combed flakes flash.
fn Cursor.hour_mark(self, point: Vec2, view: View) -> Rgb {
  if not @is_down { return shading.black }
  gap = ((point - sky.light_at(plane.bearing_of(@heading))).length() - 0.045).abs()
  brass * (view.coverage(0.002 - gap) + exp(gap * -110) * 0.25)
}

fn Cursor.with_magnet(self, behind: Rgb, offset: Vec2, view: View) -> Rgb {
  (pole, thickness) = (vec2(@radius * touch.pole_offset, 0), @radius * 0.05)
  color = if offset.x < 0 { rgb(1.3, 0.05, 0.04) } else { rgb(0.75, 0.8, 0.9) }
  sheen = 0.3 + exp((offset.y / thickness + 0.4).powi(2) * -4) * 0.8
  painted(behind, color * sheen, shapes.limb(offset, -pole, thickness, pole, thickness), view)
}

fn Cursor.lamplight(self, offset: Vec2, view: View) -> Rgb {
  beyond = offset.length() - @radius
  beam = view.coverage(-beyond) * 0.4 + exp(beyond.abs() * -60) * 0.6
  ultraviolet * (beam * (if @is_down { 2.2 } else { 0.2 }))
}

// A small ring round the tip, which is the same size at every zoom.
fn with_tip(behind: Rgb, offset: Vec2, view: View) -> Rgb {
  radius = min(view.camera.size.x, view.camera.size.y) * 0.012
  inside = max(radius * 0.15, view.pixel * 0.6) - (offset.length() - radius).abs()
  behind.mix(shading.black, view.coverage(inside + view.pixel)).mix(brass, view.coverage(inside))
}
