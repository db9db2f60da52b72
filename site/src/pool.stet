// The pool below the window, and the paper lantern that floats on it at night.
import graphics { Texture }
import shading { Rgb, Vec2, cos, exp, noise, rgb, sin, smoothstep, vec2 }
import ./shapes
import ./sky { Sky, flame, waterline }
import ./view { View }

const lantern_radii = vec2(0.04, 0.036)

// Adds the pool and the lantern to a point of the scene.
pub fn over(scene: Texture, point: Vec2, view: View, sky: Sky) -> Rgb {
  behind = scene.sample(view.uv_of(point)).rgb()
  wet = view.coverage(point.y - waterline)
  color = if wet > 0 { behind.mix(water(scene, point, view, sky), wet) } else { behind }
  if sky.lantern > 0 { with_lantern(color, point, view, sky) } else { color }
}

fn water(scene: Texture, point: Vec2, view: View, sky: Sky) -> Rgb {
  // The reflection is squeezed to fit the pool, of which a wide canvas shows only a strip.
  squeeze = (view.camera.size.x / view.camera.size.y * 2.4).clamp(1.5, 3.4)
  out = max(point.y - waterline, 0)
  sway = ripple(point, sky) * (0.006 + min(out, 0.25) * 0.16)
  mirrored = view.uv_of(vec2(point.x + sway, waterline - out * squeeze + sway * 0.6))

  // What's off the canvas wasn't drawn, so its reflection fades away.
  streak = vec2(0, view.pixel * 1.2) / view.camera.size
  seen = (scene.sample(mirrored + streak) + scene.sample(mirrored - streak)).rgb()
  strength = 0.2 * exp(out * -squeeze * 0.9) * smoothstep(0, 0.1, mirrored.y)
  sky.ambient * rgb(0.01, 0.03, 0.04) + seen * rgb(0.8, 0.95, 1) * strength
}

// From -1 to 1. The waves look closer together toward the far side.
fn ripple(point: Vec2, sky: Sky) -> F32 {
  distance = 1 / (max(point.y - waterline, 0) + 0.22)
  noise(vec2(point.x * 5 + sky.time * 0.2, distance * 13 + sky.time * 0.9))
    + noise(vec2(point.x * 11 - sky.time * 0.3, distance * 27 - sky.time * 0.6))
    - 1
}

fn with_lantern(behind: Rgb, point: Vec2, view: View, sky: Sky) -> Rgb {
  offset = point - sky.lantern_at - vec2(0, sin(sky.time * 1.7) * 0.002)
  reflected = vec2(offset.x + ripple(point, sky) * 0.03, (offset.y - 0.075) * 0.6)
  halo = exp(offset.length() * -13) * 0.4 + exp(reflected.length_squared() * -1100) * 0.7
  lit = behind + flame * flame * halo

  // The paper is stretched over ribs, between two dark caps.
  across = offset.x / max(lantern_radii.x * cos(offset.y * 36).abs().sqrt(), 0.001)
  paper =
    flame * flame * ((1.4 + exp(offset.length() * -75) * 16) * (1 - cos(across * 8).powi(8) * 0.45))
  caps = view.coverage(min(0.017 - offset.x.abs(), 0.005 - (offset.y.abs() - 0.036).abs()))
  lantern =
    lit.mix(paper, view.coverage(shapes.oval(offset, lantern_radii))).mix(flame * 0.04, caps)
  behind.mix(lantern, sky.lantern)
}
