// Puts a frame together: the scene, the glow around what's bright in it, and then the screen.
import browser
import graphics { Frame, RenderPass, Texture }
import math { tau }
import shading { Rgb, Vec2, black, direction, exp, gray, smoothstep, transparent, vec2 }
import ./arch
import ./arrow
import ./backing { Backing }
import ./cursor { Cursor }
import ./glaze { Glaze }
import ./glitter
import ./leading
import ./marks { Marks }
import ./outline
import ./pool
import ./sky { Sky }
import ./view { View }

// All that's needed to draw a frame, apart from the flakes.
pub data Sight { view: View, sky: Sky, cursor: Cursor?, marks: Marks? }

// Keeps the stencil from frame to frame, with the view that it was cut for.
pub type Painter { backing: Backing, stencil: Texture, cut_for: View? = none }

pub fn Painter.new(take backing: Backing) -> Painter {
  Painter { backing, stencil: leading.blank_stencil(1, 1) }
}

pub fn Painter.set_backing(edit self, take backing: Backing) {
  (@backing, @cut_for) = (backing, none)
}

pub fn Painter.draw(edit self, canvas: HTMLCanvasElement, glaze: Glaze, sight: Sight) {
  (view, sky) = (sight.view, sight.sky)
  var frame = Frame.new(canvas)
  stencil = @stencil_for(view, frame, glaze)
  scene = frame.render_to_texture(frame.width, frame.height, transparent, (edit pass) => {
    draw_scene(edit pass, stencil, glaze, sight)
  })

  glow = draw_glow(edit frame, scene)
  rim_arrow = if sight.cursor is some(cursor) {
    arrow.on_rim(cursor, sky.bearing, view)
  } else {
    none
  }

  frame.render_to_screen(black, (edit pass) => {
    pass.fill(pixel => {
      point = view.point_at(pixel.uv)
      var light = pool.over(scene, point, view, sky) + glow.sample(pixel.uv).rgb()
      if sight.cursor is some(cursor) { light = cursor.over(light, point, view) }
      if rim_arrow is some(seen) { light = seen.over(light, point, view) }
      develop(light)
    })

    if sight.marks is some(marks) {
      pass.fill_with_alpha(:alpha, pixel => outline.color_at(pixel, stencil, marks, view))
    }
  })
}

fn Painter.stencil_for(edit self, view: View, frame: Frame, glaze: Glaze) -> Texture {
  if @stencil.width != frame.width or @stencil.height != frame.height {
    (@stencil, @cut_for) = (leading.blank_stencil(frame.width, frame.height), none)
  }

  if @cut_for != view { leading.cut_stencil(@stencil, view, @backing, glaze) }
  @cut_for = view
  @stencil
}

fn draw_scene(edit pass: RenderPass, stencil: Texture, glaze: Glaze, sight: Sight) {
  (view, sky) = (sight.view, sight.sky)
  pass.camera = view.camera
  pass.fill(
    pixel => leading.backing(pixel, stencil, sky) else arch.color_at(pixel.position_2d(), view, sky)
  )
  glitter.draw_flakes(edit pass, glaze.flakes, view, sky, sight.cursor)
  pass.fill_with_alpha(:alpha, pixel => leading.color_at(pixel, stencil, view, sky))
  glitter.draw_stars(edit pass, glaze.flakes, view, sky)
}

// The highlights are shrunk to a fixed size, so that the glow is as wide on any screen. Then
// they're blurred by reading rings of their mipmaps.
fn draw_glow(edit frame: Frame, scene: Texture) -> Texture {
  aspect = F32(frame.width) / F32(frame.height)
  width = (aspect.sqrt() * 400).to_int_clamped(1, 2048)
  height = (400 / aspect.sqrt()).to_int_clamped(1, 2048)
  texel = vec2(1 / F32(width), 1 / F32(height))
  highlights = frame.render_to_texture(
    width,
    height,
    transparent,
    sampler: graphics.Sampler { repeats: false },
    (edit pass) => pass.fill(pixel => {
      color = ring_mean(scene, pixel.uv, texel * 0.4, 0)
      color * smoothstep(0.5, 2.2, color.r + color.g + color.b)
    }),
  )

  frame.render_to_texture(width, height, transparent, (edit pass) => pass.fill(pixel => {
    ring_mean(highlights, pixel.uv, texel * 1.6, 1) * 0.16
      + ring_mean(highlights, pixel.uv, texel * 6, 2.8) * 0.14
      + ring_mean(highlights, pixel.uv, texel * 20, 4.5) * 0.16
  }))
}

const ring_samples = 6

fn ring_mean(texture: Texture, uv: Vec2, radius: Vec2, mip_level: F32) -> Rgb {
  var sum = black
  for k in 0..ring_samples {
    offset = direction(F32(k) * tau / ring_samples + 0.3) * radius
    sum += texture.sample(uv + offset, mip_level).rgb()
  }

  sum / ring_samples
}

// Bright colors keep some of their hue, and only the very brightest fade to white.
fn develop(light: Rgb) -> Rgb {
  spill = gray((light.r + light.g + light.b) * 0.012)
  peak = max(max(light.r, light.g), max(light.b, 0.0001))
  same_hue = light * (film_curve(peak) / peak)
  (light + spill).map(film_curve).mix(same_hue, 0.45 * exp(peak * -0.12))
}

fn film_curve(amount: F32) -> F32 { 1 - exp(-amount * 1.15) }
