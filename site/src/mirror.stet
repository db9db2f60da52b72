// When a flake flashes. The light is described by its `catch_lean`, which is the lean that a mirror
// needs to send it straight to the viewer.
import ./flake { Lean, full_slope }

pub const full_flash = 1000

// The light is a broad, hazy patch, so a flake catches some of it when its lean is this close.
pub const tolerance = 800

// How brightly a flake flashes, from 0 to `full_flash`.
pub fn flash(lean: Lean, catch_lean: Lean) -> i32 {
  claim 0 <= result <= full_flash
  claim if result > 0 {
    are_within_23_degrees(sight_line(lean), sight_line(catch_lean))
  }

  claim if lean == catch_lean { result == full_flash }

  (across, down) = (lean.x - catch_lean.x, lean.y - catch_lean.y)
  miss = across * across + down * down
  max(full_flash - miss / (tolerance * tolerance / full_flash), 0)
}

spec data Ray { x: Int, y: Int, z: Int, length: Int }

// Where the viewer's line of sight goes after it has bounced off a mirror. By the law of
// reflection, a mirror that faces along n turns the direction v into 2 (n . v) n - (n . n) v, and
// here v is (0, 0, 1). A light that lies along this ray is reflected to the viewer.
spec fn sight_line(lean: Lean) -> Ray {
  claim result.length * result.length == dot(result, result)

  (x, y, z) = (Int(lean.x), Int(lean.y), full_slope)
  square = x * x + y * y + z * z
  Ray { x: 2 * z * x, y: 2 * z * y, z: 2 * z * z - square, length: square }
}

spec fn dot(a: Ray, b: Ray) -> Int { a.x * b.x + a.y * b.y + a.z * b.z }

// The cosine of 23 degrees is 0.9205.
spec fn are_within_23_degrees(a: Ray, b: Ray) -> Bool {
  dot(a, b) * 1000 >= a.length * b.length * 921
}
