// The places that the tests work on, in the plane's units, as in plane.stet.
import shading { vec2 }

// The middle of the bird's body, which is the widest pane.
pub const breast = vec2(0, 0.15)

// These are two panes of the top feather.
pub const top_pupil = vec2(0, -0.86)
pub const top_vane = vec2(0, -0.98)

pub const leftmost_eye = vec2(-0.858, 0)
pub const noon_sun = vec2(0, -1.125)

// This is in the middle of the canvas until the view is moved.
pub const view_middle = vec2(0, -0.31)

// No tool reaches a flake from these.
pub const open_sky = vec2(1.25, -0.7)
pub const wall = vec2(1.5, -1.1)

// How many flakes one tap of the lamp cures in a new peacock, at the tool's usual size. Its circle
// is 0.0154 of the 1.42 that the panes cover, and takes in some lead at the pupil.
pub const cured_by_breast_tap = 1117
pub const cured_by_pupil_tap = 846
