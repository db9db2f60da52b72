// What fresh glaze is made of. It only proposes a flake's color and angle, and flake.stet decides.
import shading { Rgb }
import ./backing
import ./chance
import ./colors
import ./flake { Flake, Fresh }
import ./marks { Marks }
import ./peacock
import ./plane
import ./pour

// `second_share` of the flakes take the second color. A color that's none is the one that's painted
// at each place.
pub data Recipe {
  first: Rgb? = none,
  second: Rgb? = none,
  second_share: F32 = 0,
  keeps_combing: Bool = true,
}

// One use of the Fill tool.
pub data Fill { marks: Marks, recipe: Recipe }

// The flake that would take this one's place.
pub fn Recipe.fresh_for(self, flake: Flake) -> Fresh {
  point = plane.point_of(flake.spot)
  place = peacock.place_at(point)
  chosen = if chance.share(flake.serial, :second_color) < @second_share { @second } else { @first }
  color = pour.shaded(chosen else colors.at(place, point), flake.serial)
  Fresh {
    color: if chosen is none { color } else { backing.as_chosen(color) },
    lean: pour.lean_in(:uncombed, place, point, flake.serial),
  }
}
