// The colors that Fill can be given, as they're chosen and saved.
import json { Json }
import shading { Rgb, rgb }
import ./colors
import ./recipe { Recipe }

// Most are the peacock's own. The first and the last aren't any one color.
pub table Name | label: Str  | color: Rgb? {
  painted      | "Painted"   | none
  scarlet      | "Scarlet"   | rgb(0.9, 0.015, 0.02)
  rose         | "Rose"      | rgb(0.95, 0.16, 0.36)
  copper       | "Copper"    | colors.copper
  gold         | "Gold"      | colors.gold
  lime         | "Lime"      | colors.lime
  emerald      | "Emerald"   | colors.emerald
  teal         | "Teal"      | colors.teal
  turquoise    | "Turquoise" | colors.turquoise
  cobalt       | "Cobalt"    | colors.cobalt
  midnight     | "Midnight"  | colors.midnight
  violet       | "Violet"    | colors.violet
  pearl        | "Pearl"     | colors.pearl
  own          | "My own"    | none
}

Name is Json

// A color as CSS writes it, 0xrrggbb.
pub type Hex = u32 where it <= 0xff_ffff

// `own` is remembered while another name is chosen.
pub data Dye { name: Name = :painted, own: Hex = 0x2a9d8f }
Dye is Json

pub type Percent = Int where 0 <= it <= 100

pub data Dyes { first: Dye = Dye {}, second: Dye = Dye {}, second_percent: Percent = 0 }
Dyes is Json

pub fn Dye.color(self) -> Rgb? {
  if @name == :own { shading.srgb(@own) } else { @name.color }
}

// What its color field holds.
pub fn Dye.css(self) -> Text {
  packed = (@color() else shading.gray(0.2)).opaque().to_packed()
  "#" + [0, 8, 16].map(shift => Int((packed >> shift) & 0xff).hex(2)).join("")
}

pub fn Dye.from_css(text: Str) -> Dye? {
  Dye { name: :own, own: try Hex.of(try (try text.strip_prefix("#")).parse_digits(16)) }
}

pub fn Dyes.recipe(self, keeps_combing: Bool) -> Recipe {
  second_share = F32(@second_percent) / 100
  Recipe { first: @first.color(), second: @second.color(), second_share, keeps_combing }
}

expect Dye.from_css("#ff0000")?.color() == rgb(1, 0, 0) and Dye {}.color() is none

test "a color of one's own shows just as it was chosen" (own: Hex) {
  dye = Dye { name: :own, own }
  expect Dye.from_css(dye.css()) == dye
}
