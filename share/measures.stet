// What the studio measures. A form shows the message that follows each `where`.
import json { Json }

pub type Height = Int where 1 <= it <= 300, "Enter a height from 1 to 300, in whole centimeters."
pub type Area = Int where 1 <= it <= 100_000, "Enter an area from 1 to 100,000 cm²."
pub type Temperature = Int where 500 <= it <= 1400, "Enter a temperature from 500 to 1400 °C."

// Raw clay and glazed work need different firings, even at one temperature.
pub table Kind | label: Str {
  bisque       | "Bisque"
  glaze        | "Glaze"
}

// The firings that the form offers.
pub table Firing | label: Str    | kind: Kind | temperature: Temperature {
  bisque         | "Bisque"      | :bisque    | 1000
  earthenware    | "Earthenware" | :glaze     | 1060
  stoneware      | "Stoneware"   | :glaze     | 1220
  porcelain      | "Porcelain"   | :glaze     | 1280
}

pub type Spacing = Int where 0 <= it <= 30, "Enter a spacing from 0 to 30, in whole centimeters."
pub type ShelfCount = Int where 1 <= it <= 30, "Enter a number of shelves from 1 to 30."

// The inside of the kiln. Each shelf takes up the height of its tallest pot, and `spacing` more for
// its own thickness and some air.
pub data Kiln {
  height: Height,
  shelf_area: Area,
  spacing: Spacing = 2,
  shelf_count: ShelfCount = 6,
} where spacing < height, "The spacing has to be less than the kiln's height."

pub Kiln is Json

pub fn Kiln.tallest_pot(self) -> Int { @height - @spacing }
