// What the studio measures. A form shows the message that follows each `where`.

pub type Height = Int where 1 <= it <= 300, "Enter a height from 1 to 300, in whole centimeters."
pub type Area = Int where 1 <= it <= 100_000, "Enter an area from 1 to 100,000 cm²."
pub type Temperature = Int where 500 <= it <= 1400, "Enter a temperature from 500 to 1400 °C."

// The temperatures that the form offers. Pots only share a load if theirs are equal, so it helps
// when most people choose from a few.
pub table Firing | label: Str    | temperature: Temperature {
  bisque         | "Bisque"      | 1000
  earthenware    | "Earthenware" | 1060
  stoneware      | "Stoneware"   | 1220
  porcelain      | "Porcelain"   | 1280
}
