// What the studio measures. A form shows the message that follows each `where`.

pub type Height = Int where 1 <= it <= 300, "Enter a height from 1 to 300, in whole centimeters."
pub type Area = Int where 1 <= it <= 100_000, "Enter an area from 1 to 100,000 cm²."
pub type Temperature = Int where 500 <= it <= 1400, "Enter a temperature from 500 to 1400 °C."
