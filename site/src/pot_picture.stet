// Drawings of pots.
import ../../share/looks { Color, Shape }

// Each outline fills a square of 100 by 100, and is stretched to the pot's size.
table outline(shape: Shape) -> Literal {
  :mug     => "M2 0H72V16C108 12 108 76 72 74V88Q72 100 60 100H14Q2 100 2 88ZM72 30V60C92 62 92 28 72 30Z"
  :bowl    => "M0 0H100C98 48 86 78 68 88V100H32V88C14 78 2 48 0 0Z"
  :plate   => "M0 0H100Q94 56 74 72V100H26V72Q6 56 0 0Z"
  :vase    => "M28 0H72C60 12 60 24 76 34C112 56 96 84 74 100H26C4 84-12 56 24 34C40 24 40 12 28 0Z"
  :jug     => "M4 0L62 3L60 14C108 6 108 56 78 66C78 82 72 94 66 100H16C0 82 0 56 14 38Q24 20 4 0ZM61 24Q63 36 72 46L76 55C94 46 92 18 61 24Z"
  :teapot  => "M46 0H56V12Q70 14 74 28C108 16 108 78 80 78Q76 94 68 100H34Q24 92 21 78C8 74 10 44 0 28H9Q14 46 21 48Q26 16 46 12ZM79 39Q83 52 82 66C96 64 96 32 79 39Z"
  :jar     => "M42 0H58V9Q78 11 80 20H74C108 36 102 76 78 100H22C-2 76-8 36 26 20H20Q22 11 42 9Z"
  :planter => "M0 0H100V20H92L78 100H22L8 20H0Z"
  :figure  => "M22 0L36 10H52L66 0V24Q66 36 58 40C76 52 82 72 80 88Q92 84 88 62H98Q104 100 70 100H14C6 76 14 52 30 40Q22 36 22 24Z"
}

// This goes inside an svg, with its top left corner at the origin.
pub view PotOutline(shape: Shape, color: Color, width: F64, height: F64) {
  <path
    class="pot-outline"
    d={outline(shape)}
    fill={color.paint}
    transform="scale({width / 100.0} {height / 100.0})"
  />
}

// A typical width and height for each shape, for a picture that isn't to scale.
table proportions(shape: Shape) -> (F64, F64) {
  :mug             => (36.0, 30.0)
  :bowl            => (44.0, 24.0)
  :plate           => (46.0, 11.0)
  :vase or :jug    => (30.0, 44.0)
  :teapot          => (46.0, 32.0)
  :jar or :planter => (34.0, 36.0)
  :figure          => (34.0, 42.0)
}

pub view PotPicture(shape: Shape, color: Color) {
  (width, height) = proportions(shape)

  <svg class="pot-picture" viewBox="0 0 48 48" aria-hidden="true">
    <g transform="translate({24.0 - width / 2.0} {24.0 - height / 2.0})">
      <PotOutline shape={shape} color={color} width={width} height={height}/>
    </g>
  </svg>
}
