// How a pot is drawn, so that people can pick it out. This makes no difference to a load.

pub table Shape | label: Str {
  mug           | "Mug"
  bowl          | "Bowl"
  plate         | "Plate"
  vase          | "Vase"
  jug           | "Jug"
  teapot        | "Teapot"
  jar           | "Jar"
  planter       | "Planter"
  figure        | "Figure"
}

pub table Color | label: Str | paint: Literal {
  clay          | "Clay"     | "#c9805a"
  white         | "White"    | "#f1eadb"
  ochre         | "Ochre"    | "#dba73f"
  celadon       | "Celadon"  | "#94b9a0"
  cobalt        | "Cobalt"   | "#4870b0"
  oxblood       | "Oxblood"  | "#a23b3b"
  iron          | "Iron"     | "#66544a"
}
