// The sky's ornaments, and what grows in and beside the water.
import ./colors {
  Color, ash, clay, cream, gold, jade, leaf, lime, lotus, milk, peacock, rose, sandal, umber,
}
import ./paper { Cutout, dots, ink, paint, sheet }

pub const star: Cutout = [paint(cream, "M0-8Q1-1 8 0Q1 1 0 8Q-1 1-8 0Q-1-1 0-8Z")]

pub const petals: List<Cutout> =
  [lotus, gold, milk].map(color => [sheet(color, "M0 11Q-15-1 0-13Q15-1 0 11Z")])

pub const cloud: Cutout = [
  sheet(
    ash,
    "M-128 14Q-96 10-84-4C-84-28-52-34-42-18C-34-44 8-46 18-20C34-38 68-28 68-6Q92 12 132 4Q104 30 62 24C44 42 12 38 2 28C-18 42-50 38-60 24Q-98 30-128 14Z",
  ),
  sheet(
    milk,
    "M-100 16Q-78 12-70 2C-64-14-42-14-34-2C-24-22 8-22 16-2C30-14 52-8 54 6Q76 18 102 13Q80 26 52 20C36 32 12 28 2 20C-16 32-42 28-52 19Q-78 24-100 16Z",
  ),
  ink(ash, 2.0, "M-34-2C-28 12-46 18-50 8Q-50 2-44 4M16-2C20 14-4 20-8 6Q-6-2 2 2"),
]

pub const far_wave: Cutout = [
  sheet(milk, "M-46 6C-42-42 42-42 46 6Z"),
  ink(ash, 1.6, "M-33 4C-28-28 28-28 33 4M-20 4C-16-15 16-15 20 4"),
]

// A length of the bank, whose top is the ground that the teams stand on.
pub const bank: Cutout = [
  sheet(umber, "M-4 4H128V40Q120 66 92 58Q66 72 40 58Q4 66-4 36Z"),
  sheet(clay, "M-8 2H128V30Q118 52 90 46Q62 56 36 46Q-2 52-8 24Z"),
  paint(sandal, dots(1.5, [(14, 38), (50, 42), (78, 41), (108, 38)])),
  sheet(
    leaf,
    "M-8-1H128V8q-8.5 7-17 0q-8.5 7-17 0q-8.5 7-17 0q-8.5 7-17 0q-8.5 7-17 0q-8.5 7-17 0q-8.5 7-17 0Q-16 16-8-1Z",
  ),
]

pub const water_lily: Cutout = [
  sheet(peacock, "M0 8L52 22C84 8 62-14 0-14C-86-14-86 30 0 30Q16 30 30 27Z"),
  ink(jade, 1.6, "M0 8L-54 4M0 8L-38 22M0 8L-2 26M0 8L54 2"),
  sheet(rose, "M0 8Q-40 12-52-18Q-18-22 0 8Q18-22 52-18Q40 12 0 8Z"),
  sheet(lotus, "M0 8Q-36-4-32-42Q-2-28 0 8Q2-28 32-42Q36-4 0 8Z"),
  sheet(lotus.toward(milk, 0.55), "M0 8Q-28-20 0-54Q28-20 0 8Z"),
  paint(gold, dots(3.0, [(0, -6)])),
]
