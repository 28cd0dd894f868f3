// Shiva sits in meditation, with the middle of his seat at (0, 0).
import ./colors {
  ash, azure, brass, clay, cream, gold, indigo, jade, lapis, madder, milk, saffron, soot, umber,
  vermilion,
}
import ./paper { Cutout, circle, dots, ink, paint, scalloped, sheet, strip }

pub const skin = ash.toward(milk, 0.4)

pub const seated: Cutout = [
  strip(brass, 4.0, "M78 4V-160"),
  sheet(
    gold,
    "M78-198L84-178L80-176V-156Q96-160 94-186C110-160 94-146 78-147C62-146 46-160 62-186Q60-160 76-156V-176L72-178Z",
  ),
  sheet(vermilion, "M66-140L90-124V-140L66-124Z"),
  sheet(gold, scalloped(0.0, -142.0, 50.0, 24)),
  paint(saffron, circle(0.0, -142.0, 45.0)),
  sheet(
    soot,
    "M0-162C-34-162-26-124-36-98H36C26-124 34-162 0-162ZM-15-158Q-22-172-11-175C-14-196 14-196 11-175Q22-172 15-158Z",
  ),
  ink(clay, 3.0, "M-14-162Q0-166 14-162M-10-175Q0-178 10-175"),
  sheet(
    skin,
    "M-10-118V-102Q-18-98-32-96Q-40-88-30-74Q-18-54-22-30H22Q18-54 30-74Q40-88 32-96Q18-98 10-102V-118Z",
  ),
  sheet(
    saffron,
    "M-23-40Q0-32 23-40Q34-28 58-26C78-22 76 4 54 4H-54C-76 4-78-22-58-26Q-34-28-23-40Z",
  ),
  paint(
    umber,
    "M-58-26L-52-8L-50-27ZM-42-29L-34-12L-34-32ZM58-26L52-8L50-27ZM42-29L34-12L34-32ZM-4-36L0-20L4-36Z",
  ),
  strip(skin, 12.0, "M46-1L-6-4L-24-14"),
  strip(skin, 12.0, "M-46-1L6-4L24-14"),
  strip(skin, 13.0, "M32-89L47-56L58-29"),
  ink(clay, 4.0, "M33-71L45-77M49-36L60-41"),
  paint(clay, dots(2.8, [
    (-19, -94), (-18, -85), (-16, -76), (-12, -68), (-6, -62), (0, -59), (6, -62), (12, -68),
    (16, -76), (18, -85), (19, -94),
  ])),
]

pub const blue_throat: Cutout = [
  paint(lapis, "M-10-118V-102Q-14-100-15-99Q0-80 15-99Q14-100 10-102V-118Z"),
]

pub const face: Cutout = [
  sheet(skin, "M0-154C24-154 23-130 16-120Q0-102-16-120C-23-130-24-154 0-154Z"),
  ink(milk, 1.6, "M-11-148H11M-13-145H13M-13-142H13"),
  paint(vermilion, "M0-151Q5-145 0-138Q-5-145 0-151Z"),
  ink(soot, 1.4, "M-15-132Q-10-127-4-131M15-132Q10-127 4-131"),
  ink(
    indigo.toward(ash, 0.4),
    1.1,
    "M-16-136Q-10-140-4-136M16-136Q10-140 4-136M-3-123Q0-121 3-123",
  ),
  ink(madder, 1.7, "M-5-118Q0-115 5-118"),
  ink(gold, 2.4, dots(4.6, [(-23, -121), (23, -121)])),
]

pub const crescent: Cutout = [sheet(milk, "M-26-184A12 12 0 1 0-10-168A13 13 0 0 1-26-184Z")]

pub const bowl: Cutout = [
  sheet(gold, "M-17-14H17Q14 0 0 0Q-14 0-17-14Z"),
  strip(skin, 7.0, "M8 3L-4 2L-11-2"),
]
