// Each treasure fits in a square that reaches 100 pixels from (0, 0) on every side.
import ../rules/treasure { Treasure }
import ./colors {
  ash, azure, brass, clay, cream, gold, indigo, jade, lapis, leaf, lime, lotus, madder, mauve, milk,
  peacock, pearl, plum, rose, saffron, sandal, soot, umber, vermilion,
}
import ./paper { Cutout, Piece, circle, dots, ink, paint, scalloped, sheet, strip }

pub table picture(treasure: Treasure) -> [Piece] {
  :poison   => poison
  :moon     => moon
  :cow      => cow
  :conch    => conch
  :elephant => elephant
  :tree     => tree
  :nectar   => nectar
}

const poison: Cutout = [
  sheet(
    plum,
    "M0 92C-50 96-96 72-92 26C-90 0-74-12-84-42C-58-32-50-12-46 0C-54-44-2-56-6-100C30-76 44-42 38-6C50-18 52-38 74-52C66-20 96 2 94 34C92 76 48 96 0 92Z",
  ),
  sheet(
    mauve,
    "M0 80C-40 84-76 62-72 30Q-70 14-66 2C-56 12-52 26-36 30C-44-20 0-34 6-66C26-40 26-8 22 22C44 16 52 2 58-10C60 10 76 20 74 40C70 68 36 84 0 80Z",
  ),
  sheet(
    indigo,
    "M0 72C-26 72-46 60-48 42Q-34 52-20 46C-28 16-6 2 4-22C14 4 8 24 12 44Q34 46 50 30C52 58 26 72 0 72Z",
  ),
  ink(
    lime,
    3.0,
    "M-4 60C-20 56-14 34-2 38Q4 42-2 48M-80 44Q-74 70-48 78M82 48Q74 72 52 78M-32-10Q-28-30-14-44",
  ),
]

// In India, the marks on the moon are a hare.
const moon: Cutout = [
  sheet(gold, "M-18-94A96 96 0 1 0 94 20A80 80 0 0 1-18-94Z"),
  sheet(cream, "M-39-79A88 88 0 1 0 78 41A84 84 0 0 1-39-79Z"),
  paint(brass, dots(2.6, [
    (-72, -28), (-76, 0), (-71, 28), (-55, 53), (-30, 70), (-2, 76), (26, 72),
  ])),
  sheet(pearl, "M42-10Q16-30 20-54Q42-42 48-12Z"),
  sheet(milk, circle(-12.0, 16.0, 8.0)),
  sheet(
    milk,
    "M4 36C-20 20-4-16 32-4Q36-10 44-12Q32-40 44-60Q58-40 52-11Q68-4 68 6Q62 14 52 14Q52 28 48 35Q58 36 56 41Q28 46 4 36Z",
  ),
  ink(lotus, 3.0, "M47-20L45-46"),
  ink(ash, 2.0, "M14 10Q34 14 26 34H34"),
  paint(madder, circle(54.0, -1.0, 2.2)),
]

const cow: Cutout = [
  strip(sandal, 5.0, "M78-18Q98-8 94 40"),
  sheet(umber, "M94 34Q106 54 94 68Q84 54 94 34Z"),
  sheet(sandal, "M-26 20H-4L-8 58L-7 84H-20L-19 58ZM32 20H58L54 56L52 84H39L42 56Z"),
  sheet(lotus, "M12 30H46Q44 46 38 47L36 55L32 48H26L22 55L20 46Q13 42 12 30Z"),
  sheet(gold, "M-76-54Q-96-72-82-96Q-82-74-66-58ZM-68-56Q-48-72-54-96Q-36-70-58-50Z"),
  sheet(
    cream,
    "M-58-54Q-46-40-32-38C-28-60-2-58 2-34Q34-28 60-33C92-30 86 8 76 28L82 54L78 84H64L66 56L48 30Q10 44-28 32L-34 58L-33 84H-47L-46 56L-52 24Q-72 12-72-16Q-84-10-96-12Q-106-18-100-28L-80-56Q-68-62-58-54Z",
  ),
  sheet(lotus, "M-60-46Q-42-50-34-28Q-54-28-60-46Z"),
  paint(lotus, "M-98-31Q-88-26-89-12Q-108-12-98-31Z"),
  paint(soot, "M-84-39Q-77-46-70-40Q-77-35-84-39Z"),
  paint(umber, "M-47 77H-33V86H-49ZM-20 77H-7V86H-22ZM39 77H53L52 86H37ZM64 77H79L78 86H62Z"),
  sheet(gold, "M-2-35Q28-29 54-34L56 16Q26 26-4 16Z"),
  paint(vermilion, "M4-34Q28-29 48-33L50 11Q26 19 2 11Z"),
  paint(cream, scalloped(26.0, -8.0, 8.0, 7, flatness: 0.5)),
  paint(jade, circle(26.0, -8.0, 4.0)),
  strip(vermilion, 5.0, "M-36-35Q-40-6-66 4"),
  sheet(gold, "M-74 20Q-74 4-66 4Q-58 4-58 20Z" + dots(3.4, [(-52, 2), (-42, -8), (-35, -20)])),
]

const conch: Cutout = [
  sheet(
    cream,
    "M-100-4L-80-18Q-78-32-62-32Q-56-52-38-48C-22-76 22-68 44-38Q64-14 100-6Q104 8 82 16C54 30 36 70-6 68Q-30 66-40 42Q-58 44-62 26Q-78 26-82 10Z",
  ),
  sheet(lotus, "M-24 34C-8 6 44 0 96 2C52 18 36 58 0 58Q-20 56-24 34Z"),
  paint(rose, "M-12 34C6 14 44 6 84 4C44 16 22 50-12 34Z"),
  ink(sandal, 2.5, "M-80-18Q-86-4-82 10M46-32Q52-18 50-6M62-18Q66-10 65-5"),
  strip(gold, 6.0, "M-61-31Q-70-2-61 25M-38-47Q-52-2-39 41M84-8V0"),
  paint(vermilion, scalloped(0.0, -28.0, 13.0, 8, flatness: 0.5)),
  paint(gold, circle(0.0, -28.0, 7.0) + dots(3.0, [(-26, -26), (26, -24), (0, -53), (-22, -6)])),
]

const elephant: Cutout = [
  strip(pearl, 4.0, "M88-12Q102 10 98 40"),
  sheet(gold, "M98 34Q106 48 98 58Q90 48 98 34Z"),
  sheet(ash, "M-12 20H16L14 86H-12ZM34 20H60L56 86H30Z"),
  sheet(gold, "M-58-4Q-84 6-104-2Q-86 18-54 6Z"),
  sheet(milk, "M-24-46C10-62 88-60 92 0Q92 28 88 44L92 86H64L60 42Q20 54-14 42L-18 86H-46L-44 10Z"),
  sheet(
    milk,
    "M-18-46C-26-74-62-74-70-46C-74-30-76-22-84-24C-96-30-84-58-84-76Q-86-94-102-90L-101-81Q-95-82-95-74C-98-54-116-18-92-4Q-76 4-60 2Q-50 20-26 12Z",
  ),
  sheet(gold, "M-58 0Q-76 18-98 16Q-74 32-50 10Z"),
  sheet(gold, "M2-54Q36-60 66-44L68 22Q36 32 2 22Z"),
  paint(vermilion, "M8-54Q36-58 60-46L62 17Q36 25 8 17Z"),
  paint(lapis, "M35-40L54-14L35 12L16-14Z"),
  paint(
    gold,
    scalloped(35.0, -14.0, 6.0, 6, flatness: 0.5)
      + dots(3.2, [(6, 29), (20, 32), (35, 33), (50, 32), (64, 29)]),
  ),
  sheet(pearl, "M-38-44C-12-62 6-40-2-16Q-8 8-24 8Q-42-6-38-44Z"),
  paint(lotus, "M-32-38C-14-50-4-36-9-18Q-13-2-23-1Q-34-12-32-38Z"),
  sheet(vermilion, "M-26-58Q-48-78-68-52L-70-40Q-52-56-26-58Z"),
  sheet(
    gold,
    "M-56-66Q-52-78-46-88Q-40-78-36-66Z" + dots(2.4, [(-66, -41), (-57, -47), (-48, -52)]),
  ),
  paint(soot, "M-62-28Q-55-35-48-29Q-55-24-62-28Z"),
  ink(gold, 5.0, "M-43 72H-20M66 72H88"),
]

const blossoms = [
  (0, -78), (-24, -58), (24, -58), (0, -40), (-58, -44), (58, -44), (-78, -14), (78, -14),
  (-46, -12), (46, -12), (-66, 14), (66, 14),
]

// The parijata's flowers are white, with an orange heart.
const tree: Cutout = [
  strip(clay, 9.0, "M0 54Q-10 24-56 6M0 54Q10 24 56 6"),
  sheet(clay, "M-40 96Q-12 86-11 56L-7-30H7L11 56Q12 86 40 96Z"),
  ink(umber, 2.0, "M-2 20V60Q-2 80-12 90M5 66Q6 82 14 90"),
  sheet(peacock, scalloped(-64.0, -4.0, 32.0, 10) + scalloped(64.0, -4.0, 32.0, 10)),
  sheet(leaf, scalloped(-46.0, -42.0, 32.0, 10) + scalloped(46.0, -42.0, 32.0, 10)),
  sheet(jade, scalloped(0.0, -56.0, 40.0, 12)),
  paint(milk, blossoms.map(((x, y)) => scalloped(F64(x), F64(y), 5.5, 6, flatness: 0.5)).join("")),
  paint(saffron, dots(2.8, blossoms)),
]

const nectar: Cutout = [
  sheet(leaf, "M-10-36Q-50-74-84-42Q-48-26-10-36ZM10-36Q50-74 84-42Q48-26 10-36Z"),
  sheet(jade, "M-6-36Q-18-80-56-82Q-50-44-6-36ZM6-36Q18-80 56-82Q50-44 6-36Z"),
  sheet(milk, "M0-100C8-80 24-68 22-52C20-26-20-26-22-52C-24-68-8-80 0-100Z"),
  sheet(brass, "M-22 76H22L40 98H-40ZM-28-34H28L22-8H-22Z"),
  sheet(gold, "M-22-16C-86 2-80 84 0 84C80 84 86 2 22-16Z"),
  strip(gold, 10.0, "M-36-35H36"),
  paint(brass, "M58 14C76 46 52 84 0 84C40 76 64 50 58 14Z"),
  paint(vermilion, "M-62 22Q0 40 62 22Q66 34 64 44Q0 62-64 44Q-66 34-62 22Z"),
  paint(
    milk,
    dots(3.6, [(-52, 36), (-28, 41), (28, 41), (52, 36)])
      + scalloped(0.0, 42.0, 11.0, 8, flatness: 0.5),
  ),
  paint(jade, circle(0.0, 42.0, 6.0)),
  ink(cream, 4.0, "M-46 12Q-38 0-24-5"),
  strip(vermilion, 4.0, "M-23-16Q0-10 23-16"),
]

pub const glory: Cutout = [
  sheet(saffron, scalloped(0.0, 0.0, 138.0, 28, flatness: 0.55)),
  paint(gold, circle(0.0, 0.0, 136.0)),
  paint(indigo, circle(0.0, 0.0, 131.0)),
]
