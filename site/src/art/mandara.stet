// Mount Mandara, and Kurma, the tortoise that it rests on.
import ./colors {
  Color, brass, cream, gold, jade, leaf, lime, lotus, madder, milk, peacock, plum, saffron, soot,
  umber, vermilion,
}
import ./paper { Cutout, circle, dots, ink, paint, scalloped, sheet, strip }

// The rock behind the crags, which looks the same from every side.
pub const core: Cutout = [
  sheet(plum, "M-62-30L-66-80V-190L-120-240L-176-300H176L120-240L66-190V-80L62-30Z"),
]

pub fn crag(color: Color) -> Cutout {
  [
    sheet(
      color,
      "M-25 6C-31-14-29-34-19-40C-19-54-9-58 0-68C9-58 19-54 19-40C29-34 31-14 25 6Q0 14-25 6Z",
    ),
    ink(
      color.toward(milk, 0.6),
      2.4,
      "M-23-12Q-24-32-15-37C-15-51-7-54 0-62C7-54 15-51 15-37Q24-32 23-12",
    ),
    paint(color.toward(plum, 0.3), "M-13 8C-17-16-8-28 0-40C8-28 17-16 13 8Q0 11-13 8Z"),
  ]
}

pub const small_tree: Cutout = [
  strip(umber, 4.0, "M0-24V-50"),
  sheet(leaf, scalloped(0.0, -62.0, 16.0, 8, flatness: 0.55)),
  paint(lime, circle(0.0, -62.0, 10.0)),
  paint(vermilion, dots(2.2, [(0, -74), (-11, -65), (11, -65), (-7, -53), (7, -53)])),
]

pub fn peak(color: Color, cap: Color) -> Cutout {
  [
    sheet(
      color,
      "M-80 14L-98-14L-74-62L-62-66L-42-120L-30-126L0-190L24-140L36-134L56-76L68-70L98-14L80 14Z",
    ),
    paint(
      color.toward(plum, 0.35),
      "M0-190L24-140L36-134L56-76L68-70L98-14L80 14H30L8-46L20-84L0-128Z",
    ),
    sheet(
      cap,
      "M0-190L24-140L36-134L44-110L28-116L20-98L4-118L-12-96L-24-112L-48-102L-42-120L-30-126Z",
    ),
    paint(cap.toward(color, 0.35), "M0-190L24-140L36-134L44-110L28-116L20-98L4-118L7-146Z"),
    ink(color.toward(milk, 0.45), 2.6, "M-62-66L-50-40M-28-84L-34-56L-22-30"),
  ]
}

pub const flagpole: Cutout = [strip(gold, 3.0, "M0-470V-512")]

pub const pennant: Cutout = [sheet(saffron, "M0-512Q20-512 44-500Q22-498 0-488Z")]

pub const flipper: Cutout = [
  sheet(jade, "M16-14C-16-18-46 6-58 36C-22 40 14 28 24 2Z"),
  ink(peacock, 2.0, "M-44 30L-26 14M-30 31L-14 17M-15 28L-3 17"),
]

pub const tortoise: Cutout = [
  sheet(jade, "M120 24Q150 36 170 24Q156 52 116 48Z"),
  sheet(
    jade,
    "M-104 52C-136 70-160 68-176 56C-200 60-222 52-222 38C-220 16-186 6-166 20C-150 34-136 30-116 16Z",
  ),
  paint(milk, "M-204 33Q-194 22-181 31Q-192 39-204 33Z"),
  paint(soot, circle(-194.0, 31.0, 3.8)),
  ink(peacock, 2.0, "M-219 44Q-204 51-188 46"),
  strip(gold, 7.0, "M-150 29Q-145 48-153 63"),
  sheet(peacock, "M-134 34C-128-30-64-48 0-48C64-48 128-30 134 34Q0 84-134 34Z"),
  paint(
    jade,
    "M-22 2H22L34 24L22 46H-22L-34 24ZM-76-8L-36-2L-44 24L-34 45L-74 40L-88 14ZM76-8L36-2L44 24L34 45L74 40L88 14ZM-92-16L-86-10L-97 14L-86 38L-122 28Q-118 0-92-16ZM92-16L86-10L97 14L86 38L122 28Q118 0 92-16Z",
  ),
  paint(
    gold,
    [(-62.0, 19.0), (0.0, 24.0), (62.0, 19.0)]
      .map(((x, y)) => scalloped(x, y, 7.0, 6, flatness: 0.5))
      .join(""),
  ),
  strip(gold, 11.0, "M-132 35Q0 84 132 35"),
  paint(madder, dots(2.6, [
    (-110, 42), (-84, 50), (-56, 55), (-28, 58), (0, 60), (28, 58), (56, 55), (84, 50), (110, 42),
  ])),
]
