// The devas and the asuras. They're half brothers, and are cut from the same pattern.
import ./colors {
  Color, ash, azure, brass, clay, cream, gold, jade, lapis, leaf, lime, lotus, madder, mauve, milk,
  plum, rose, saffron, sandal, soot, vermilion,
}
import ./paper { Cutout, circle, dots, ink, paint, scalloped, sheet, strip }

// Each part faces right. The head turns on the neck, the body on the hip and the foot on the ankle.
pub data Puller {
  skin: Color,
  cloth: Color,
  head: Cutout,
  body: Cutout,
  scarf: Cutout,
  hand: Cutout,
  foot: Cutout,
  halo: Cutout = [],
}

pub const devas: List<Puller> = [
  deva(sandal, vermilion, milk),
  deva(azure, gold, rose),
  deva(sandal.toward(clay, 0.4), rose, lime),
]

pub const asuras: List<Puller> = [
  asura(vermilion.toward(sandal, 0.25), gold, cream),
  asura(mauve.toward(ash, 0.35), madder, gold),
  asura(lime.toward(brass, 0.35), saffron, lotus),
]

pub const pin: Cutout = [paint(brass, circle(0.0, 0.0, 3.4)), paint(cream, circle(-0.6, -0.6, 1.6))]

fn puller(skin: Color, cloth: Color, sash: Color, take head: Cutout) -> Puller {
  Puller {
    skin,
    cloth,
    head,
    body: [
      sheet(skin, "M-13-4C-9-22-22-36-18-52Q-14-60-6-60V-70H7V-60C26-56 24-36 15-24Q11-14 15-4Z"),
      ink(gold, 4.0, "M-6-60Q6-48 16-55"),
      paint(milk, dots(2.0, [(3, -48), (7, -42), (11, -37), (16, -35), (20, -39)])),
      sheet(cloth, "M-15-9H16Q24 14 4 18Q-24 20-15-9Z"),
      strip(sash, 7.0, "M-14-8Q0-4 15-8"),
    ],
    scarf: [
      sheet(sash, "M0-4C-22-8-24 24-52 22L-44 31L-52 42C-16 44-18 10 0 6Z"),
      ink(brass, 1.6, "M-40 23Q-34 30-38 39"),
    ],
    hand: [sheet(skin, "M-8-6L2-10Q6-10 4-6C18-6 18 7 4 8L-8 6Z"), ink(gold, 3.6, "M-9-6V6")],
    foot: [sheet(skin, "M-6-5H6Q10 2 24 5Q28 9 22 10H-6Q-11 6-6-5Z"), ink(gold, 3.4, "M-7-4H7")],
  }
}

const hair = sheet(soot, "M8-36C-24-44-22-14-26-4Q-30 10-14 8Q-2 6 0-10Z")

fn face(skin: Color) -> Cutout {
  [
    sheet(skin, "M-8-34H14Q16-27 17-24L24-14Q22-11 18-11Q21-8 18-6Q19 3 8 2Q-10 0-8-34Z"),
    paint(milk, "M1-21Q8-27 15-21Q8-17 1-21Z"),
    paint(soot, circle(10.0, -21.5, 2.4)),
    ink(soot, 1.2, "M-1-21Q8-27 15-21M1-27Q8-31 14-27"),
    ink(madder, 1.5, "M18-7L13-7.5"),
    ink(gold, 2.6, circle(-6.0, -9.0, 4.2)),
  ]
}

fn deva(skin: Color, cloth: Color, sash: Color) -> Puller {
  halo: Cutout = [
    sheet(saffron, scalloped(-2.0, -30.0, 36.0, 20)),
    paint(cream, circle(-2.0, -30.0, 32.0)),
  ]
  Puller { ..puller(skin, cloth, sash, [hair] + face(skin)), halo }
}

fn asura(skin: Color, cloth: Color, sash: Color) -> Puller {
  horns =
    sheet(cream, "M12-32C34-36 38-54 30-70Q28-48 10-46ZM-12-32C-34-36-38-54-30-70Q-28-48-10-46Z")
  mustache = paint(soot, "M20-11Q12-13 7-10Q2-9 2-15Q-2-4 8-5Q15-5 20-11Z")
  puller(skin, cloth, sash, [horns, hair] + face(skin) + [mustache])
}
