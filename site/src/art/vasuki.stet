import ./colors {
  brass, cream, gold, indigo, jade, lime, madder, milk, peacock, saffron, soot, vermilion,
}
import ./paper { Cutout, circle, dots, ink, paint, sheet, strip }

const plate = "M0-16Q-12-17-22-13A13 13 0 0 0-22 13Q-12 17 0 16A16 16 0 0 0 0-16Z"

// A link points right, and is pinned through its back end to the one behind it.
pub const links: List<Cutout> = [jade, jade.toward(peacock, 0.6)].map(color => [
  sheet(color, plate),
  ink(lime, 2.0, "M-20-12A12.5 12.5 0 1 0-20 12"),
  paint(gold, dots(3.8, [(-20, 0), (0, 0)])),
  paint(cream, dots(1.4, [(-25, -7), (-25, 7)])),
])

// One of his five heads, seen from the front. They fan out from the end of his neck, at (0, 0).
pub const head: Cutout = [
  sheet(peacock, "M-12 20C-12-10-25-26-24-50C-23-82 23-82 24-50C25-26 12-10 12 20Z"),
  ink(gold, 2.0, "M-15-18Q-22-34-21-50C-20-77 20-77 21-50Q22-34 15-18"),
  paint(cream, "M-6 22C-5-6-11-22-10-44H10C11-22 5-6 6 22Q0 28-6 22Z"),
  ink(brass, 1.4, "M-7-24H7M-6-15H6M-5-6H5M-4 3H4M-4 12H4"),
  sheet(jade, "M0-31C-8-32-15-46-14-56C-12-70 12-70 14-56C15-46 8-32 0-31Z"),
  paint(milk, "M-13-55Q-4-56-3-47Q-12-46-13-55ZM13-55Q4-56 3-47Q12-46 13-55Z"),
  paint(soot, dots(2.3, [(-7, -51), (7, -51)]) + dots(0.9, [(-2, -37), (2, -37)])),
  paint(vermilion, "M0-65L3-60L0-55L-3-60Z"),
]
