import ./colors { brass, gold, jade, milk, vermilion }
import ./paper { Cutout, circle, dots, ink, paint, sheet }

// A tall crown, whose band is at (0, 0).
pub const crown: Cutout = [
  sheet(gold, "M-13-4C-14-20-8-30-3-34Q-6-39 0-46Q6-39 3-34C8-30 14-20 13-4Z"),
  ink(brass, 1.4, "M-11-19Q0-22 11-19M-7-27Q0-29 7-27"),
  sheet(gold, "M-15 1L-19-16L-8-10L0-19L8-10L19-16L15 1Q0-3-15 1Z"),
  paint(vermilion, circle(0.0, -9.0, 3.2)),
  paint(jade, dots(2.0, [(-12, -7), (12, -7)])),
  paint(milk, dots(1.7, [(-19, -17), (19, -17), (-12, 0), (-6, -1), (0, -2), (6, -1), (12, 0)])),
]
