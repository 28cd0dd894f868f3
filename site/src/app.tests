import test_tabs { wait }
import ./gestures { color_at, is_serpent_at, open_page, point_to, wind }

with test_tabs

test "the page opens on a white sea under a night sky" {
  tab = open_page()
  expect color_at(tab, 500.0, 100.0).r > 200 and color_at(tab, -880.0, -120.0).r < 60
}

test "once he's wound, what's drawn out on the left is gone from the right" {
  tab = open_page()
  wind(tab)
  expect is_serpent_at(tab, 600.0, -93.0) and not is_serpent_at(tab, -700.0, -93.0)
  point_to(tab, -820.0, -200.0)
  wait(1s)
  expect is_serpent_at(tab, -700.0, -93.0) and not is_serpent_at(tab, 600.0, -93.0)
}
