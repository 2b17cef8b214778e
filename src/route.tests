import ./band { mhz }
import ./helpers { route_in_mhz }

test "one high-side mixer flips the band, and a second flips it back" {
  once = route_in_mhz(:l, (1820, :high_side), (336, :low_side))
  expect once.is_flipped()
  expect once.sky_frequency(65 * mhz) == 1419 * mhz

  twice = route_in_mhz(:l, (1820, :high_side), (464, :high_side))
  expect not twice.is_flipped()
  expect twice.sky_frequency(65 * mhz) == 1421 * mhz
}

test "a sum shifts a low band up before it's shifted down" {
  route = route_in_mhz(:vhf, (250, :sum), (336, :low_side))
  expect route.sampled_band(Band.in_mhz(140, 170)) == Band.in_mhz(54, 84)
  expect route.mirror(Band.in_mhz(54, 84)) is none
}

test "finds the first mixer's mirror" {
  route = route_in_mhz(:l, (1300, :high_side), (336, :low_side))
  expect route.source(Band.in_mhz(54, 74)) == Band.in_mhz(890, 910)
  expect route.mirror(Band.in_mhz(54, 74)) == Band.in_mhz(1690, 1710)
}

test "finds the part of the second mixer's mirror that the first filter lets in" {
  route = route_in_mhz(:l, (1020, :low_side), (360, :low_side))
  expect route.mirror(Band.in_mhz(20, 60)) == Band.in_mhz(1350, 1360)
}

test "the last hertz of a skirt counts" {
  route = route_in_mhz(:l, (1350, :high_side), (336, :low_side))
  expect route.mirror(Band.in_mhz(66, 70)) == Band.in_mhz(1752, 1752)
  expect route.mirror(Band { low: 66 * mhz + 1, high: 70 * mhz }) is none
}
