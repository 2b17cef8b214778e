import ./helpers { route_in_mhz, slice_in_mhz }

fn centers(tuning: Tuning) -> List<Int> {
  List.filled_by(tuning.slice.channels, channel => tuning.sky_center(channel))
}

test "a flipped band has the same centers, to the hertz, in the opposite order" {
  slice = Slice(1_420_405_751, 18, 3)
  upright = Tuning(slice, route_in_mhz(:l, (1020, :low_side), (336, :low_side)))
  flipped = Tuning(slice, route_in_mhz(:l, (1820, :high_side), (336, :low_side)))
  expect centers(upright) == [1_420_405_745, 1_420_405_751, 1_420_405_757]
  expect centers(flipped) == [1_420_405_757, 1_420_405_751, 1_420_405_745]
}

test "refuses each kind of bad route" {
  slice = slice_in_mhz(900, 20)
  expect Tuning(slice, route_in_mhz(:l, (505, :low_side), (336, :low_side))) fails :unreachable(
    :lo1
  )
  expect Tuning(slice, route_in_mhz(:l, (500, :low_side), (249, :low_side))) fails :unreachable(
    :lo2
  )
  expect Tuning(slice, route_in_mhz(:s, (500, :low_side), (336, :low_side))) fails :outside_feed
  expect Tuning(
    slice,
    route_in_mhz(:l, (550, :low_side), (336, :low_side)),
  ) fails :outside_first_filter(_)
  expect Tuning(
    slice,
    route_in_mhz(:l, (500, :low_side), (336, :sum)),
  ) fails :outside_second_filter(_)
  expect Tuning(slice, route_in_mhz(:l, (1300, :high_side), (336, :low_side))) fails :mirror(_)
  expect Tuning(slice, route_in_mhz(:l, (500, :low_side), (370, :low_side))) fails :mirror(_)
}
