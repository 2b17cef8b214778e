import ./band { mhz }
import ./helpers { route_in_mhz }
import ./mixer { Conversion }
import ./slice { Slice }

const readme: [u8] = embed "../README.md"

test "the built-in interferers are just those that README.md lists" {
  (_, rest) = readme.utf8_lossy().cut_text("| Interferer | MHz | dBm |\n|-|-|-|\n")
  (listed, _) = (rest else panic("README.md has no table of interferers")).cut_text("\n\n")
  expect listed == built_in.map(readme_row).join("\n")
}

fn readme_row(interferer: Interferer) -> Text {
  Band { low, high } = interferer.band
  "| `{interferer.name}` | {F64(low) / 1e6}–{F64(high) / 1e6} | −{-interferer.dbm} |"
}

test "a landing has just the channels whose sky the interferer shares, flipped or not" {
  route = route_in_mhz(
    :l,
    (1990, :high_side),
    each((336, Conversion.low_side), (464, Conversion.high_side)),
  )
  tuning = Tuning(Slice(1590 * mhz + each(-1, 0, 1), 80 * mhz, each(1, 5, 80, 4000)), route)
  half = tuning.slice.channel_width() / 2
  for interferer in built_in {
    landing = interferer.landing(tuning)
    for channel in 0..tuning.slice.channels {
      center = tuning.sky_center(channel)
      is_listed = landing is some(found) and found.first_channel <= channel <= found.last_channel
      expect is_listed
        == (interferer.band.low < center + half and center - half < interferer.band.high)
    }
  }
}
