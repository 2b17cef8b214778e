// The settings that `plan` and `tune` choose, accept and refuse.
import server/scenarios { wait }
import /src/band { Hz, mhz }
import /src/interference { built_in }
import /src/main { with_server, with_warm_server }
import /src/planner { Request }
import /src/slice { ChannelCount }
import ./client { ask, outcome, refused_requests }

type SkyMegahertz = Int where 50 <= it <= 3500

// The widths that the refusal of an uneven request suggests, or else the width that was asked for.
fn widths_to_try(center: Int, width: Int, channels: Int) -> List<Int> {
  answer = outcome("a", "plan {center} {width} {channels}")
  advice = answer.strip_prefix("error uneven:") else return [width]
  advice.words().filter_map(word => word.to_int())
}

fn can_tune(center: Hz, width: Hz, channels: ChannelCount) -> Bool {
  _ = planner.plan(Request { center, width, channels, route: none }, built_in) catch _ {
    return false
  }

  true
}

test "lists the feeds" with scenarios {
  with_server(() => {
    expect ask("a", "feeds") == """
      feed vhf pass=50000000..250000000 reach=40000000..260000000
      feed uhf pass=544000000..1088000000 reach=514000000..1118000000
      feed l pass=856000000..1712000000 reach=816000000..1752000000
      feed s pass=1750000000..3500000000 reach=1700000000..3550000000
      ok
      """
  })
}

test "plans a band" with scenarios {
  with_server(() => {
    expect ask("a", "plan 1420.405752MHz 20MHz 8") == """
      band sky=1410405752..1430405752 feed=l
      stage1 lo1=1020000000 mix1=low_side if1=390405752..410405752
      stage2 lo2=336406000 mix2=low_side if2=53999752..73999752
      output channels=8 width=2500000 flipped=false
      ok
      """
  })
}

test "plans with the client's own settings" with scenarios {
  with_server(() => {
    expect ask("a", "plan 1420MHz 20MHz 8 l 1030MHz low_side 460MHz high_side") == """
      band sky=1410000000..1430000000 feed=l
      stage1 lo1=1030000000 mix1=low_side if1=380000000..400000000
      stage2 lo2=460000000 mix2=high_side if2=60000000..80000000
      output channels=8 width=2500000 flipped=true
      ok
      """
  })
}

test "a plan shows where interference will land in a flipped band" with scenarios {
  with_server(() => {
    expect ask("a", "plan 1610MHz 20MHz 10 l 2010MHz high_side 336MHz low_side") == """
      band sky=1600000000..1620000000 feed=l
      stage1 lo1=2010000000 mix1=high_side if1=390000000..410000000
      stage2 lo2=336000000 mix2=low_side if2=54000000..74000000
      output channels=10 width=2000000 flipped=true
      rfi glonass_l1 sky=1600000000..1606000000 if2=68000000..74000000 channels=7..9
      rfi iridium sky=1616000000..1620000000 if2=54000000..58000000 channels=0..1
      ok
      """
  })
}

test "tunes around Iridium, unless it's given settings or can't" with scenarios {
  with_server(() => {
    expect ask("a", "tune 1666MHz 4MHz 4").starts_with("""
      band sky=1664000000..1668000000 feed=l
      stage1 lo1=2110000000 mix1=high_side if1=442000000..446000000
      stage2 lo2=380000000 mix2=low_side if2=62000000..66000000
      output channels=4 width=1000000 flipped=true
      gain db1=30 db2=17 if1_dbm=-22 if2_dbm=-12
      ok
      """)

    given = ask("a", "tune 1666MHz 4MHz 4 l 2070MHz high_side 340MHz low_side")
    expect given.contains(" lo1=2070000000 ") and given.contains(" db1=2 ")

    expect ask("a", "tune 1612.231MHz 32MHz 8").starts_with("""
      band sky=1596231000..1628231000 feed=l
      stage1 lo1=2010000000 mix1=high_side if1=381769000..413769000
      stage2 lo2=333769000 mix2=low_side if2=48000000..80000000
      output channels=8 width=4000000 flipped=true
      gain db1=2 db2=17 if1_dbm=-22 if2_dbm=-12
      """)
  })
}

test "says why a request is refused" with scenarios {
  with_server(() => {
    for (request, reason) in refused_requests {
      expect ask("a", "plan {request}") == "error {reason}"
      expect ask("a", "tune {request}") == "error {reason}"
    }

    wait(30s)
    expect ask("a", "status") == "ok state=untuned"
  })
}

test "a band that would get into the channels twice is its own mirror" with scenarios {
  with_warm_server(() => {
    expect ask("a", "plan 52MHz 2MHz 1 vhf 400MHz sum 400MHz low_side")
      == "error mirror: the sky at 51000000..53000000 would land in the channels too"
  })
}

test "the widest band in the most channels is told a width that works" with scenarios {
  with_server(() => {
    expect widths_to_try(1_420_000_000, 96_000_000, 4096)
      .any(width => outcome("a", "plan 1420MHz {width} 4096") == "ok")
  })
}

// The widest band at a center is up against a feed's edge, a filter's or a mirror.
test "a band that can be tuned is told a width that works, in any number of channels" (
  megahertz: SkyMegahertz,
  channels: ChannelCount,
) with scenarios {
  center = megahertz * mhz
  widths = List.filled_by(96, at => (at + 1) * mhz)
  widest = widths.last_where(width => can_tune(center, width, 1)) else return
  with_server(() => {
    expect widths_to_try(center, widest, channels).any(width => can_tune(center, width, channels))
  })
}
