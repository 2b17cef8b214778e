import ./helpers { route_in_mhz, slice_in_mhz }
import ./interference { built_in }

test "shows the settings when the first mixer adds" {
  tuning = Tuning(slice_in_mhz(150, 20), route_in_mhz(:vhf, (250, :sum), (464, :high_side)))
  expect plan(tuning, built_in) == """
    band sky=140000000..160000000 feed=vhf
    stage1 lo1=250000000 mix1=sum if1=390000000..410000000
    stage2 lo2=464000000 mix2=high_side if2=54000000..74000000
    output channels=4 width=5000000 flipped=true
    ok

    """
}

test "a band that's flipped twice is shown the right way up" {
  tuning = Tuning(slice_in_mhz(2890, 40), route_in_mhz(:s, (3300, :high_side), (470, :high_side)))
  expect plan(tuning, built_in) == """
    band sky=2870000000..2910000000 feed=s
    stage1 lo1=3300000000 mix1=high_side if1=390000000..430000000
    stage2 lo2=470000000 mix2=high_side if2=40000000..80000000
    output channels=4 width=10000000 flipped=false
    rfi airport_radar sky=2870000000..2900000000 if2=40000000..70000000 channels=0..2
    ok

    """
}

expect time_left(1us) == "ms_left=1"
expect time_left(2s) == "ms_left=2000"
expect time_left(2s + 1us) == "ms_left=2001"
