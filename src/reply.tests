expect time_left(1us) == "ms_left=1"
expect time_left(2s) == "ms_left=2000"
expect time_left(2s + 1us) == "ms_left=2001"
