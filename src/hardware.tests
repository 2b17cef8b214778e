// The claims hold for any figures, so only a test ties these to README.md and NOTES.md. The feeds'
// are in scenes/planning.tests.
test "the parts have the figures that are published" {
  expect Oscillator.lo1.range == Band { low: 100_000_000, high: 4_000_000_000 }
  expect Oscillator.lo2.range == Band { low: 250_000_000, high: 550_000_000 }
  expect Oscillator.all.map(lo => (lo.step, lo.settling)) == [(10_000_000, 500ms), (1000, 200ms)]
  expect first_filter == Filter { pass: Band.in_mhz(345, 455), reach: Band.in_mhz(330, 470) }
  expect second_filter == Filter { pass: Band.in_mhz(16, 112), reach: Band.in_mhz(4, 124) }
  expect sample_rate == 256_000_000
}
