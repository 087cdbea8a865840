import ./samples

test "a wide band has 201 evenly spaced points" {
  points = sweep(samples.crystal(), samples.amplifier(), boards.bare).points
  expect points.size == 201
  for i, point in points { expect point.frequency_hz == 15_998_400 + 16 * i }
  expect points[100]
    == Point { frequency_hz: 16_000_000, negative_resistance_mohm: 1_127_849, drive_uw: 8 }
}

test "a narrow band has a point at each hertz" {
  width = each(0, 1, 2, 199, 200)
  band = Band { low_hz: 32_768, high_hz: 32_768 + width }
  expect frequencies(band) == List.filled_by(width + 1, i => 32_768 + i)
}

test "any pair can be swept, and read back from JSON" (
  crystal: Crystal,
  amplifier: Amplifier,
  board: Board,
) {
  swept = sweep(crystal, amplifier, board)
  expect swept.points.size == min(crystal.band.high_hz - crystal.band.low_hz + 1, 201)
  expect json.decode<Sweep>(json.encode(swept)) == swept
}

test "with no resistor, no frequency between the points is worse than the top of the band" (
  crystal: Crystal,
  amplifier: Amplifier,
  stray_ff: boards.Stray,
  offset: u32,
) {
  board = Board { stray_ff }
  top = sweep(crystal, amplifier, board).points.last() else panic("a sweep has a point")
  hz = crystal.band.low_hz + Int(offset) % (crystal.band.high_hz - crystal.band.low_hz + 1)
  expect circuit.negative_resistance_mohm(crystal, amplifier, board, hz)
    >= top.negative_resistance_mohm
  expect circuit.drive_uw(crystal, amplifier, board, hz) <= top.drive_uw
}
