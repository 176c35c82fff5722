import sim

test "bands that finish in any order are placed in theirs" {
  simulate(except: [:outage], () => {
    with Turns = Order() {
      found = tasks.map_index(5, band => {
        _ = tasks.sleep(Duration.from_ms(Sim.below(10)))
        places(band, [band, 10])
      })

      for band, place in found { expect place == [band * (band - 1) / 2, 10 * band] }
    }
  })
}

test "each band is done once, and the answers are in order" (count: u8) {
  done = with Turns = Order() { map_bands(count, () => 0, (edit _, band) => 2 * band) }
  expect done == List.filled_by(count, band => 2 * band)
}
