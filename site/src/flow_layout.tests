import ../../share/outcome { Camp }

test "each band leaves its starting side and lands on its vote, without overlapping another" {
  layout = lay_out(Tally {
    a: Camp { stayed: 4, switched: 2, uncounted: 1 },
    b: Camp { stayed: 2, switched: 1, uncounted: 0 },
  })

  expect (layout.per_writer, layout.height) == (15, 262)
  expect layout.bands.map(band => (band.left_top, band.right_top, band.thickness))
    == [(0, 0, 60), (60, 131, 15), (75, 202, 30), (217, 60, 15), (232, 232, 30)]
}
