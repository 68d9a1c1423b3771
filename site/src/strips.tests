test "two pairs make four strips" {
  expect strips_for(2, Chain(1000, [100, -50])) == [
    Strip { pair: 0, layer: :front, length: 1000, to_pivot: 600, holes: [201, 203, 205] },
    Strip { pair: 0, layer: :back, length: 1000, to_pivot: 400, holes: [202, 203, 204] },
    Strip { pair: 1, layer: :front, length: 1000, to_pivot: 450, holes: [204, 206, 208] },
    Strip { pair: 1, layer: :back, length: 1000, to_pivot: 550, holes: [205, 206, 207] },
  ]
}
