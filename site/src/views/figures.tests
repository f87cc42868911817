import ../evidence { Tally }

test "each color begins exactly where its key says" {
  counts = [(0, 20), (1, 11), (1, 10), (2, 9), (1, 4), (4, 9), (1, 2)]
  expect counts.map(((trouble, runs)) => heat(:counted(Tally { trouble, runs })))
    == [:calm, :rare, :uneasy, :uneasy, :rough, :rough, :severe]
}
