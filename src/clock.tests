test "the widest window allows for both tolerance and drift" {
  expect Margins { tolerance: 25, drift: 20 }.widest_window(1000)
    == Window { shortest: 600, longest: 1500 }

  expect Margins { tolerance: 0, drift: 0 }.widest_window(7) == Window { shortest: 7, longest: 7 }
}

test "a window is rounded inward" {
  expect Margins { tolerance: 25, drift: 0 }.widest_window(10)
    == Window { shortest: 8, longest: 12 }
}
