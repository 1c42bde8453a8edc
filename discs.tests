test "a move is played through the package's own names" {
  start = parse("XOO.\n#O##\n##.#", :black)
  expect list(start.placements(:black)).map(cell => name(cell)) == ["d1", "c3"]
  expect draw(start, marked: start.flips(3)) == "Xoo.\n#O##\n##.#"
  expect draw(start.after(:place(18))) == "XOO.\n#X##\n##X#"
}
