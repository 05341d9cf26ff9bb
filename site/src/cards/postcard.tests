test "a postcard has the pictures and signs in order, and not the answer" {
  file = svg(Card.read("boat-bat+pen=open") else panic("the sum is right"))
  parts: List<Text> = [
    picture_of(:boat)[0].path,
    ">−<",
    picture_of(:bat)[0].path,
    ">+<",
    picture_of(:pen)[0].path,
    "the 4 that are left",
  ]

  positions = parts.filter_map(part => file.find_bytes(part))
  expect positions.size == parts.size and positions == positions.sorted()
  expect not file.lower_ascii().contains("open")
}
