test "no two things look the same" {
  outlines = Thing.all.map(thing => picture_of(thing).map(shape => shape.path).join(" "))
  expect Set.of(outlines).size == Thing.all.size
}
