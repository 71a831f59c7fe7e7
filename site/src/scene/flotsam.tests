import ./viewpoint { Viewpoint }

test "the dog and the loaf are drawn level with each other, on opposite sides" {
  var ferry = Ferry(265)
  ferry.cast_off()
  while ferry.distance < 40_000 { ferry.step() }
  expect ferry.toss_off(:bread, :right)
  for _ in 0..100 { ferry.step() }

  things = around(ferry, Viewpoint.of(ferry).stage(vec2(800, 500), 1))
  (dog, loaf) = (things[0], things[5])
  expect dog.longing == :dogs and (dog.at - vec2(-43, 0)).length() < 1
  expect loaf.longing == :bread and (loaf.at - vec2(41, 0)).length() < 1
}
