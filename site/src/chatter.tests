import ./scene/viewpoint { Viewpoint }

test "only dog lovers cry out at the dog, and they do it from its side of the deck" {
  var ferry = Ferry(265), chatter = Chatter(1)
  ferry.cast_off()
  while ferry.lures().is_empty() { ferry.step() }
  while chatter.remarks.is_empty() {
    ferry.step()
    chatter.step(ferry, Viewpoint.of(ferry).stage(vec2(800, 500), 1))
  }

  remark = chatter.remarks[0]
  expect remark.text == "DOG!" and remark.longing == :dogs
  expect 0.32 < remark.spot.x < 0.45
}
