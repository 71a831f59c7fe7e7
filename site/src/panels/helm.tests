import ../rules/ferry { Ferry }

test "Charon is told when a sight is answered, and when he has squandered what was packed for one" {
  set_time_limit(2m)
  var ferry = Ferry(265)
  ferry.cast_off()
  while ferry.toss_off(:dogs, :right) {}
  expect advice(Report.of(ferry)) == "A paddling dog on the left. Keep an eye on the rail."

  while ferry.phase == :sailing and ferry.next_sight() == ferry.sights[0] { ferry.step() }
  expect advice(Report.of(ferry))
    == "A pair of gossips on the right, and what was packed for it is gone!"
}
