import ../rules/deck { Side }
import ../rules/ferry { Ferry }
import ../rules/longings { Longing }

test "Charon is told when a sight is answered, and when he has squandered what was packed for one" {
  set_time_limit(2m)
  var ferry = Ferry(265)
  ferry.cast_off()
  while ferry.toss_off(:dogs, :right) {}
  expect advice(Report.of(ferry)) == "A paddling dog on the left. Keep an eye on the rail."

  while ferry.phase == :sailing and ferry.next_sight() == ferry.sights[0] { ferry.step() }
  expect advice(Report.of(ferry))
    == "A pair of gossips on the right, and nothing is planned for it!"
}

test "the helm names the item that's planned, and not the one that was packed" {
  var ferry = Ferry(265)
  expect ferry.change_plan(0, :rain)
  ferry.cast_off()
  expect advice(Report.of(ferry))
    == "A paddling dog on the left! Toss the wet umbrella off the right."
}

// On this night the dog on the left wants a loaf, and the gossips on the right want a bone.
test "whatever is tossed, the helm advises until something has gone off the far side" {
  set_time_limit(5m)
  var ferry = Ferry(265)
  ferry.cast_off()
  for (near, far, packed, warning, order) in [
    (
      Side.left,
      Side.right,
      Longing.bread,
      "A paddling dog on the left",
      "Toss the warm loaf off the right.",
    ),
    (
      Side.right,
      Side.left,
      Longing.dogs,
      "A pair of gossips on the right",
      "Toss the chewed bone off the left.",
    ),
  ] {
    while ferry.next_sight()?.packed != packed { ferry.step() }
    for slip in Longing.all {
      var slipped = copy ferry
      while slipped.toss_off(slip, near) {
        expect advice(Report.of(slipped))
          == if slipped.box.count(packed) > 0 {
            "{warning}! {order}"
          } else {
            "{warning}, and nothing is planned for it!"
          }

        for answer in Longing.all {
          var answered = copy slipped
          if answered.toss_off(answer, far) {
            expect advice(Report.of(answered)) == "{warning}. Keep an eye on the rail."
          }
        }
      }
    }

    // An answer to this sight is no answer to the next.
    expect ferry.toss_off(packed, far)
  }
}

// habit.tests plays these two nights.
test "at dawn, the helm compares the night with the timetable" {
  dawn = Report { ..Report.of(Ferry(265)), phase: :dawn }
  expect advice(Report { ..dawn, crossing: 5, soakings: 4940 })
    == "Everyone is across, in 5 crossings and with 4,940 soakings. One better than the timetable."
  expect advice(Report { ..dawn, crossing: 6, soakings: 0 })
    == "Everyone is across, in 6 crossings and with 0 soakings. Just as the timetable says. Extras would be quicker."
}

test "with extras, the helm gives the plan's worst verdict until the order to cast off" {
  var ferry = Ferry(265)
  ferry.wave_aboard(1)
  expect advice(Report.of(ferry)) == "1 extra. The plan looks safe."
  ferry.wave_aboard(29_999)
  expect advice(Report.of(ferry)) == "30,000 extras. The plan looks wet."
  for turn, item in [Longing.dogs, Longing.gossip, Longing.rain] {
    _ = ferry.change_plan(turn, item)
  }

  expect advice(Report.of(ferry)) == "30,000 extras. The plan looks close."
  ferry.cast_off()
  expect advice(Report.of(ferry)) == "Casting off once 30,000 more are aboard."
}
