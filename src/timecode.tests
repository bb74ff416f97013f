fn label(hours: Hours, minutes: Minutes, seconds: Seconds, frames: Frames) -> Label {
  Label { hours, minutes, seconds, frames }
}

test "well-known frames have their labels" {
  expect "{label_of(0)}" == "00:00:00;00"
  expect "{label_of(1799)}" == "00:00:59;29"
  expect "{label_of(1800)}" == "00:01:00;02"
  expect "{label_of(17_981)}" == "00:09:59;29"
  expect "{label_of(17_982)}" == "00:10:00;00"
  expect "{label_of(107_892)}" == "01:00:00;00"
  expect "{label_of(2_589_407)}" == "23:59:59;29"
}

test "counting through a day's labels gives every frame number" {
  var frame = 0
  for hours in 0..24 {
    for minutes in 0..60 {
      for seconds in 0..60 {
        first = if seconds == 0 and minutes % 10 != 0 { 2 } else { 0 }
        for frames in first..30 {
          counted = label(hours, minutes, seconds, frames)
          expect label_of(frame) == counted and counted.snapped().frame_number() == frame
          frame += 1
        }
      }
    }
  }

  expect FrameNumber.of(frame) is none
}

test "only a skipped label snaps" {
  expect label(0, 1, 0, each(0, 1, 2)).snapped() == label(0, 1, 0, 2)
  expect label(23, 59, 0, 0).snapped() == label(23, 59, 0, 2)
  expect label(0, 10, 0, 0).snapped() == label(0, 10, 0, 0)
  expect label(1, 0, 0, 1).snapped() == label(1, 0, 0, 1)
  expect label(0, 1, 1, 0).snapped() == label(0, 1, 1, 0)
}
