test "the pure scale has the ratios of just intonation" {
  (standard, expected) = each(
    (Standard.house, [384.0, 432.0, 480.0, 512.0, 576.0, 640.0, 720.0, 768.0]),
    (Standard.concert, [264.0, 297.0, 330.0, 352.0, 396.0, 440.0, 495.0, 528.0]),
  )
  for degree, note in Note.all {
    expect hertz(note.pure_pitch, standard).is_near(expected[degree], 0.001)
  }
}

test "a true interval is still, however far its reference has drifted" (
  interval: Interval,
  drift: i16,
  standard: Standard,
) {
  reference = Int(drift) * 50
  expect interval.throb_rate(reference, reference + interval.step, standard).abs() < 0.005
}

test "the throbbing slows all the way to true, and quickens past it" (
  interval: Interval,
  standard: Standard,
) {
  rates = [200, 50, 10, 1, -1, -10, -50].map(
    off => interval.throb_rate(0, interval.step + off * cent, standard)
  )
  expect rates == rates.sorted().reversed()
  expect rates[3] > 0.0 > rates[4]
}

// The two meet at 1152 Hz, or 792 at concert pitch, and ten cents is 0.579% of that.
expect Interval.fifth_up.throb_rate(0, 711_955, :house).is_near(6.673, 0.001)
expect Interval.fifth_up.throb_rate(0, 711_955, :concert).is_near(4.588, 0.001)

test "the pitch that's heard falls at even the smallest step" (pitch: i32, standard: Standard) {
  within_hearing = Int(pitch) % (3 * octave)
  expect hertz(within_hearing - 1, standard) < hertz(within_hearing, standard)
}
