import ./helpers { line }

const gentle = Settings { ticks_per_second: 10, slew_seconds: 10 }

fn Timeline.offsets(self, ticks: [Tick]) -> List<i128> {
  ticks.map(tick => @correction_at(tick).offset_at(tick))
}

test "each tick keeps the correction that it was recorded under" {
  var timeline = Timeline.new(100, line(0))
  timeline.reach(200)
  timeline.steer(line(1000), gentle)
  timeline.reach(250)
  timeline.steer(line(0), gentle)
  expect timeline.offsets([0, 100, 200, 201, 250, 251, 350]) == [0, 0, 0, 10, 500, 495, 0]
}

test "the latest tick never goes back" {
  var timeline = Timeline.new(100, line(0))
  timeline.reach(50)
  expect timeline.latest == 100
}

test "a step leaves the latest tick alone, even if it's the very first" {
  var timeline = Timeline.new(100, line(0))
  timeline.steer(line(-9000), gentle)
  timeline.step()
  expect timeline.offsets([99, 100, 101]) == [0, 0, -9000] and timeline.steps == [100]
}

test "steering at the same tick as a step doesn't undo the step" {
  var timeline = Timeline.new(0, line(0))
  timeline.reach(100)
  timeline.steer(line(9000), gentle)
  timeline.step()
  timeline.steer(line(9100), gentle)
  expect timeline.offsets([100, 101, 200]) == [0, 9001, 9100]
}

test "forgetting frees every correction that no kept tick needs" {
  var timeline = Timeline.new(0, line(0))
  for n in 1..=5 {
    timeline.reach(n * 100)
    timeline.steer(line(n * 1000), gentle)
  }

  timeline.forget_before(300)
  expect timeline.corrections.map(correction => correction.start) == [200, 300, 400, 500]
  timeline.forget_before(301)
  expect timeline.corrections.map(correction => correction.start) == [300, 400, 500]
}

test "corrections don't pile up at the latest tick" {
  var timeline = Timeline.new(100, line(0))
  timeline.reach(each(100, 200))
  for n in 1..=5 {
    timeline.steer(line(n * 1000), gentle)
    if n == 3 { timeline.step() }
  }

  latest = timeline.latest
  timeline.forget_before(latest)
  expect timeline.corrections.size == 2
  expect timeline.offsets([latest, latest + 1, latest + 100]) == [0, 3020, 5000]
}
