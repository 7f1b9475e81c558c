// Closing a link on a cable.

import ../cable { End, give, queued_at }
import ../parley { Counts, Link, Policy, SendError }
import ./scenes { Scene, crc32_with, device, first_choice }

fn letters() -> Text { "x".repeat(1000) }

// Runs for this long, in which neither end may write, or has anything left to go out.
fn Scene.expect_silence_for(edit self, time: Duration) {
  until = @time() + time
  while @time() < until {
    expect queued_at(@cable.a).is_empty() and queued_at(@cable.b).is_empty()
    @step()
  }
}

test "an end that has failed stops calling when it's closed" {
  var scene = Scene()
  scene.run_until(5s)
  scene.cable.line.plug = :unplugged
  scene.run_until(100s)
  expect scene.cable.a.link.status() == :failed(:no_answer)
  scene.cable.a.close()
  expect scene.cable.a.link.status() == :closed(:this_end)
  scene.expect_silence_for(1h)
  expect scene.cable.a.link.status() == :closed(:this_end)
}

test "a closed end sends and delivers no data, and neither data nor damage makes it call" {
  var scene = Scene()
  scene.cable.a.connect()
  scene.cable.a.close()
  expect scene.cable.a.send("data") fails SendError.not_open
  scene.cable.b.send("data")
  scene.run_until(1s)
  give(edit scene.cable.a, "~junk~".repeat(5))
  scene.expect_silence_for(1m)
  expect scene.cable.a.link.status() == :closed(:this_end)
  expect scene.cable.a.link.time_to_retry() is none
  expect scene.cable.a.link.counts() == Counts { damaged: 5 }
}
