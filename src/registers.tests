import ./helpers { after }

test "vector n is bit n of a mask" {
  registers = after([:raise(alone(0)), :raise(alone(63)), :enable(alone(64)), :enable(alone(127))])
  expect registers.pending == U128 { low: 0x8000_0000_0000_0001 }
  expect registers.enabled == U128 { high: 0x8000_0000_0000_0001 }
}

fn events_naming(run: Run) -> List<Event> {
  [:raise(run), :clear(run), :enable(run), :disable(run), :priority(run, 7)]
}

test "each run changes the same registers as its vectors do one at a time" {
  // Every other bit is set, so that each event has some to change and some to leave.
  stripes = U128 { high: 0x5555_5555_5555_5555, low: 0x5555_5555_5555_5555 }
  start = Registers { pending: stripes, enabled: stripes.bit_not() }
  kind = each(0..5)
  for first in 0..128 {
    var one_at_a_time = copy start
    for last in first..128 {
      one_at_a_time.apply(events_naming(alone(last))[kind])
      var at_once = copy start
      at_once.apply(events_naming(Run { first, size: last - first + 1 })[kind])
      expect at_once == one_at_a_time
    }
  }
}

test "an event that's repeated isn't counted or toggled" {
  expect after([:raise(alone(70)), :raise(alone(70))]) == after([:raise(alone(70))])
  expect after([:raise(alone(70)), :raise(alone(70)), :clear(alone(70)), :clear(alone(70))])
    == Registers {}
  expect after([:enable(alone(70)), :enable(alone(70)), :disable(alone(70)), :disable(alone(70))])
    == Registers {}
}

test "an eligible vector is pending, enabled and strictly above the running priority" {
  ready: List<Event> = [:raise(alone(9)), :enable(alone(9)), :priority(alone(9), 3), :running(2)]
  expect after(ready).is_eligible(9)

  spoiler: Event =
    each(:clear(alone(9)), :disable(alone(9)), :priority(alone(9), 2), :running(3), :running(4))
  expect not after(ready + [spoiler]).is_eligible(9)
}
