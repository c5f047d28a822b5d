import ./helpers { after }

test "vector n is bit n of a mask" {
  registers = after([:raise(0), :raise(63), :enable(64), :enable(127)])
  expect registers.pending == U128 { low: 0x8000_0000_0000_0001 }
  expect registers.enabled == U128 { high: 0x8000_0000_0000_0001 }
}

test "an event that's repeated isn't counted or toggled" {
  expect after([:raise(70), :raise(70)]) == after([:raise(70)])
  expect after([:raise(70), :raise(70), :clear(70), :clear(70)]) == Registers {}
  expect after([:enable(70), :enable(70), :disable(70), :disable(70)]) == Registers {}
}

test "an eligible vector is pending, enabled and strictly above the running priority" {
  ready: List<Event> = [:raise(9), :enable(9), :priority(9, 3), :running(2)]
  expect after(ready).is_eligible(9)

  spoiler: Event = each(:clear(9), :disable(9), :priority(9, 2), :running(3), :running(4))
  expect not after(ready + [spoiler]).is_eligible(9)
}
