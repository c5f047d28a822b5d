import u128 { U128 }
import ./helpers { after, crowded, model_pick, model_reason, request }
import ./registers { alone }

test "a wrong answer gets the first fault that applies" {
  state = after(
    request(20, 2)
      + [:disable(alone(20))]
      + request(30, 2)
      + request(40, 3)
      + request(41, 3)
      + request(63, 4)
      + request(64, 4)
      + [:running(2)]
  )

  check(state, 63)

  // Each of the first four vectors has a later fault too.
  cases: List<(Vector?, Fault)> = [
    (10, :not_pending),
    (20, :not_enabled),
    (30, :not_urgent),
    (41, :outranked),
    (64, :lost_tie),
    (none, :overlooked),
  ]

  for (answer, fault) in cases {
    expect check(state, answer) fails WrongAnswer { state, answer, fault }
  }
}

test "none is right when no vector is eligible" {
  check(each(Registers {}, after(request(0, 2) + [:running(2)])), none)
}

test "on crowded registers, each of the 129 answers gets the model's verdict and reason" (
  pending: U128,
  enabled: U128,
  seed: Int,
) {
  state = crowded(pending, enabled, seed)
  for number in 0..=128 {
    answer = Vector.of(number)
    check(state, answer) catch wrong {
      expect wrong.fault.reason == model_reason(state, answer)
      continue
    }

    expect answer == model_pick(state) and model_reason(state, answer) is none
  }
}
