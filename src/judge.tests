import sim
import tasks
import u128 { U128 }
import ./helpers { Slow, after, crowded, model_pick, request }
import ./registers { alone }

// Gives the same answer whatever it's asked.
type Stuck { answer: Int? }

Stuck is Arbiter {
  fn pick(self, _state: Registers) -> Arbiter.pick { :ok(@answer) }
}

type Crashing {}

Crashing is Arbiter {
  fn pick(self, _state: Registers) -> Arbiter.pick { panic("crashed") }
}

// Answers each call after a delay, and leaves the real process alone.
type FakeSandbox { delay: Duration = 0s }

FakeSandbox is Sandbox {
  fn ping(self) -> Sandbox.ping {
    if tasks.sleep(@delay) is :woke { :ok } else { :canceled }
  }

  fn quit(self) -> Sandbox.quit {
    if tasks.sleep(@delay) is :woke { :ok } else { :canceled }
  }
}

// Tries all 129 answers, and expects just one of them to be accepted.
fn expect_only(right: Int?, state: Registers) {
  sim.allow_panics(128)
  for number in 0..=128 {
    answer = Vector.of(number)
    with Arbiter = Stuck { answer } {
      if answer == right {
        expect ask(state) == answer
      } else {
        expect ask(state) fails WrongAnswer { state, reply: :answered(answer) }
      }
    }
  }
}

test "each way of being wrong is caught" {
  state = after(
    // not pending
    request(10, 9)
      + [:clear(alone(10))]
      // not enabled
      + request(20, 9)
      + [:disable(alone(20))]
      + request(30, 2)  // only at the running priority
      + request(40, 3)  // outranked
      // tied
      + request(63, 4)
      + request(64, 4)
      + request(127, 4)
      + [:running(2)]
  )

  expect_only(63, state)
}

test "only none is accepted when no vector is eligible" {
  expect_only(none, after(request(0, 2) + request(127, 1) + [:running(2)]))
}

test "the first and the last vector can't be overlooked" {
  vector: Vector = each(0, 127)
  expect_only(vector, after(request(vector, 1)))
  expect_only(vector, after(request(vector, 2) + request(50, 1)))
}

test "a tie between the first two vectors goes to 0" {
  expect_only(0, after(request(0, 1) + request(1, 1)))
}

// From 131 on, each would wrap to the right answer in 7, 8, 32 or 63 bits.
test "a number that isn't a vector is a wrong answer, and is kept as it was given" {
  sim.allow_panics(1)
  state = each(Registers {}, after(request(3, 1)))
  answer = each(-1, 128, Int.max_value(), 131, -125, 259, (1 << 32) + 3, Int.min_value() + 3)
  with Arbiter = Stuck { answer } {
    expect ask(state) fails WrongAnswer { state, reply: :answered(answer) }
  }
}

test "a crash is a wrong answer" with Arbiter = Crashing {} {
  sim.allow_panics(1)
  expect ask(Registers {}) fails WrongAnswer { reply: :crashed, .. }
}

test "the arbiter has five seconds to answer, and then its process is ended"
    with Sandbox = FakeSandbox {} {
  state = after(request(3, 1))
  with Arbiter = Slow { delay: each(0s, 4.9s) } { expect ask(state) == 3 }
  expect Sandbox.quit never called

  with Arbiter = Slow { delay: each(5.1s, forever) } {
    expect ask(state) fails WrongAnswer { state, reply: :hung }
  }

  expect Sandbox.quit called
}

test "no answer is held against an arbiter whose process doesn't respond"
    with Sandbox = FakeSandbox { delay: forever } {
  sim.allow_panics(1)
  with Arbiter = Crashing {} { expect ask(Registers {}) fails NotChecked {} }
  with Arbiter = Slow { delay: forever } { expect ask(Registers {}) fails NotChecked {} }
}

test "the C arbiter is accepted" (state: Registers) { expect ask(state) == model_pick(state) }

test "the right answer is the model's" (state: Registers) {
  expect right_answer(state) == model_pick(state)
}

test "on crowded registers, the model's answer is right and is accepted" (
  pending: U128,
  enabled: U128,
  seed: Int,
) {
  state = crowded(pending, enabled, seed)
  expect right_answer(state) == model_pick(state)
  expect ask(state) == model_pick(state)
}

// Gives the right answer just as its time runs out.
type LastMoment {}

LastMoment is Arbiter {
  fn pick(self, state: Registers) -> Arbiter.pick {
    _ = tasks.sleep(forever)
    :ok(model_pick(state))
  }
}

test "an answer that comes as the time runs out is judged like any other"
    with Arbiter = LastMoment {} {
  expect ask(after(request(3, 1))) == 3
}
