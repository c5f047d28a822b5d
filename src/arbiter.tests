// These tests call the real C code.
import u128 { U128 }
import ./helpers { after, crowded, model_pick, request }
import ./registers { alone }

fn pick(state: Registers) -> Int? {
  :ok(answer) = Arbiter.pick(state) else panic("the arbiter gave no answer")
  answer
}

test "nothing is picked at reset" { expect pick(Registers {}) is none }

test "each vector is picked only while it's pending, enabled and above the running priority" {
  for vector in 0..128 {
    ready = request(vector, 2) + [:running(1)]
    expect pick(after(ready)) == vector
    expect pick(after(ready + [:clear(alone(vector))])) is none
    expect pick(after(ready + [:disable(alone(vector))])) is none
    expect pick(after(ready + [:running(2)])) is none
  }
}

test "of any two vectors the higher priority wins, and a tie goes to the lower vector" {
  for high in 0..128 {
    for low in 0..high {
      expect pick(after(request(low, 5) + request(high, 6))) == high
      expect pick(after(request(low, 6) + request(high, 5))) == low
      expect pick(after(request(low, 5) + request(high, 5))) == low
    }
  }
}

test "priorities keep their sign and all 64 bits" {
  lowest = Int.min_value()
  highest = Int.max_value()
  expect pick(after(request(3, 0) + [:running(-1)])) == 3
  expect pick(after(request(3, -1))) is none
  expect pick(after(request(3, 255) + request(4, 1 << 32))) == 4
  expect pick(after(request(3, lowest) + [:running(lowest)])) is none
  expect pick(after(request(3, lowest + 1) + [:running(lowest)])) == 3
  expect pick(after(request(3, highest) + [:running(highest - 1)])) == 3
  expect pick(after(request(3, highest) + [:running(highest)])) is none
}

test "any registers give the model's answer" (state: Registers) {
  expect pick(state) == model_pick(state)
}

test "crowded registers give the model's answer" (pending: U128, enabled: U128, seed: Int) {
  state = crowded(pending, enabled, seed)
  expect pick(state) == model_pick(state)
}
