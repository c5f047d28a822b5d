// The chip's interrupt registers, the events that change them, and which vectors they make
// eligible.
must not panic

import u128 { U128 }

pub const vector_count = 128

pub type Vector = Int where 0 <= it < vector_count

// Bit n of a mask stands for vector n, and a larger priority is more urgent. The defaults are the
// state at reset.
pub data Registers {
  pending: U128 = u128.zero,
  enabled: U128 = u128.zero,
  priorities: [Int; vector_count] = [0; vector_count],
  running_priority: Int = 0,
}

pub type Event =
  | raise(Vector)
  | clear(Vector)
  | enable(Vector)
  | disable(Vector)
  | priority(Vector, Int)
  | running(Int)

fn has_bit(mask: U128, vector: Vector) -> Bool {
  // The halves are laid out as the C code reads them.
  claim result
    == if vector < 64 {
      ((mask.low >> vector) & 1) == 1
    } else {
      ((mask.high >> (vector - 64)) & 1) == 1
    }

  (mask.shr(vector).low & 1) == 1
}

fn with_bit(mask: U128, vector: Vector, is_set: Bool) -> U128 {
  claim every other: Vector {
    has_bit(result, other) == if other == vector { is_set } else { has_bit(mask, other) }
  }

  bit = U128 { low: 1 }.shl(vector)
  if is_set { mask.bit_or(bit) } else { mask.bit_and(bit.bit_not()) }
}

pub fn Registers.is_pending(self, vector: Vector) -> Bool { has_bit(@pending, vector) }

pub fn Registers.is_enabled(self, vector: Vector) -> Bool { has_bit(@enabled, vector) }

pub fn Registers.is_eligible(self, vector: Vector) -> Bool {
  // The guards and the claims about them all call this, so it's pinned to the masks themselves.
  claim result
    == (has_bit(@pending, vector)
      and has_bit(@enabled, vector)
      and @running_priority < @priorities[vector])

  has_bit(@pending.bit_and(@enabled), vector) and @priorities[vector] > @running_priority
}

pub fn Registers.apply(edit self, event: Event) {
  // An event changes what it names, and nothing else.
  claim every vector: Vector {
    @is_pending(vector)
      == (event == :raise(vector) or ((old self).is_pending(vector) and event != :clear(vector)))
  }

  claim every vector: Vector {
    @is_enabled(vector)
      == (event == :enable(vector) or ((old self).is_enabled(vector) and event != :disable(vector)))
  }

  claim every vector: Vector {
    @priorities[vector]
      == if event is :priority(named, priority) and named == vector {
        priority
      } else {
        (old @priorities)[vector]
      }
  }

  claim @running_priority
    == if event is :running(priority) { priority } else { old @running_priority }

  match event {
    :raise(vector) => @pending = with_bit(@pending, vector, true)
    :clear(vector) => @pending = with_bit(@pending, vector, false)
    :enable(vector) => @enabled = with_bit(@enabled, vector, true)
    :disable(vector) => @enabled = with_bit(@enabled, vector, false)
    :priority(vector, priority) => @priorities[vector] = priority
    :running(priority) => @running_priority = priority
  }
}
