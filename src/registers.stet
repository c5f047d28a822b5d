// The chip's interrupt registers, the events that change them, and which vectors they make
// eligible.
must not panic

import u128 { U128 }

pub const vector_count = 128

pub type Vector = Int where 0 <= it < vector_count

// Bit n of a mask stands for vector n, and a larger priority is more urgent. The defaults are the
// state at reset.
pub data Registers {
  pending: U128 = u128.zero,
  enabled: U128 = u128.zero,
  priorities: [Int; vector_count] = [0; vector_count],
  running_priority: Int = 0,
}

// `size` vectors in a row, starting at `first`. A vector alone is a run of one.
pub data Run { first: Vector, size: Size } where 1 <= size <= vector_count - first

pub fn alone(vector: Vector) -> Run { Run { first: vector, size: 1 } }

spec fn Run.has(self, vector: Vector) -> Bool { @first <= vector < @first + @size }

pub type Event =
  | raise(Run)
  | clear(Run)
  | enable(Run)
  | disable(Run)
  | priority(Run, Int)
  | running(Int)

fn has_bit(mask: U128, vector: Vector) -> Bool {
  // The halves are laid out as the C code reads them.
  claim result
    == if vector < 64 {
      ((mask.low >> vector) & 1) == 1
    } else {
      ((mask.high >> (vector - 64)) & 1) == 1
    }

  (mask.shr(vector).low & 1) == 1
}

fn Run.mask(self) -> U128 {
  claim every vector: Vector { has_bit(result, vector) == @has(vector) } by bits

  u128.max_value.shr(vector_count - @size).shl(@first)
}

fn with_bits(mask: U128, run: Run, is_set: Bool) -> U128 {
  claim every vector: Vector {
    has_bit(result, vector) == if run.has(vector) { is_set } else { has_bit(mask, vector) }
  }

  bits = run.mask()
  if is_set { mask.bit_or(bits) } else { mask.bit_and(bits.bit_not()) }
}

pub fn Registers.is_pending(self, vector: Vector) -> Bool { has_bit(@pending, vector) }

pub fn Registers.is_enabled(self, vector: Vector) -> Bool { has_bit(@enabled, vector) }

pub fn Registers.is_eligible(self, vector: Vector) -> Bool {
  // The guards and the claims about them all call this, so it's pinned to the masks themselves.
  claim result
    == (has_bit(@pending, vector)
      and has_bit(@enabled, vector)
      and @running_priority < @priorities[vector])

  has_bit(@pending.bit_and(@enabled), vector) and @priorities[vector] > @running_priority
}

pub fn Registers.apply(edit self, event: Event) {
  // An event changes every vector of the run that it names, and nothing else.
  claim every vector: Vector {
    @is_pending(vector) == match event {
      :raise(run) if run.has(vector) => true
      :clear(run) if run.has(vector) => false
      else => (old self).is_pending(vector)
    }
  }

  claim every vector: Vector {
    @is_enabled(vector) == match event {
      :enable(run) if run.has(vector) => true
      :disable(run) if run.has(vector) => false
      else => (old self).is_enabled(vector)
    }
  }

  claim every vector: Vector {
    @priorities[vector]
      == if event is :priority(run, priority) and run.has(vector) {
        priority
      } else {
        (old @priorities)[vector]
      }
  }

  claim @running_priority
    == if event is :running(priority) { priority } else { old @running_priority }

  match event {
    :raise(run) => @pending = with_bits(@pending, run, true)
    :clear(run) => @pending = with_bits(@pending, run, false)
    :enable(run) => @enabled = with_bits(@enabled, run, true)
    :disable(run) => @enabled = with_bits(@enabled, run, false)
    :priority(run, priority) => @priorities[run.first..run.first + run.size].fill(priority)
    :running(priority) => @running_priority = priority
  }
}
