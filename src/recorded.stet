// Judges an answer that a trace recorded, and says why a wrong one is wrong.
import ./judge
import ./registers { Registers, Vector }

// An answer can have several faults, and the first in this order is reported.
pub table Fault | reason: Text {
  not_pending   | "it isn't pending"
  not_enabled   | "it isn't enabled"
  not_urgent    | "it isn't above the running priority"
  outranked     | "an eligible vector has a higher priority"
  lost_tie      | "a tie goes to the lowest vector"
  overlooked    | "a vector is eligible"
}

pub data WrongAnswer { state: Registers, answer: Vector?, fault: Fault }

// Whether the fault's reason is true of this answer.
spec fn applies(fault: Fault, state: Registers, answer: Vector?) -> Bool {
  chosen = answer
    else return fault is :overlooked and any other: Vector { state.is_eligible(other) }
  priority = state.priorities[chosen]
  match fault {
    :not_pending => not state.is_pending(chosen)
    :not_enabled => not state.is_enabled(chosen)
    :not_urgent => priority <= state.running_priority
    :outranked => any other: Vector {
      state.is_eligible(other) and state.priorities[other] > priority
    }
    :lost_tie => any other: Vector {
      state.is_eligible(other) and state.priorities[other] == priority and other < chosen
    }
    :overlooked => false
  }
}

// Fails with a WrongAnswer unless this is the right answer. It doesn't go through the guards in
// rules.stet, since a broken guard prints a call stack.
pub fn check(state: Registers, answer: Vector?) {
  claim succeeds == (answer == judge.right_answer(state))
  claim if fails WrongAnswer(wrong) { wrong.state == state and wrong.answer == answer }

  // The reason is true, and no earlier one is.
  claim if fails WrongAnswer(wrong) {
    applies(wrong.fault, state, answer) and every earlier: Fault {
      if Int(earlier) < Int(wrong.fault) { not applies(earlier, state, answer) }
    }
  }

  right = judge.right_answer(state)
  if answer != right {
    fail WrongAnswer { state, answer, fault: first_fault(state, answer, right) }
  }
}

fn first_fault(state: Registers, wrong: Vector?, right: Vector?) -> Fault {
  chosen = wrong else return :overlooked
  priority = state.priorities[chosen]
  if not state.is_pending(chosen) { return :not_pending }
  if not state.is_enabled(chosen) { return :not_enabled }
  if priority <= state.running_priority { return :not_urgent }
  if right is some(best) and state.priorities[best] > priority { :outranked } else { :lost_tie }
}
