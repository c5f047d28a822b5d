import ./helpers { after, request }
import ./registers { Registers }

test "the evidence has both masks, and the priority of each vector that's in both" {
  state = after(request(4, 2) + request(127, 3) + [:raise(0), :enable(64), :running(2)])
  expect evidence(WrongAnswer { state, reply: :answered(255) }) == """
    pending           0x80000000000000000000000000000011
    enabled           0x80000000000000010000000000000010
    running priority  2
    requested         vector 4 at priority 2
    requested         vector 127 at priority 3
    right answer      vector 127
    arbiter's answer  vector 255
    """
}

test "the evidence says when the arbiter crashed" {
  expect evidence(WrongAnswer { state: Registers {}, reply: :crashed }) == """
    pending           0x00000000000000000000000000000000
    enabled           0x00000000000000000000000000000000
    running priority  0
    right answer      none
    arbiter's answer  it crashed
    """
}
