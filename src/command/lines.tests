// How a trace is split into lines, and the complaints about bad ones.
import server/scenarios { CommandResult }
import ./machine { run }

with scenarios

test "lines are counted however they end, and however long they are" {
  ending = each("\n", "\r\n")
  start = each("", "\u{feff}")
  long_comment = "raise 1 #{" ".repeat(200_000)}raise 128"
  input = start + ["raise 0", "", long_comment, "# note", "raise 128"].join(ending)
  expect run("--answers", input: input) == CommandResult {
    exit_code: 2,
    stdout: "step 1: none\nstep 2: none\n",
    stderr: "arbiter-replay: stdin:5: the vector number is past 127\n",
  }
}

test "a trace whose lines end in CR alone doesn't pass as one long comment" {
  expect run("", input: "# boot\rraise 1\rraise 128\r") == CommandResult {
    exit_code: 2,
    stderr: "arbiter-replay: stdin:1: a line has to end with LF or CR LF, and not CR alone\n",
  }
}

test "a CR alone is rejected at its line, and the next trace may have a byte-order mark" {
  traces: List<(Str, Str)> = [
    ("cr", "raise 1\n# boot\rraise 2\n"),
    ("marked", "\u{feff}raise 1\r\n"),
  ]
  expect run("cr marked", files: traces) == CommandResult {
    exit_code: 2,
    stdout: "marked: 1 step, no wrong answers\n",
    stderr: "arbiter-replay: cr:2: a line has to end with LF or CR LF, and not CR alone\n",
  }
}

test "a priority may be any signed 64-bit number, and no larger" {
  input = """
    running -9223372036854775808
    priority 127 -9223372036854775807
    enable 127
    raise 127
    priority 127 9223372036854775807
    running 9223372036854775807
    running 9223372036854775808

    """

  expect run("--answers", input: input) == CommandResult {
    exit_code: 2,
    stdout: "step 1: none\nstep 2: none\nstep 3: none\nstep 4: vector 127\nstep 5: vector 127\n"
      + "step 6: none\n",
    stderr: "arbiter-replay: stdin:7: "
      + "a priority is a decimal number that fits in a signed 64-bit integer\n",
  }
}

test "the complaint about an unknown line lists every kind" {
  expect run("t", files: [("t", "take 5")]) == CommandResult {
    exit_code: 2,
    stderr: "arbiter-replay: t:1: expected raise V, clear V, enable V, disable V, priority V P, "
      + "running P, answer V, answer none or end\n",
  }
}
