test "each event is read" {
  expect parse_line("raise 0") == :step(:raise(alone(0)))
  expect parse_line("clear 127") == :step(:clear(alone(127)))
  expect parse_line("enable 64") == :step(:enable(alone(64)))
  expect parse_line("disable 010") == :step(:disable(alone(10)))
  expect parse_line("priority 5 300") == :step(:priority(alone(5), 300))
  expect parse_line("running -1") == :step(:running(-1))
  expect parse_line("running +01") == :step(:running(1))
}

test "a recorded answer is read" {
  expect parse_line("answer 0") == :answer(0)
  expect parse_line(" answer\t0127 # last") == :answer(127)
  expect parse_line("answer none") == :answer(none)
  expect parse_line(each("answer None", "answer nothing", "raise none")) fails BadLine.not_a_vector
  expect parse_line(each("answer", "answer 1 2", "answer none 1")) fails BadLine.unknown_event
}

test "the end is a word by itself" {
  expect parse_line(each("end", " end # done")) == :end
  expect parse_line(each("end 1", "END", "en")) fails BadLine.unknown_event
}

test "blanks and comments are skipped" {
  expect parse_line(each("", " \t", "# raise 500", "  #")) is none
  expect parse_line("\tpriority  5\t3  # the timer") == :step(:priority(alone(5), 3))
  expect parse_line(concat(["raise 5# ", [0xff]])) == :step(:raise(alone(5)))
}

test "text after a CR is rejected, but a CR at the end isn't" {
  first = each("", "raise", "raise 1", "raise 1 # note", "# note", "# note\r")
  expect parse_line("{first}\r{each("1", "raise 2", " raise 128", "# note")}") fails BadLine.lone_cr
  expect parse_line("raise 1{each("\r", "\r\r", " # note\r ")}") == :step(:raise(alone(1)))
}

// The lines that take a run in place of V, and all those that take a vector there.
const run_forms: List<Text> = ["raise V", "clear V", "enable V", "disable V", "priority V 1"]
const vector_forms: List<Text> = run_forms + ["answer V"]

fn parse_form(form: Str, in_place_of_v: Str) -> Entry? {
  parse_line(form.replace("V", in_place_of_v))
}

test "every vector is accepted" {
  expect parse_form(each(vector_forms), "{each(0..128)}") is not none
}

// After 128, these are what would wrap to vector 5 in 7, 8, 32, 64 and 128 bits.
test "a vector past 127 is rejected" {
  vector = each(
    "128",
    "133",
    "261",
    "4294967301",
    "18446744073709551621",
    "340282366920938463463374607431768211461",
  )

  expect parse_form(each(vector_forms), vector) fails BadLine.vector_too_large
}

test "a vector is only decimal digits" {
  vector = each("-1", "-0", "+5", "0x10", "5.0", "1_0", "five")
  expect parse_form(each(vector_forms), vector) fails BadLine.not_a_vector
}

test "a run is read in place of a vector" {
  run = Run { first: 8, size: 4 }
  expect parse_line("raise 8+:4") == :step(:raise(run))
  expect parse_line("clear 008+:04") == :step(:clear(run))
  expect parse_line("enable 8+:{"0".repeat(40)}4") == :step(:enable(run))
  expect parse_line("disable 8+:4# off") == :step(:disable(run))
  expect parse_line("priority 8+:4 +3") == :step(:priority(run, 3))
}

test "a run of one is its vector alone" {
  form = each(run_forms)
  vector = each(0..128)
  expect parse_form(form, "{vector}+:1") == parse_form(form, "{vector}")
}

test "a run may end at vector 127, and no later" {
  form = each(run_forms)
  first = each(0..128)
  expect parse_form(form, "{first}+:{128 - first}") is not none
  expect parse_form(form, "{first}+:{129 - first}") fails BadLine.run_too_long
}

// These are what would wrap to a run of 4 in 7, 8, 32, 64 and 128 bits, and what would overflow
// when it's added to the first vector.
test "a run that's far too long, or that starts past 127, is rejected" {
  number = each(
    "132",
    "260",
    "4294967300",
    "18446744073709551620",
    "340282366920938463463374607431768211460",
    "9223372036854775807",
  )

  form = each(run_forms)
  expect parse_form(form, "8+:{number}") fails BadLine.run_too_long
  expect parse_form(form, "{number}+:1") fails BadLine.vector_too_large
}

test "a run's length is only decimal digits, and at least 1" {
  size = each("", "0", "000", "+4", "-4", "0x4", "4.0", ":4", "4+:2", "four")
  expect parse_form(each(run_forms), "8+:{size}") fails BadLine.not_a_run
}

test "a run that's written any other way is rejected" {
  run = each("+:4", "+8+:4", "-8+:4", "8+", "8+4", "8:4", "8-:4", "8:+4", "8++:4", "none+:4")
  expect parse_form(each(run_forms), run) fails BadLine.not_a_vector
}

test "a run has no spaces" {
  expect parse_form(each(run_forms), each("8 +:4", "8+ :4", "8+: 4")) fails BadLine.unknown_event
  expect parse_line("priority 8+: 4") fails BadLine.not_a_run
  expect parse_line("priority 8 +:4") fails BadLine.not_a_priority
}

test "a run can't be an answer or a priority, even a run of one" {
  run = each("5+:1", "5+:2")
  expect parse_line("answer {run}") fails BadLine.not_a_vector
  expect parse_line(each("running {run}", "priority 1 {run}")) fails BadLine.not_a_priority
}

test "any 64-bit priority is read" (priority: Int) {
  expect parse_line("running {priority}") == :step(:running(priority))
  expect parse_line("priority 1 {priority}") == :step(:priority(alone(1), priority))
}

test "a priority that doesn't fit is rejected" {
  priority = each("9223372036854775808", "-9223372036854775809", "1.5", "-", "high")
  expect parse_line("running {priority}") fails BadLine.not_a_priority
  expect parse_line("priority 1 {priority}") fails BadLine.not_a_priority
}

test "an unknown event, or one with too few or too many numbers, is rejected" {
  line =
    each("take 5", "RAISE 5", "5", "raise", "raise 5 6", "priority 5", "running", "running 1 2")
  expect parse_line(line) fails BadLine.unknown_event
}

test "a line that's written reads back" (entry: Entry) {
  expect parse_line(line_text(entry)) == entry
}

test "a line is written in its plainest form" {
  (given, plain) = each(
    ("clear\t000", "clear 0"),
    (" disable  0127 # off", "disable 127"),
    ("priority 01 +1000000", "priority 1 1000000"),
    ("enable 000+:0128", "enable 0+:128"),
    ("priority 0127+:01 1", "priority 127 1"),
    ("running -0", "running 0"),
    ("running -09223372036854775808", "running -9223372036854775808"),
  )

  expect parse_line(given).map(entry => line_text(entry)) == plain
}
