// Reads and writes the lines of a trace, such as "raise 5" and "priority 8+:4 3".
must not panic

import ./registers { Event, Run, Vector, alone, vector_count }
import ./trace_format { has_vector_past_127, is_blank, spells, spells_run }

// What a line says, if it isn't blank.
pub type Entry = step(Event) | answer(Vector?) | end

const line_forms =
  "raise V, clear V, enable V, disable V, priority V P, running P, answer V, answer none or end"

pub table BadLine  | message: Text {
  unknown_event    | "expected {line_forms}"
  not_a_vector     | "a vector is a decimal number from 0 to 127"
  vector_too_large | "the vector number is past 127"
  not_a_run        | "a run is V+:N, where N is a decimal number that's at least 1"
  run_too_long     | "the run goes past vector 127"
  not_a_priority   | "a priority is a decimal number that fits in a signed 64-bit integer"
  lone_cr          | "a line has to end with LF or CR LF, and not CR alone"
  after_end        | "only blank lines and comments may follow the end line"
}

// Returns none for a line that's blank or only a comment.
pub fn parse_line(line: [u8]) -> Entry? {
  // A line is skipped just when it's blank, and is read as an entry just when it spells that one.
  // So every other line is rejected.
  claim (succeeds and result is none) == is_blank(line)
  claim if succeeds and result is some(entry) { spells(line, entry) }
  claim every entry: Entry {
    if spells(line, entry) { succeeds and result == entry }
  }

  claim if has_vector_past_127(line) { fails }

  // In a trace whose lines end with CR alone, a comment would swallow all the rest.
  if line.find('\r') is some(cr) and line[cr + 1..].any(byte => not byte.is_space()) {
    fail BadLine.lone_cr
  }

  (content, _) = line.cut('#')
  words = content.words().list()
  if words.is_empty() { none } else { parse_entry(words) }
}

fn parse_entry(words: [[u8]]) -> Entry {
  match words {
    ["answer", "none"] => :answer(none)
    ["answer", vector] => :answer(parse_vector(vector))
    ["end"] => :end
    else => :step(parse_event(words))
  }
}

fn parse_event(words: [[u8]]) -> Event {
  // The vectors are the very ones that were written, so one past 127 can't be wrapped.
  claim if succeeds
      and result is :raise(run) | :clear(run) | :enable(run) | :disable(run) | :priority(run, _) {
    words.size >= 2 and spells_run(words[1], run)
  }

  match words {
    ["raise", run] => :raise(parse_run(run))
    ["clear", run] => :clear(parse_run(run))
    ["enable", run] => :enable(parse_run(run))
    ["disable", run] => :disable(parse_run(run))
    ["priority", run, priority] => :priority(parse_run(run), parse_priority(priority))
    ["running", priority] => :running(parse_priority(priority))
    else => fail BadLine.unknown_event
  }
}

// Reads V or V+:N.
fn parse_run(word: [u8]) -> Run {
  (start, rest) = word.cut('+')
  digits = rest?.strip_prefix(":") else return alone(parse_vector(word))
  first = parse_vector(start)
  if not is_number(digits) { fail BadLine.not_a_run }

  size = digits.parse_digits(10) else fail BadLine.run_too_long
  if size == 0 { fail BadLine.not_a_run }
  if size > vector_count - first { fail BadLine.run_too_long }
  Run { first, size }
}

fn parse_vector(word: [u8]) -> Vector {
  if not is_number(word) { fail BadLine.not_a_vector }

  number = word.parse_digits(10) else fail BadLine.vector_too_large
  Vector.of(number) else fail BadLine.vector_too_large
}

fn is_number(word: [u8]) -> Bool { not word.is_empty() and word.all(byte => byte.is_digit()) }

fn parse_priority(word: [u8]) -> Int { word.to_int() else fail BadLine.not_a_priority }

// The plainest way to write an entry, without its line end.
pub fn line_text(entry: Entry) -> Text {
  // So parse_line reads it back as the same entry.
  claim spells(result, entry)

  match entry {
    :step(:raise(run)) => "raise {run_text(run)}"
    :step(:clear(run)) => "clear {run_text(run)}"
    :step(:enable(run)) => "enable {run_text(run)}"
    :step(:disable(run)) => "disable {run_text(run)}"
    :step(:priority(run, priority)) => "priority {run_text(run)} {priority}"
    :step(:running(priority)) => "running {priority}"
    :answer(some(vector)) => "answer {vector}"
    :answer(none) => "answer none"
    :end => "end"
  }
}

fn run_text(run: Run) -> Text {
  claim spells_run(result, run)
  claim result.size > 0 and every byte in result.bytes { byte is '0'..='9' | '+' | ':' }

  if run.size == 1 { "{run.first}" } else { "{run.first}+:{run.size}" }
}
