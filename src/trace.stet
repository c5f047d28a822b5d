// Reads and writes the lines of a trace, such as "raise 5" and "priority 5 3".
must not panic

import ./registers { Event, Vector }
import ./trace_format { has_vector_past_127, is_blank, spells }

// What a line says, if it isn't blank.
pub type Entry = step(Event) | answer(Vector?) | end

const line_forms =
  "raise V, clear V, enable V, disable V, priority V P, running P, answer V, answer none or end"

pub table BadLine  | message: Text {
  unknown_event    | "expected {line_forms}"
  not_a_vector     | "a vector is a decimal number from 0 to 127"
  vector_too_large | "the vector number is past 127"
  not_a_priority   | "a priority is a decimal number that fits in a signed 64-bit integer"
  lone_cr          | "a line has to end with LF or CR LF, and not CR alone"
  after_end        | "only blank lines and comments may follow the end line"
}

// Returns none for a line that's blank or only a comment.
pub fn parse_line(line: [u8]) -> Entry? {
  // A line is skipped just when it's blank, and is read as an entry just when it spells that one.
  // So every other line is rejected.
  claim (succeeds and result is none) == is_blank(line)
  claim if succeeds and result is some(entry) { spells(line, entry) }
  claim every entry: Entry {
    if spells(line, entry) { succeeds and result == entry }
  }

  claim if has_vector_past_127(line) { fails }

  // In a trace whose lines end with CR alone, a comment would swallow all the rest.
  if line.find('\r') is some(cr) and line[cr + 1..].any(byte => not byte.is_space()) {
    fail BadLine.lone_cr
  }

  (content, _) = line.cut('#')
  words = content.words().list()
  if words.is_empty() { none } else { parse_entry(words) }
}

fn parse_entry(words: [[u8]]) -> Entry {
  match words {
    ["answer", "none"] => :answer(none)
    ["answer", vector] => :answer(parse_vector(vector))
    ["end"] => :end
    else => :step(parse_event(words))
  }
}

fn parse_event(words: [[u8]]) -> Event {
  // The vector is the very number that was written, so one past 127 can't be wrapped.
  claim if succeeds
      and result is :raise(vector)
        | :clear(vector)
        | :enable(vector)
        | :disable(vector)
        | :priority(vector, _) {
    words.size >= 2 and words[1].parse_digits(10) == vector
  }

  match words {
    ["raise", vector] => :raise(parse_vector(vector))
    ["clear", vector] => :clear(parse_vector(vector))
    ["enable", vector] => :enable(parse_vector(vector))
    ["disable", vector] => :disable(parse_vector(vector))
    ["priority", vector, priority] => :priority(parse_vector(vector), parse_priority(priority))
    ["running", priority] => :running(parse_priority(priority))
    else => fail BadLine.unknown_event
  }
}

fn parse_vector(word: [u8]) -> Vector {
  if not word.all(byte => byte.is_digit()) { fail BadLine.not_a_vector }

  number = word.parse_digits(10) else fail BadLine.vector_too_large
  Vector.of(number) else fail BadLine.vector_too_large
}

fn parse_priority(word: [u8]) -> Int { word.to_int() else fail BadLine.not_a_priority }

// The plainest way to write an entry, without its line end.
pub fn line_text(entry: Entry) -> Text {
  // So parse_line reads it back as the same entry.
  claim spells(result, entry)

  match entry {
    :step(:raise(vector)) => "raise {vector}"
    :step(:clear(vector)) => "clear {vector}"
    :step(:enable(vector)) => "enable {vector}"
    :step(:disable(vector)) => "disable {vector}"
    :step(:priority(vector, priority)) => "priority {vector} {priority}"
    :step(:running(priority)) => "running {priority}"
    :answer(some(vector)) => "answer {vector}"
    :answer(none) => "answer none"
    :end => "end"
  }
}
