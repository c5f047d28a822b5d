// What a trace line means, as README.md gives it. This is only for claims, and shares no code with
// the reader in trace.stet.
import ./registers { Event, Run }
import ./trace { Entry }

// The words before any comment.
spec fn words_of(line: [u8]) -> List<List<u8>> { line[..line.find('#') else line.size].word_list() }

spec fn is_decimal(word: [u8]) -> Bool {
  word.size > 0 and every byte in word { '0' <= byte <= '9' }
}

// A spec's numbers have no limit, so nothing can wrap here.
spec fn spells_number(word: [u8], number: Int) -> Bool {
  is_decimal(word) and value_of_digits(word, 10) == number
}

// Whether the word is V+:N, with its plus sign at `plus`.
spec fn is_run_at(word: [u8], plus: Int) -> Bool {
  0 <= plus <= word.size - 2
    and is_decimal(word[..plus])
    and word[plus] == '+'
    and word[plus + 1] == ':'
    and is_decimal(word[plus + 2..])
}

// Whether the word is V or V+:N for this run.
pub spec fn spells_run(word: [u8], run: Run) -> Bool {
  (run.size == 1 and spells_number(word, run.first)) or any plus in 0..word.size {
    is_run_at(word, plus)
      and spells_number(word[..plus], run.first)
      and spells_number(word[plus + 2..], run.size)
  }
}

// A run of one means the same as its vector alone, however many leading zeros either number has.
pub proof fn run_of_one_is_its_vector(vector: [u8], one: [u8], run: Run) {
  require is_decimal(vector), spells_number(one, 1)
  claim spells_run(vector + ['+', ':'] + one, run) == spells_run(vector, run)
}

// Whether there's text after a CR, which many editors would show as a line of its own.
pub spec fn hides_a_line(line: [u8]) -> Bool {
  any cr in 0..line.size {
    line[cr] == '\r' and any later in cr + 1..line.size { not line[later].is_space() }
  }
}

// Whether the line is blank or only a comment.
pub spec fn is_blank(line: [u8]) -> Bool { words_of(line).size == 0 and not hides_a_line(line) }

// Whether the line is a way to write this entry.
pub spec fn spells(line: [u8], entry: Entry) -> Bool {
  words = words_of(line)
  not hides_a_line(line) and match entry {
    :step(event) => spells_event(words, event)
    :answer(answer) => words.size == 2
      and words[0] == "answer"
      and if answer is some(vector) { spells_number(words[1], vector) } else { words[1] == "none" }
    :end => words.size == 1 and words[0] == "end"
  }
}

spec fn spells_event(words: List<List<u8>>, event: Event) -> Bool {
  match event {
    :raise(run) => words.size == 2 and words[0] == "raise" and spells_run(words[1], run)
    :clear(run) => words.size == 2 and words[0] == "clear" and spells_run(words[1], run)
    :enable(run) => words.size == 2 and words[0] == "enable" and spells_run(words[1], run)
    :disable(run) => words.size == 2 and words[0] == "disable" and spells_run(words[1], run)
    :priority(run, priority) => words.size == 3
      and words[0] == "priority"
      and spells_run(words[1], run)
      and parsed_int(words[2]) == priority
    :running(priority) =>
      words.size == 2 and words[0] == "running" and parsed_int(words[1]) == priority
  }
}

// Whether the word is a number past 127, or a run that reaches one, however many digits it has.
pub spec fn goes_past_127(word: [u8]) -> Bool {
  (is_decimal(word) and value_of_digits(word, 10) > 127) or any plus in 0..word.size {
    is_run_at(word, plus)
      and value_of_digits(word[..plus], 10) + value_of_digits(word[plus + 2..], 10) - 1 > 127
  }
}

// Whether the line names a vector past 127, alone or in a run.
pub spec fn has_vector_past_127(line: [u8]) -> Bool {
  words = words_of(line)
  words.size >= 2 and words[0] != "running" and goes_past_127(words[1])
}
