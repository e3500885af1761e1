// A script's lines, and how they're read from its text.
import ./descriptor { Generation, Key }
import ./raft { ServerId }
import ./range { Action, Operation }

// A range's name, such as r2. Whether there's such a range isn't known until the line runs.
pub type Name = Text

// The map that a request is sent from. The generation is none if it's too large for any range.
pub data Via { range: Name, generation: Generation? }

pub type Fault = crash | cut

pub type Step =
  | request(Operation, Via?)
  | read_at(Key, ServerId, Via?)
  | split(Key)
  | freeze(Name)
  | commit(Name)
  | abort(Name)
  | fault(Fault, ServerId)
  | leader_fault(Fault, Name)
  | heal(ServerId)
  | heal_all
  | show(ServerId)

// `text` is the line's words, singly spaced.
pub data Line { number: Size, text: Text, step: Step }

pub table Problem | message: LogLine {
  bad_form        | "expected a command such as put K V, split K or crash S, and nothing after it"
  bad_key         | "a key must be a number below --keys"
  bad_value       | "a value must be a number from 0 to 4294967295"
  bad_server      | "a server must be a number below --servers"
  bad_name        | "a range must be a name like r2"
  bad_generation  | "a generation must be a number from 1"
}

pub data BadLine { number: Size, problem: Problem }

pub data Limits { key_count: Key, server_count: Size }

const separators = ascii_set(" \t")

// A line ends at LF, CR or CR LF. This fails at the first line that's wrong.
pub fn parse(text: Str, limits: Limits) -> List<Line> {
  var lines = List<Line>()
  with_line_feeds = text.replace("\r\n", "\n").replace("\r", "\n")
  for index, line in with_line_feeds.lines() {
    number = index + 1
    words = line.split_in(separators).filter(word => not word.is_empty())
    if words.is_empty() or words[0].starts_with("#") { continue }
    step = limits.step(words) catch problem { fail BadLine { number, problem } }
    lines.push(Line { number, text: words.join(" "), step })
  }

  lines
}

fn Limits.step(self, words: [Str]) -> Step {
  match words {
    ["get", key, "at", server, ..] => :read_at(@key(key), @server(server), parse_via(words[4..]))
    ["get", key, ..] => @request(key, :get, words[2..])
    ["put", key, value, ..] => @request(key, :put(parse_value(value)), words[3..])
    ["delete", key, ..] => @request(key, :delete, words[2..])
    ["split", key] => :split(@key(key))
    ["freeze", name] => :freeze(parse_name(name))
    ["commit", name] => :commit(parse_name(name))
    ["abort", name] => :abort(parse_name(name))
    ["crash", server] => :fault(:crash, @server(server))
    ["cut", server] => :fault(:cut, @server(server))
    ["crash", "leader", name] => :leader_fault(:crash, parse_name(name))
    ["cut", "leader", name] => :leader_fault(:cut, parse_name(name))
    ["heal", server] => :heal(@server(server))
    ["heal"] => :heal_all
    ["show", server] => :show(@server(server))
    else => fail Problem.bad_form
  }
}

fn Limits.request(self, key: Str, action: Action, rest: [Str]) -> Step {
  :request(Operation { key: @key(key), action }, parse_via(rest))
}

// Reads the end of a line, which may be empty.
fn parse_via(words: [Str]) -> Via? {
  match words {
    [] => none
    ["via", name, generation] => Via {
      range: parse_name(name),
      generation: parse_generation(generation),
    }
    else => fail Problem.bad_form
  }
}

fn Limits.key(self, word: Str) -> Key { number_below(word, @key_count) else fail Problem.bad_key }

fn Limits.server(self, word: Str) -> ServerId {
  number_below(word, @server_count) else fail Problem.bad_server
}

fn parse_value(word: Str) -> Size {
  number_below(word, 4_294_967_296) else fail Problem.bad_value
}

fn parse_name(word: Str) -> Name {
  if not (word.strip_prefix("r") is some(digits) and is_number(digits)) { fail Problem.bad_name }
  word
}

fn parse_generation(word: Str) -> Generation? {
  if not is_number(word) or word.parse_digits(10) == 0 { fail Problem.bad_generation }
  Generation.of(try word.parse_digits(10))
}

fn number_below(word: Str, limit: Size) -> Size? {
  number = try Size.of(try word.parse_digits(10))
  if number < limit { number } else { none }
}

fn is_number(word: Str) -> Bool {
  not word.is_empty() and word.bytes.all(byte => byte.is_digit())
}
