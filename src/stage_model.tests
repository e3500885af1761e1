// A plain model of a script's answers, as README.md gives them. It has no logs and no network, and
// must share no code with the stage that it checks.
import random { Rng }

pub data Span { number: Int, start: Int, end: Int, generation: Int, state: Text = "active" }

pub type Model {
  pub readonly spans: List<Span>,
  pub readonly rows: Map<Int, Int> = Map(),
  key_count: Int,
  had: List<List<Int>> = [[1]],  // The generations of r1, r2 and so on.
  is_up: List<Bool>,
  is_cut: List<Bool>,
}

pub fn Model.new(key_count: Size, server_count: Size) -> Model {
  Model {
    spans: [Span { number: 1, start: 0, end: key_count, generation: 1 }],
    key_count,
    is_up: List.filled(server_count, true),
    is_cut: List.filled(server_count, false),
  }
}

// Any line, though mostly one that names a live range, and a generation near its latest.
pub fn Model.random_line(self, edit rng: Rng) -> Text {
  key = rng.below(@key_count)
  server = rng.below(@is_up.size)
  span = @spans[rng.below(@spans.size)]
  name = "r{if rng.chance(0.8) { span.number } else { rng.between(1, @had.size + 1) }}"
  generation = rng.between(max(1, span.generation - 3), span.generation + 1)
  via: Text = if rng.chance(0.4) { " via {name} {generation}" } else { "" }
  fault = if rng.chance(0.5) { "crash" } else { "cut" }
  match rng.below(36) {
    0..=4 => "put {key} {rng.below(1000)}{via}"
    5..=7 => "get {key}{via}"
    8 => "delete {key}{via}"
    9..=11 => "split {key}"
    12..=14 => "freeze {name}"
    15..=18 => "commit {name}"
    19 => "abort {name}"
    20 | 21 => "{fault} {server}"
    22 => "{fault} leader {name}"
    23..=26 => "heal {server}"
    27 => "heal"
    28..=33 => "get {key} at {server}{via}"
    else => "show {server}"
  }
}

// The answer is none where the model can't know it, which is `show` outside the majority.
pub fn Model.answer(edit self, line: Str) -> Text? {
  words = line.words().list()
  match words {
    ["show", server] => return @show(number(server))
    ["heal"] => for server in 0..@is_up.size { _ = @answer("heal {server}") }
    ["heal", server] => {
      @is_up[number(server)] = true
      @is_cut[number(server)] = false
    }
    ["crash", server] => @is_up[number(server)] = false
    ["cut", server] => @is_cut[number(server)] = true
    _ if not @servers().any(server => @is_in_majority(server)) => return "no majority"
    [_, "leader", name] => if @find(name) is none { return "no such range" }
    ["get", _, "at", server, ..] if not @is_in_majority(number(server)) => return "unavailable"
    ["split", key] => return @split(number(key))
    ["freeze" | "commit" | "abort", name] => return @merge(words[0], name)
    else => return @request(words)
  }

  "ok"
}

pub fn Model.abort_all(edit self) {
  for span in copy @spans { _ = @merge("abort", "r{span.number}") }
}

pub fn Model.is_in_majority(self, server: Int) -> Bool {
  in_touch = @servers().count(other => @is_up[other] and @is_cut[other] == @is_cut[server])
  @is_up[server] and 2 * in_touch > @is_up.size
}

pub fn Model.replicas(self) -> List<Text> {
  @spans.map(span => {
    keys = @rows.keys().filter(key => span.start <= key < span.end).sorted()
    rows = keys.map(key => "{key}={@rows[key]}").join(", ")
    "r{span.number} [{span.start}, {span.end}) generation {span.generation} {span.state} \{{rows}}"
  })
}

fn number(word: Str) -> Int {
  word.to_int() else panic("the model only writes numbers here")
}

fn Model.servers(self) -> List<Int> { List.filled_by(@is_up.size, server => Int(server)) }

fn Model.find(self, name: Str) -> Int? { @spans.find_where(span => "r{span.number}" == name) }

fn Model.holder(self, key: Int) -> Int { @spans.count(span => span.end <= key) }

fn Model.renew(edit self, at: Int, generation: Int) {
  @spans[at].generation = generation
  @spans[at].state = "active"
  @had[@spans[at].number - 1].push(generation)
}

fn Model.show(self, server: Int) -> Text? {
  if not @is_up[server] { return "down" }
  if not @is_in_majority(server) { return none }
  "up\n    {@replicas().join("\n    ")}"
}

fn Model.request(edit self, words: [Str]) -> Text {
  key = number(words[1])
  span = copy @spans[@holder(key)]
  if words.find("via") is some(at) {
    (range, generation) = (number(words[at + 1][1..]), number(words[at + 2]))
    if range > @had.size or not @had[range - 1].has(generation) { return "no such generation" }
    if range != span.number or generation != span.generation {
      return "refused, now r{span.number} generation {span.generation}"
    }
  }

  if span.state == "frozen" { return "frozen" }
  match words[0] {
    "get" => return if @rows.get(key) is some(value) { "{value}" } else { "none" }
    "put" => @rows[key] = number(words[2])
    else => _ = @rows.swap_remove(key)
  }

  "ok"
}

fn Model.split(edit self, key: Int) -> Text {
  at = @holder(key)
  span = copy @spans[at]
  if span.start == key { return "already split" }
  if span.state != "active" { return "busy" }

  @had.push([])
  @spans[at].end = key
  @spans.insert(at + 1, Span { ..span, number: @had.size, start: key })
  for half in [at, at + 1] { @renew(half, span.generation + 1) }
  "r{@had.size}"
}

fn Model.merge(edit self, verb: Str, name: Str) -> Text {
  at = @find(name) else return "no such range"
  if verb == "freeze" {
    if at == 0 { return "no left neighbor" }
    if @spans[at - 1..=at].any(span => span.state != "active") { return "busy" }
    @spans[at - 1].state = "merging"
    @spans[at].state = "frozen"
  } else if @spans[at].state != "frozen" {
    return "not frozen"
  } else if verb == "commit" {
    right = @spans.remove(at)
    @spans[at - 1].end = right.end
    @renew(at - 1, max(@spans[at - 1].generation, right.generation) + 1)
  } else {
    for side in [at - 1, at] { @renew(side, @spans[side].generation + 1) }
  }

  "ok"
}
