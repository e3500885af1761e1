// What the command prints about a run.
import unicode
import ./audit { Change }
import ./cluster { Cluster, Event }
import ./descriptor { Descriptor, RangeId }
import ./node { Node }
import ./outcome { Outcome, Transcript }

// All that happened to one range. Its name is its place in the order of births.
data Life {
  name: Text,
  first: Descriptor,
  born_at: Size,
  children: List<RangeId> = [],
  absorbed: List<RangeId> = [],
  parent: RangeId? = none,
  end: (Size, RangeId)? = none,  // When it was merged away, and into which range.
}

// What births and merges are dated by: the simulation's ticks, or a script's lines.
pub type TimeUnit = tick | line

pub type Family {
  root: RangeId,
  unit: TimeUnit,
  lives: Map<RangeId, Life> = Map(),
  by_name: Map<Text, RangeId> = Map(),
}

pub fn Family.new(whole: Descriptor, history: [(Size, Event)], unit: TimeUnit = :tick) -> Family {
  var family = Family { root: whole.id(), unit }
  family.add(whole, 0, none)
  for (time, event) in history { family.record(time, event) }
  family
}

pub fn Family.record(edit self, time: Size, event: Event) {
  if event is :change(:split(left, right)) {
    @lives[left.id()].children.push(right.id())
    @add(right, time, left.id())
  } else if event is :change(:merged(merge, _)) {
    @lives[merge.left.id()].absorbed.push(merge.right.id())
    @lives[merge.right.id()].end = (time, merge.left.id())
  }
}

fn Family.add(edit self, first: Descriptor, born_at: Size, parent: RangeId?) {
  name = "r{@lives.size + 1}"
  @by_name[name] = first.id()
  @lives[first.id()] = Life { name, first, born_at, parent }
}

// The range that was given this name, though it may since have been merged away.
pub fn Family.find(self, name: Str) -> RangeId? { @by_name.get(name) }

pub fn Family.name(self, range: RangeId) -> Str { @lives[range].name }

fn keys_text(descriptor: Descriptor) -> Text { "[{descriptor.start}, {descriptor.end})" }

fn table_text(rows: [List<Text>], alignments: [unicode.Align]) -> Text {
  unicode.format_table(rows, alignments).lines().map(line => "  {line}\n").join("")
}

// All that a run prints, with a blank line between its sections.
pub fn text(outcome: Outcome, wants_history: Bool) -> Text {
  Outcome { cluster, transcript, violation } = outcome
  var sections = List<Text>()
  if transcript is some(script) { sections.push(script_section(script)) }

  // After a broken rule there's no settled table to show, and the history is what explains it.
  if wants_history or violation is not none { sections.push("History\n{history_text(cluster)}") }
  if violation is none {
    family = transcript?.family else Family(cluster.whole(), cluster.history)
    sections.push("Ranges\n{ranges_text(cluster, family)}")
    sections.push("Ancestry\n{table_text(family.tree(), [])}")
    if transcript is none { sections.push("Totals\n{totals_text(cluster)}") }
    sections.push("No rule was broken, and every server has the same rows.\n")
  }

  sections.join("\n")
}

fn script_section(script: Transcript) -> Text {
  var section = "Script\n"
  for at, answer in script.answers { section.add("  {script.lines[at].text}: {answer}\n") }
  section
}

// A line for each of a server's own replicas, by first key.
pub fn replica_lines(node: Node, family: Family) -> List<Text> {
  node.replicas.keys().sorted_by(id => id.start).map(id => {
    range = node.replicas[id].range
    state = match range.status {
      :active => "active"
      :merging(_) => "merging"
      :aborting(_) => "aborting"
      :frozen(_) => "frozen"
    }

    rows = range.rows.keys().sorted().map(key => "{key}={range.rows[key]}").join(", ")
    "{family.name(id)} {keys_text(range.descriptor)} generation {range.descriptor.generation} "
      + "{state} \{{rows}}"
  })
}

fn ranges_text(cluster: Cluster, family: Family) -> Text {
  var rows: List<List<Text>> = [["range", "keys", "generation", "rows", "split from", "absorbed"]]
  for owner in cluster.audit.owners {
    range = owner.descriptor.id()
    life = family.lives[range]
    rows.push([
      life.name,
      keys_text(owner.descriptor),
      "{owner.descriptor.generation}",
      "{cluster.nodes[0].replicas[range].range.rows.size}",
      if life.parent is some(parent) { family.name(parent) } else { "-" },
      if life.absorbed.is_empty() {
        "-"
      } else {
        life.absorbed.map(each => family.name(each)).join(" ")
      },
    ])
  }

  table_text(rows, [:left, :left, :right, :right])
}

// A row for each range, and below it those of the ranges that were split from it. A stack stands
// in for recursion, since a long run can make the tree as deep as it likes.
fn Family.tree(self) -> List<List<Text>> {
  var rows = List<List<Text>>()
  var pending: List<(RangeId, Text, Text)> = [(@root, "", "")]
  while pending.pop() is some((range, branch, indent)) {
    life = @lives[range]
    birth = if life.parent is none { "began as" } else { "split off as" }
    fate: Text = if life.end is some((time, into)) {
      "merged into {@name(into)} at {@unit.name} {time}"
    } else {
      "live"
    }

    rows.push([
      "{branch}{life.name}",
      "{birth} {keys_text(life.first)} at {@unit.name} {life.born_at}",
      fate,
    ])
    for i, child in reverse life.children {
      is_last = i == life.children.size - 1
      pending.push(
        if is_last {
          (child, "{indent}└─", "{indent}  ")
        } else {
          (child, "{indent}├─", "{indent}│ ")
        }
      )
    }
  }

  rows
}

fn totals_text(cluster: Cluster) -> Text {
  events = cluster.history.map(((_, event)) => event)
  totals: List<(Text, Int)> = [
    ("ticks", cluster.now),
    ("packets sent", cluster.network.sent),
    ("crashes", events.count(event => event is :crash(_))),
    ("partitions", events.count(event => event is :partition(_))),
    ("splits", events.count(event => event is :change(:split(_, _)))),
    ("merges committed", events.count(event => event is :change(:merged(_, _)))),
    ("merges aborted", events.count(event => event is :change(:aborted(_)))),
    ("frozen ranges resumed", events.count(event => event is :change(:resumed(_)))),
    ("operations served", cluster.counts.operations),
    ("refusals for an old map", cluster.counts.old_map_refusals),
    ("refusals while frozen", cluster.counts.frozen_refusals),
    ("catch-ups by snapshot", cluster.counts.snapshots),
  ]

  var rows = List<List<Text>>()
  for (name, count) in totals { rows.push([name, "{count}"]) }
  table_text(rows, [:left, :right])
}

// Every fault and every change of shape, in order.
fn history_text(cluster: Cluster) -> Text {
  family = Family(cluster.whole(), cluster.history)
  var rows = List<List<Text>>()
  for (tick, event) in cluster.history { rows.push(["{tick}", family.event_text(event)]) }
  table_text(rows, [:right])
}

fn Family.event_text(self, event: Event) -> Text {
  match event {
    :change(change) => @change_text(change)
    :crash(server) => "server {server} crashes"
    :restart(server) => "server {server} restarts"
    :partition(cut_off) =>
      "the network cuts off {cut_off.map(server => "server {server}").join(", ")}"
    :heal => "the network heals"
  }
}

fn Family.change_text(self, change: Change) -> Text {
  match change {
    :split(left, right) => "{@name(left.id())} splits, keeping {keys_text(left)} and giving {keys_text(right)} to {@name(right.id())}"
    :froze(merge) => "{@name(merge.right.id())} freezes for a merge into {@name(merge.left.id())}"
    :merged(merge, joined) =>
      "{@name(merge.left.id())} absorbs {@name(merge.right.id())}, and now has {keys_text(joined)}"
    :aborted(merge) => "{@name(merge.left.id())} aborts its merge with {@name(merge.right.id())}"
    :resumed(merge) => "{@name(merge.right.id())} resumes"
  }
}
