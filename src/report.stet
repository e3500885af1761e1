// What the command prints about a run.
import unicode
import ./audit { Change }
import ./cluster { Cluster, Event, Tick }
import ./descriptor { Descriptor, RangeId }
import ./family { Family }
import ./node { Node }
import ./outcome { Outcome, Transcript }

// All that a run prints, with a blank line between its sections.
pub fn text(outcome: Outcome, wants_history: Bool) -> Text {
  Outcome { cluster, transcript, violation } = outcome
  var sections = List<Text>()
  if transcript is some(script) { sections.push(script_section(script)) }

  // After a broken rule there's no settled table to show, and the history is what explains it.
  if wants_history or violation is not none { sections.push("History\n{history_text(cluster)}") }
  if violation is none {
    sections.push("Ranges\n{ranges_text(cluster)}")
    sections.push("Ancestry\n{ancestry_text(cluster.family, transcript)}")
    if transcript is none { sections.push("Totals\n{totals_text(cluster)}") }
    sections.push("No rule was broken, and every server has the same rows.\n")
  }

  sections.join("\n")
}

fn script_section(script: Transcript) -> Text {
  var section = "Script\n"
  for at, answer in script.answers { section.add("  {script.lines[at].text}: {answer}\n") }
  section
}

// Every fault and every change of shape, in order.
fn history_text(cluster: Cluster) -> Text {
  var rows = List<List<Text>>()
  for (tick, event) in cluster.history { rows.push(["{tick}", event_text(event, cluster.family)]) }
  table_text(rows, [:right])
}

fn event_text(event: Event, family: Family) -> Text {
  match event {
    :change(change) => change_text(change, family)
    :crash(server) => "server {server} crashes"
    :restart(server) => "server {server} restarts"
    :partition(cut_off) =>
      "the network cuts off {cut_off.map(server => "server {server}").join(", ")}"
    :heal => "the network heals"
  }
}

fn change_text(change: Change, family: Family) -> Text {
  (left, right) = match change {
    :split(kept, given) => (family.name(kept.id()), family.name(given.id()))
    :froze(merge) | :merged(merge, _) | :aborted(merge) | :resumed(merge) =>
      (family.name(merge.left.id()), family.name(merge.right.id()))
  }

  match change {
    :split(kept, given) =>
      "{left} splits, keeping {keys_text(kept)} and giving {keys_text(given)} to {right}"
    :froze(_) => "{right} freezes for a merge into {left}"
    :merged(_, joined) => "{left} absorbs {right}, and now has {keys_text(joined)}"
    :aborted(_) => "{left} aborts its merge with {right}"
    :resumed(_) => "{right} resumes"
  }
}

// This is for a run that has ended well. Every server is then up, and the audit has found the same
// rows on each, so any one of them can give the counts.
fn ranges_text(cluster: Cluster) -> Text {
  require cluster.is_up[0] and cluster.has_caught_up(0)

  family = cluster.family
  var rows: List<List<Text>> = [["range", "keys", "generation", "rows", "split from", "absorbed"]]
  for owner in cluster.audit.owners {
    range = owner.descriptor.id()
    life = family.lives[range]
    rows.push([
      life.name,
      keys_text(owner.descriptor),
      "{owner.descriptor.generation}",
      "{cluster.nodes[0].replicas[range].range.rows.size}",
      if life.parent is some(parent) { family.name(parent) } else { "-" },
      if life.absorbed.is_empty() {
        "-"
      } else {
        life.absorbed.map(each => family.name(each)).join(" ")
      },
    ])
  }

  table_text(rows, [:left, :left, :right, :right])
}

// A row for each range, and below it those of the ranges that were split from it. A stack stands
// in for recursion, since a long run can make the tree as deep as it likes.
fn ancestry_text(family: Family, transcript: Transcript?) -> Text {
  var rows = List<List<Text>>()
  var pending: List<(RangeId, Text, Text)> = [(family.root, "", "")]
  while pending.pop() is some((range, branch, indent)) {
    life = family.lives[range]
    birth = if life.parent is none { "began as" } else { "split off as" }
    fate: Text = if life.end is some((tick, into)) {
      "merged into {family.name(into)} at {date_text(tick, transcript)}"
    } else {
      "live"
    }

    rows.push([
      "{branch}{life.name}",
      "{birth} {keys_text(life.first)} at {date_text(life.born_at, transcript)}",
      fate,
    ])
    for i, child in reverse life.children {
      is_last = i == life.children.size - 1
      pending.push(
        if is_last {
          (child, "{indent}└─", "{indent}  ")
        } else {
          (child, "{indent}├─", "{indent}│ ")
        }
      )
    }
  }

  table_text(rows, [])
}

fn date_text(tick: Tick, transcript: Transcript?) -> Text {
  if transcript is some(script) { "line {script.line_numbers[tick]}" } else { "tick {tick}" }
}

fn totals_text(cluster: Cluster) -> Text {
  events = cluster.history.map(((_, event)) => event)
  totals: List<(Text, Int)> = [
    ("ticks", cluster.now),
    ("packets sent", cluster.network.sent),
    ("crashes", events.count(event => event is :crash(_))),
    ("partitions", events.count(event => event is :partition(_))),
    ("splits", events.count(event => event is :change(:split(_, _)))),
    ("merges committed", events.count(event => event is :change(:merged(_, _)))),
    ("merges aborted", events.count(event => event is :change(:aborted(_)))),
    ("frozen ranges resumed", events.count(event => event is :change(:resumed(_)))),
    ("operations served", cluster.counts.operations),
    ("refusals for an old map", cluster.counts.old_map_refusals),
    ("refusals while frozen", cluster.counts.frozen_refusals),
    ("catch-ups by snapshot", cluster.counts.snapshots),
  ]

  var rows = List<List<Text>>()
  for (name, count) in totals { rows.push([name, "{count}"]) }
  table_text(rows, [:left, :right])
}

// A line for each of a server's own replicas, by first key.
pub fn replica_lines(node: Node, family: Family) -> List<Text> {
  node.replicas.keys().sorted_by(id => id.start).map(id => {
    range = node.replicas[id].range
    state = match range.status {
      :active => "active"
      :merging(_) => "merging"
      :aborting(_) => "aborting"
      :frozen(_) => "frozen"
    }

    rows = range.rows.keys().sorted().map(key => "{key}={range.rows[key]}").join(", ")
    "{family.name(id)} {keys_text(range.descriptor)} generation {range.descriptor.generation} "
      + "{state} \{{rows}}"
  })
}

fn keys_text(descriptor: Descriptor) -> Text { "[{descriptor.start}, {descriptor.end})" }

fn table_text(rows: [List<Text>], alignments: [unicode.Align]) -> Text {
  unicode.format_table(rows, alignments).lines().map(line => "  {line}\n").join("")
}
