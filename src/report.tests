import random
import ./cluster { do_all }
import ./descriptor { Merge, whole_table }
import ./node { Settings }
import ./planner { MaxRows, Order }

const whole = whole_table(100)

// r2 and r4 are split from r1, and r3 from r2. Then r4 aborts a merge with r2, and r2 absorbs r3.
fn sample_history() -> List<(Tick, Event)> {
  (r1, r2) = whole.halves(50)
  (smaller_r2, r3) = r2.halves(80)
  (smaller_r1, r4) = r1.halves(20)
  failed = Merge { left: r4, right: smaller_r2 }
  merge = Merge { left: smaller_r2.renewed(), right: r3 }
  [
    (10, :change(:split(r1, r2))),
    (20, :change(:split(smaller_r2, r3))),
    (30, :change(:split(smaller_r1, r4))),
    (40, :change(:froze(failed))),
    (45, :partition([0, 2])),
    (50, :change(:aborted(failed))),
    (60, :change(:resumed(failed))),
    (70, :change(:merged(merge, merge.joined()))),
  ]
}

fn sample_family() -> Family {
  var family = Family(whole)
  for (tick, event) in sample_history() {
    if event is :change(change) { family.record(tick, change) }
  }

  family
}

test "the ancestry has each range below the one that it was split from" {
  expect ancestry_text(sample_family(), none).lines() == [
    "  r1      began as [0, 100) at tick 0        live",
    "  ├─r2    split off as [50, 100) at tick 10  live",
    "  │ └─r3  split off as [80, 100) at tick 20  merged into r2 at tick 70",
    "  └─r4    split off as [20, 50) at tick 30   live",
  ]
}

test "events are told by the ranges' names" {
  family = sample_family()
  expect sample_history()[2..].map(((_, event)) => event_text(event, family)) == [
    "r1 splits, keeping [0, 20) and giving [20, 50) to r4",
    "r2 freezes for a merge into r4",
    "the network cuts off server 0, server 2",
    "r4 aborts its merge with r2",
    "r2 resumes",
    "r2 absorbs r3, and now has [50, 100)",
  ]
}

fn quiet_cluster(server_count: Size, max_rows: MaxRows?) -> Cluster {
  Cluster(Settings { server_count, key_count: 100, max_rows }, :clients(1), 0, random.new(1))
}

test "the ranges are listed in order, with what each came from" {
  var cluster = quiet_cluster(3, 2)
  do_all(edit cluster, [10, 20, 30, 40], :put(1))
  do_all(edit cluster, [20], :delete)
  expect ranges_text(cluster).lines() == [
    "  range  keys       generation  rows  split from  absorbed",
    "  r1     [0, 30)             4     1  -           r2",
    "  r3     [30, 100)           3     2  r2          -",
  ]
}

test "the totals count each kind of event, and the packets" {
  var cluster = quiet_cluster(3, 2)
  do_all(edit cluster, [10, 20, 30, 40], :put(1))
  do_all(edit cluster, [20], :delete)
  for server in 0..3 { cluster.crash(server) }
  cluster.restart(0)
  for cut_off in [0, 1, 2, 0] { cluster.partition([cut_off]) }
  cluster.partition([])

  expect cluster.network.sent > 0 and cluster.counts.old_map_refusals > 0
  expect totals_text(cluster).lines().map(line => line.words().list().join(" ")) == [
    "ticks {cluster.now}",
    "packets sent {cluster.network.sent}",
    "crashes 3",
    "partitions 4",
    "splits 2",
    "merges committed 1",
    "merges aborted 0",
    "frozen ranges resumed 0",
    "operations served 5",
    "refusals for an old map {cluster.counts.old_map_refusals}",
    "refusals while frozen 0",
    "catch-ups by snapshot 0",
  ]
}

test "an ancestry can be dated by lines, and a name outlives its range" {
  family = sample_family()
  line_numbers = Map<Tick, Size>.of_pairs([(0, 0), (10, 1), (20, 2), (30, 3), (70, 7)])
  expect ancestry_text(family, Transcript { lines: [], answers: [], line_numbers }).lines()[2]
    == "  │ └─r3  split off as [80, 100) at line 2  merged into r2 at line 7"

  expect family.find("r1") == whole.id() and family.find("r3") == RangeId { start: 80, born: 3 }
  expect family.find(each("r0", "r5", "r01")) is none
}

test "a server's replicas are listed by first key, in each state that they pass through" {
  var cluster = quiet_cluster(1, none)
  do_all(edit cluster, [10, 9], :put(1))
  var seen = List<List<Text>>()
  for order in [Order.split(50), :split(20), :begin_merge, :abort_merge] {
    cluster.tell(whole.id(), order)
    for _ in 0..100 {
      cluster.tick()
      seen.push_unique(replica_lines(cluster.nodes[0], cluster.family))
    }
  }

  expect seen.last() == [
    "r1 [0, 20) generation 4 active \{9=1, 10=1}",
    "r3 [20, 50) generation 4 active \{}",
    "r2 [50, 100) generation 2 active \{}",
  ]
  expect seen.any(lines => lines.has("r3 [20, 50) generation 3 frozen \{}"))
  state = each("merging", "aborting")
  expect seen.any(lines => lines.has("r1 [0, 20) generation 3 {state} \{9=1, 10=1}"))
}
