// What a scenario does to the meeting: crashes, cut links and mutes.
import ./meeting { Node, PersonId }

pub type MutedBy = participant | host
pub type Condition = down(Node) | cut(Node, Node) | muted(PersonId, MutedBy)
pub data Incident { condition: Condition, start: Duration, end: Duration? = none }

// The conditions that hold now. Incidents may overlap, so each is counted. Every message asks about
// crashes and cuts, which is quickest if a large audience's mutes are kept apart from them.
pub type Conditions { failures: Map<Condition, Int>, mutes: Map<Condition, Int> }

pub fn Conditions.new() -> Conditions { Conditions { failures: Map(), mutes: Map() } }

fn Conditions.counts(self, condition: Condition) -> edit Map<Condition, Int> {
  if condition is :muted(_, _) { @mutes } else { @failures }
}

pub fn Conditions.has(self, condition: Condition) -> Bool { @counts(condition).has(condition) }

pub fn Conditions.is_cut(self, a: Node, b: Node) -> Bool { @has(:cut(a, b)) or @has(:cut(b, a)) }

// Returns whether the condition is new.
pub fn Conditions.begin(edit self, condition: Condition) -> Bool {
  edit counts = @counts(condition)
  counts.increment(condition)
  counts.get(condition) == 1
}

// Returns whether the condition is over.
pub fn Conditions.end(edit self, condition: Condition) -> Bool {
  edit counts = @counts(condition)
  count = counts.swap_remove(condition) else panic("an incident ends after it begins")
  if count > 1 { counts[condition] = count - 1 }
  count == 1
}

test "a condition lasts until the last of its overlapping incidents ends" {
  var conditions = Conditions()
  cut = Condition.cut(:controller, :relay(1))
  expect conditions.begin(cut) and not conditions.begin(cut)
  expect not conditions.end(cut) and conditions.is_cut(:relay(1), :controller)
  expect conditions.end(cut) and not conditions.is_cut(:controller, :relay(1))
}
