// Searches that are too large to finish, and the caveat that a report then has.
import server/scenarios { CommandResult }
import ./inputs { Destination, Input, Links, Participant, meeting, near, people, person, plan, run }

with scenarios

// Twenty people watch their teacher, who is the first. The last has links of their own.
fn class(prefix: Str, links: Links, last_links: Links) -> List<Participant> {
  List.filled_by(20, at => {
    watches: List<Text> = if at == 0 { [] } else { ["{prefix}0"] }
    person("{prefix}{at}", 500, if at == 19 { last_links } else { links }, watches)
  })
}

test "plan has the caveat if it gave up on the orders for a meeting that stays" {
  set_time_limit(120s)
  input = Input { meetings: [meeting("class", class("p", near, [("old", 15), ("new", 450)]))] }
  expect plan(input) == CommandResult {
    exit_code: 1,
    stdout: """
      0 of 20 can move from old.

      Couldn't move
        p0   stays with p19
        p1   stays with p19
        p2   stays with p19
        p3   stays with p19
        p4   stays with p19
        p5   stays with p19
        p6   stays with p19
        p7   stays with p19
        p8   stays with p19
        p9   stays with p19
        p10  stays with p19
        p11  stays with p19
        p12  stays with p19
        p13  stays with p19
        p14  stays with p19
        p15  stays with p19
        p16  stays with p19
        p17  stays with p19
        p18  stays with p19
        p19  a stream could take 465ms, and is played after 400ms
        Not every order was tried, so another might move more.

      """,
  }
}

test "run has the caveat if one of more than ten meetings is left without room" {
  input = Input {
    destinations: [Destination { name: "new", capacity_kbps: 2000 }],
    meetings: List.filled_by(11, id => meeting("m{id}", people(["a{id}", "b{id}"], 500, near))),
    duration_ms: 1000,
  }

  expect run(input) == CommandResult {
    exit_code: 1,
    stdout: """
      4 of 22 moved from old.

      Meetings
        meeting  to    moved
        m0       new  2 of 2
        m1       new  2 of 2

      Timeline
        0.000s  a0 starts moving to new
        0.000s  a1 starts moving to new
        0.250s  a0 is confirmed, and leaves old
        0.250s  a1 is confirmed, and leaves old
        0.300s  b0 starts moving to new
        0.300s  b1 starts moving to new
        0.550s  b0 is confirmed, and leaves old
        0.550s  b1 is confirmed, and leaves old

      Gaps (660 packets played, 0 missed)
        none

      Bridge traffic
        direction   packets  total       peak      limit
        old to new       60  75 kB  1000 kbps  2000 kbps
        new to old       48  60 kB  1000 kbps  2000 kbps

      Couldn't move
        a2   no destination has room for m2
        b2   no destination has room for m2
        a3   no destination has room for m3
        b3   no destination has room for m3
        a4   no destination has room for m4
        b4   no destination has room for m4
        a5   no destination has room for m5
        b5   no destination has room for m5
        a6   no destination has room for m6
        b6   no destination has room for m6
        a7   no destination has room for m7
        b7   no destination has room for m7
        a8   no destination has room for m8
        b8   no destination has room for m8
        a9   no destination has room for m9
        b9   no destination has room for m9
        a10  no destination has room for m10
        b10  no destination has room for m10
        Not every order was tried, so another might move more.

      """,
  }
}

// Forty searches would take far longer than a test may.
test "plan doesn't search the orders for spares that one student is too far from" {
  near_all: Links = [("old", 15), ("a", 15), ("b", 15), ("c", 15)]
  far_from_spares: Links = [("old", 15), ("a", 15), ("b", 450), ("c", 450)]
  input = Input {
    destinations: ["a", "b", "c"].map(name => Destination { name, bridge_kbps: 100_000 }),
    meetings: List.filled_by(
      20,
      id => meeting("m{id}", class("m{id}p", near_all, far_from_spares)),
    ),
  }

  var stdout = "400 of 400 can move from old.\n\nMeetings\n  meeting  to     share  order\n"
  for id in 0..20 {
    order = List.filled_by(20, at => "m{id}p{at}").join(", ")
    stdout += "  {"m{id}".pad_end(7)}  a   500 kbps  {order}\n"
  }

  expect plan(input) == CommandResult { stdout }
}
