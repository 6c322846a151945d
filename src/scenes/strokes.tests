// Which strokes count, and how a report is read.
import tasks
import server/scenarios
import ./samples { file_with_targets }
import ./scene { add_bracket, play, restart_either_way, send, with_programs, with_server }

with scenarios

test "a stroke counts only if its bend and orientation are next" {
  with_server(() => {
    add_bracket("s1")
    for (request, reply) in [
      ("STROKE a s1 3 90 up/180", "REJECTED a wrong_bend 0/3 next 1 up/0 held 1"),
      ("STROKE b s1 1 90 down/0", "REJECTED b wrong_orientation 0/3 next 1 up/0 held 2"),
      ("STROKE c s1 1 89.75 up/0", "ACCEPTED c 1/3 next 3 up/180 held 2"),
      ("STROKE d s1 1 90 up/0", "REJECTED d wrong_bend 1/3 next 3 up/180 held 3"),
      ("STROKE e s1 3 90 up/0", "REJECTED e wrong_orientation 1/3 next 3 up/180 held 4"),
      ("STROKE f s1 3 -360 up/180", "ACCEPTED f 2/3 next 2 down/90 held 4"),
      ("STROKE g s1 2 360 down/90", "ACCEPTED g 3/3 held 4"),
      ("STROKE h s1 2 90 down/90", "REJECTED h part_finished 3/3 held 5"),
      ("STROKE i s2 1 90 up/0", "REJECTED i unknown_serial"),
      ("ADD s1 WO-1 BRACKET", "OK 3/3 held 5"),
    ] {
      expect send("brake", request) == reply
    }
  })
}

test "when several brakes report the same bend at once, one stroke counts" {
  with_server(() => {
    add_bracket("s1")
    replies = simulate(only: [], () => {
      tasks.map_index(3, i => send("brake-{i}", "STROKE k{i} s1 1 90 up/0"))
    })

    expect replies.count(reply => reply.starts_with("ACCEPTED")) == 1
    expect replies.count(reply => reply.contains("wrong_bend")) == 2
    expect send("office", "STATUS s1") == "OK 1/3 next 3 up/180 held 2"
  })
}

test "a malformed report isn't received, so its id stays free" {
  with_server(() => {
    add_bracket("s1")
    for (words, refusal) in [
      ("s1 1 90", "wrong_argument_count"),
      ("s1 1 90 up/0 x", "wrong_argument_count"),
      ("{"s".repeat(65)} 1 90 up/0", "bad_name"),
      ("s1 -1 90 up/0", "bad_number"),
      ("s1 4294967297 90 up/0", "bad_number"),
      ("s1 1 360.01 up/0", "bad_angle"),
      ("s1 1 90,001 up/0", "bad_angle"),
      ("s1 1 NaN up/0", "bad_angle"),
      ("s1 1 90 up/360", "bad_orientation"),
    ] {
      expect send("brake", "STROKE a {words}") == "ERR {refusal}"
    }

    expect send("brake", "STROKE a s1 1 90 up/0") == "ACCEPTED a 1/3 next 3 up/180"
  })
}

test "a good report behind a malformed one stays rejected, and counts only with a new id" {
  with_programs(file_with_targets, () => {
    add_bracket("s1")
    play("""
      > STROKE a1 s1 1 90 up/0
      ACCEPTED a1 1/3 next 3 up/180
      > STROKE a2 s1 3 nan up/180
      ERR bad_angle
      > STROKE a3 s1 2 135 down/90
      REJECTED a3 wrong_bend 1/3 next 3 up/180 held 1
      > STROKE a2 s1 3 90 up/180
      ACCEPTED a2 2/3 next 2 down/90 held 1
      > STROKE a3 s1 2 135 down/90
      REJECTED a3 wrong_bend 2/3 next 2 down/90 held 1
      > STROKE a4 s1 2 135 down/90
      ACCEPTED a4 3/3 held 1
      > RELEASE s1 1
      OK 3/3 finished
      """)
  })
}

const file_with_totals = """
  part_number,step,total_steps,bend,orientation
  BRACKET,1,3,1,up/0
  BRACKET,2,3,3,up/180
  BRACKET,3,3,2,down/90
  CLIP,1,1,1,up/0

  """

// Each line of a REJECTS reply that's after its heading has the angle as its fifth word.
fn listed_angles(listing: Str) -> List<Text> {
  listing.lines()[1..].map(line => line.words().get(4) else "")
}

test "an angle with more than two decimal places is rounded, and then only that matters" {
  with_programs(file_with_totals, () => {
    add_bracket("s1")
    backlog = """
      STROKE a s1 1 89.975 up/0
      STROKE b s1 3 89.900002 up/180
      STROKE c s1 2 90 down/90
      """
    expect send("brake", backlog) == """
      ACCEPTED a 1/3 next 3 up/180
      ACCEPTED b 2/3 next 2 down/90
      ACCEPTED c 3/3 finished
      """
    expect send("brake", "REJECTS") == "OK 0 of 0"

    restart_either_way()
    for angle in ["89.975", "89.98"] {
      expect send("after", "STROKE a s1 1 {angle} up/0") == "ACCEPTED a 3/3 finished"
    }

    for angle in ["89.974", "89.9651"] {
      expect send("after", "STROKE a s1 1 {angle} up/0") == "REJECTED a id_reused 3/3 held 1"
    }

    expect listed_angles(send("after", "REJECTS")) == ["89.97"]

    just_under_a_half = "89.974" + "9".repeat(500)
    for i, angle in ["1.005", "-1.005", "-0.004", "360.004", "8.9975e1", just_under_a_half] {
      expect send("after", "STROKE k{i} s9 1 {angle} up/0") == "REJECTED k{i} unknown_serial"
    }

    expect listed_angles(send("after", "REJECTS 1"))
      == ["1.01", "-1.01", "0.00", "360.00", "89.98", "89.97"]

    for angle in ["360.005", "-360.005", "89.975x", "nan"] {
      expect send("after", "STROKE bad s9 1 {angle} up/0") == "ERR bad_angle"
    }

    expect listed_angles(send("after", "REJECTS")).size == 7
  })
}
