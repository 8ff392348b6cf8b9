// Runs the command on days that the model makes, and has the module `audit` check each report.

import server/scenarios { write_file }
import ./audit
import ./command { refusal, run_day, run_with_rulings, with_day }
import ./model { Answer, DrawnDay, Heat }
import ./printed

fn with_heats(heats: [Heat], scene: fn()) {
  with_day(model.entry_list(), model.anns_sheet(heats), model.bobs_sheet(heats), scene)
}

// Types up the sheets, runs the command, and checks what it prints against the model.
fn check_day(heats: [Heat], prize_count: Int) {
  with_heats(heats, () => {
    run = run_day("--prizes {prize_count}")
    if heats.is_empty() {
      expect run == refusal(1, "neither sheet has a race with a boat in it")
      return
    }

    expect run.exit_code == 0 and run.stderr == ""
    audit.check_report(run.stdout, heats, prize_count)

    // The officer settles it with the fewest finishers, or with the most, and runs it again.
    worlds = model.every_world(heats).sorted_by(world => world.orders.sum(order => order.size))
    for world in worlds.first_items(1) + worlds.last_items(1) {
      write_file("ann.txt", world.sheet())
      write_file("bob.txt", world.sheet())
      audit.check_promises(run.stdout, run_day("--prizes {prize_count}").stdout)
    }
  })
}

test "the report is true however a drawn day really went" (drawn: DrawnDay) with scenarios {
  set_time_limit(120s)
  check_day(drawn.heats(), drawn.prize_count)
}

test "a day that both volunteers gave up on is refused" with scenarios { check_day([], 1) }

const messy_races: List<Text> = [
  "42 5 6 | 142 5 6",
  "5 42 6 | 42 5 6",
  "42 42 5 | 242 5 142",
  "42 42 5 6 | 6 142 242 5",
  "7 7 ? 5 | 17 5",
  "42 5 242 | 142 5",
  "7 5 7 | 17 5 =7",
  "7 17 142 | 7 142",
  "5 6 5 142 | 5 6 142",
  "17 142 17 5 | 142 5",
  "142 5 6 142 | 5 142 6 142",
  "5 242 5 | 142 5",
  "42 5 42 | 5 6",
  "42 5 | 42 5",
  "42 7 5 | 142 17 5",
  "? 42 5 | 242 7 5",
  "42 42 42 5 | 5 142 242",
  "42 42 5 6 ? | 142 242 5 6",
  "14 5 7 7 | 5 17 =7 142",
  "142 242 ? 5 | 142 14 5",
  "5 6 142 | ",
  "? | 14",
]

test "the report is true of days with numbers that look alike or are repeated" with scenarios {
  set_time_limit(120s)
  messy = each(messy_races)
  second = each("142 5 6 17", "5 142 17 6 | 5 17 142 6", "6 5 7 | 6 5 17 242", " | 17")
  heats = model.heats_of([messy, second, "142 6 5 242 =7 17"])
  for races in 1..=3 { check_day(heats[..races], races + 1) }
}

// 142 and 5 each win a race, and are level on points if they drop the rest.
test "the report is true of days whose tie-break goes back through disputed races" with scenarios {
  set_time_limit(120s)
  last: [Text] = [
    "6 17 142 5 | 6 17 5 142",
    "6 17 142 5 | 6 17 5",
    "6 17 142 | 6 17",
    "6 17 242 =7 142 5 | 6 17 142 5",
    "6 17 142 5 242 =7 | 6 17 242 =7 142 5",
    "6 17 42 5 | 6 17 5 42",
    "6 17 ? | 6 17",
    "142 5 | ",
    "6 17",
  ]
  heats = model.heats_of(["142 5 242", each("5 142 242", "5 142 | 142 5"), each(last), each(last)])
  check_day(heats[..3], 2)
  check_rulings(heats, 1, 1, [:settle(1), :settle(0)])
}

// The officer settles one of the disputes that are left, or disqualifies a boat that's in none.
type Call = settle(u8) | disqualify(u8)
type Calls = List<Call> where it.size <= 8

// Adds true rulings one by one, each above the last, and checks what each does to the report. Then
// checks the last report against every way that the day could still have gone.
fn check_rulings(take heats: List<Heat>, prize_count: Int, pick: Int, calls: [Call]) {
  worlds = model.every_world(heats)
  if worlds.is_empty() { return }  // With no races, there's nothing to rule on.

  truth = worlds[pick % worlds.size]
  options = "--prizes {prize_count}"
  with_heats(copy heats, () => {
    var typed = "", text = run_with_rulings("", options).stdout
    for call in calls {
      before = printed.read_report(text)
      (race_number, boats) = subject_of(call, before) else continue
      at = heats.find_where(heat => heat.number == race_number)
        else panic("it's one of the day's races")
      answer = Answer { boats, finished: truth.orders[at].filter(sail => boats.has(sail)) }
      typed = match call {
        :settle(_) => "{race_number}: {heats[at].ruling_for(answer)}\n{typed}"
        :disqualify(_) => "{race_number}: {boats[0]} DSQ\n{typed}"
      }

      run = run_with_rulings(typed, options)
      expect run.exit_code == 0 and run.stderr == ""
      text = run.stdout
      if call is :settle(_) {
        heats[at].answers.push(answer)
        audit.check_settled(before, printed.read_report(text), race_number, answer)
      } else {
        heats[at].disqualified.push(boats[0])
        audit.check_disqualified(before, printed.read_report(text), heats[at])
      }
    }

    heats.retain(heat => heat.answers.is_empty() or heat.outcomes() != [[]])
    audit.check_report(text, heats, prize_count)
  })
}

// The race and the boats that the call is about, if the report has any that it could be.
fn subject_of(call: Call, report: printed.Printed) -> (Int, List<Text>)? {
  (pick, choices) = match call {
    :settle(pick) => (pick, audit.brackets(report))
    :disqualify(pick) => (
      pick,
      report.orders.flat_map(order => {
        order.groups
          .filter(group => not group.is_disputed and model.sails.has(group.sails[0]))
          .map(group => (order.race_number, group.sails))
      }),
    )
  }

  if choices.is_empty() { none } else { choices[Int(pick) % choices.size] }
}

test "true rulings are accepted, only remove doubt, and leave the report true" (
  drawn: DrawnDay,
  pick: u16,
  calls: Calls,
) with scenarios {
  set_time_limit(120s)
  check_rulings(drawn.heats(), drawn.prize_count, pick, calls)
}

test "true rulings leave the report true with numbers that look alike or are repeated"
    with scenarios {
  set_time_limit(120s)
  heats = model.heats_of([each(messy_races), each("5 142 17 6 | 5 17 142 6", " | 17")])
  calls: [Call] = [:disqualify(0), :settle(0), :disqualify(1), :settle(0)]
  for pick in [0, 1, 2, 7, 100] { check_rulings(heats, 2, pick, calls[..2 + pick % 3]) }
}

// The model can't read three 42s, so by it nobody finished. But only a ruling strikes a race out.
test "a race stays in doubt until it's ruled on" with scenarios {
  heats = model.heats_of(["42 7 42 42 7 6 05 | ", "142 5"])
  check_rulings(heats, 1, 0, [Call.settle(0)][..each(0, 1)])
}
