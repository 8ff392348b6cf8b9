import ./helpers { fleet, races_of }

const sails = "142 242 5 6 8"

// The lines are those of race 1, written as for races_of.
fn accepted(lines: Str, typed: Str) -> Rulings {
  accept(input.parse_rulings(typed, fleet(sails)), [1], races_of(fleet(sails), [lines]))
}

fn refusal(lines: Str, typed: Str) -> Text {
  _ = accepted(lines, typed) catch Refusal(found) {
    return "{found.line}: {found.message(fleet(sails))}"
  }

  "accepted"
}

const overrule = "To overrule both volunteers, correct the sheets."

test "a dispute's other boats didn't finish, and are in the entry list's order" {
  expect accepted("8 ? 5 | 5", "1: 6, 8 DNF").settlements
    == [Settlement { line: 1, race_number: 1, finished: [3], unfinished: [0, 1, 4] }]
}

test "a ruling needs a race and some boats, each once" {
  expect refusal("5 6 | 6 5", "1: 5 6\n2: 5 6") == "2: neither sheet has a boat in race 2"
  expect refusal("5 6 | 6 5", "1:").starts_with("1: this ruling has no boats")
  expect refusal("5 6 | 6 5", each("1: 5 6 5", "1: 5 6 =5 DNF")) == "1: 5 is on this line twice"
}

test "a ruling's boats are all in one dispute" {
  undisputed = "1: 8 isn't in a dispute in race 1. {overrule}"
  expect refusal(each("5 6 8 | 6 5 8", "5 6 | 6 5"), each("1: 8", "1: 8 5 6", "1: 5 6 8 DNF"))
    == undisputed
  expect refusal("5 6 8 142 | 6 5 142 8", "1: 5 6 8 142")
    == "1: 5 and 8 are in different disputes, so give each dispute a line of its own"
}

test "a dispute is settled once" {
  expect refusal("5 6 8 142 | 6 5 142 8", "1: 5 6\n1: 8 142") == "accepted"
  expect refusal("5 6 | 6 5", "1: 5 6\n\n1: 5 6") == "3: line 1 already settles this dispute"
  expect refusal("5 ? | 5", "1: 6 DNF\n1: 8") == "2: line 1 already settles this dispute"
}

test "a ruling mentions each boat that a sheet names, but needn't mention an open number's" {
  expect refusal("5 6 8 | 6 5", "1: 5").starts_with("1: this dispute also has 6. Put each boat")
  expect refusal("42 5 | 142 5", "1: 242").starts_with("1: this dispute also has 142.")
  expect refusal("5 6 8 | ", "1: 6").starts_with("1: this dispute also has 5 and 8.")
  expect refusal("42 5 | 142 5", "1: 142") == "accepted"
  expect refusal("42 42 5 | 5", "1: 142") == "accepted"
}

test "a ruling keeps the order that both sheets agree on" {
  expect refusal("8 5 6 | 5 6 8", "1: 6 8 5") == "1: both sheets have 5 ahead of 6. {overrule}"
  expect refusal("8 5 6 | 5 6 8", "1: 5 8 6") == "accepted"
  expect refusal("42 42 5 | 142 5 242", "1: 242 5 142")
    == "1: both sheets have 142 ahead of 5. {overrule}"
}

test "a boat that both sheets surely have finished" {
  expect refusal("5 6 | 6 5", "1: 5 6 DNF")
    == "1: both sheets have 6 finishing, so put it in the order. {overrule}"
  expect refusal("42 42 | 42 42", "1: 142").starts_with("1: both sheets have 242 finishing")
}

test "a ruling has as many finishers as the dispute allows" {
  expect refusal("5 ? | 5", "1: 6 8")
    == "1: the sheets have 0-1 boats finishing in this dispute. {overrule}"
  expect refusal("5 6 | 5 8", "1: 6 DNF 8 DNF")
    == "1: the sheets have 1-2 boats finishing in this dispute. {overrule}"
}

test "a boat is disqualified once in a race" {
  expect refusal("5 6", "1: 5 DSQ\n1: 6 DSQ") == "accepted"
  expect refusal("5 6", "1: 5 DSQ\n1: 5 dsq") == "2: line 1 already disqualifies 5 in race 1"
  expect refusal("5 6", "2: 5 DSQ") == "1: neither sheet has a boat in race 2"
}

test "only a boat that finished can be disqualified" {
  absent = "1: 8 didn't finish race 1, so it can't be disqualified"
  expect refusal("5 6", "1: 8 DSQ") == absent
  expect refusal("5 ? | 5", each("1: 8 DSQ\n1: 8 DNF", "1: 8 DSQ\n1: 6")) == absent
}

test "a disqualified boat's dispute has to be settled, on any line" {
  expect refusal("5 6 8 142 | 6 5 142 8", "1: 5 DSQ\n1: 8 142")
    == "1: 5 is in a dispute in race 1, so add a line that settles it too"
  expect refusal("5 6 | 6 5", each("1: 5 DSQ\n1: 6 5", "1: 6 5\n1: 5 DSQ")) == "accepted"
}
