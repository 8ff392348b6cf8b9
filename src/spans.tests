import ./helpers { fleet, readings_of }
import ./wording

// Shows each boat's span in the order of the entry list, counting from 1.
fn spanned(sails: Str, line: Str) -> Text {
  entrants = fleet(sails)
  find(readings_of(entrants, line), entrants.size)
    .map(found => if found is some(span) {
      wording.range(span.first + 1, span.last + 1)
    } else {
      "-"
    })
    .join(" ")
}

test "a boat is where it's named" {
  expect spanned("142 5 6", "5 42") == "2 1 -"
  expect spanned("142 5 6", "5 42 ? 5") == "2 1-4 -"
}

test "open numbers are sure to have a boat only if its group is full" {
  expect spanned("142 242 5", "42 5") == "- - 2"
  expect spanned("142 242 5", "42 5 42") == "1-3 1-3 2"
  expect spanned("142 242 342", "42 42") == "- - -"
  expect spanned("142 242", "42 ?") == "- -"
}

test "a boat is in the smallest group that's full" {
  expect spanned("142 242 52", "42 2 2") == "1-3 1-3 2-3"
  expect spanned("142 242 52", "2 42 42 ?") == "2-3 2-3 1"
}
