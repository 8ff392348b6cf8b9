// With 142, 242 and 52 entered, these are the choices of 42, 2 and 52.
const short_42: List<Boat> = [0, 1]
const short_2: List<Boat> = [0, 1, 2]
const named_52: List<Boat> = [2]

test "a group with too few numbers is neither full nor used up" {
  choices = [short_42, named_52, []]
  expect full(choices).is_empty() and used_up(choices).is_empty()
}

test "a group with one number for each boat is full and used up" {
  expect full([short_42, short_42]) == [short_42]
  expect used_up([short_42, short_42]) == [short_42]
  expect used_up([short_42, short_2, short_2]) == [short_2]
}

test "a group with too many numbers is full, but isn't used up" {
  expect full([short_42, short_42, short_42]) == [short_42]
  expect used_up([short_42, short_42, short_42]).is_empty()
}

test "a group isn't used up while it holds a smaller one that's full" {
  expect full([short_2, short_42, short_42]) == [short_2, short_42]
  expect used_up([short_2, short_42, short_42]) == [short_42]
}
