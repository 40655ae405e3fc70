fn Group.fill_and_take(edit self, text: Str) -> Loan {
  loan = @fill(text) else panic("the group is dry")
  @mark_taken(loan)
  loan
}

test "a group runs dry, until a buffer is returned" {
  var group = Group(3, 2)
  first = group.fill_and_take("a")
  second = group.fill_and_take("bc")
  expect first == Loan { group: 3, id: 0, round: 0 } and second.id == 1
  expect group.is_dry() and group.fill("d") is none
  expect group.read(second) == "bc".bytes

  group.give_back(first)
  expect group.fill("d") == Loan { group: 3, id: 0, round: 1 }
}

test "an old loan can't touch a buffer that's been lent again" {
  var group = Group(0, 1)
  stale = group.fill_and_take("mine")
  group.give_back(stale)
  expect group.give_back(stale) fails :double_return

  current = group.fill_and_take("theirs")
  expect current.id == stale.id
  expect group.read(stale) fails :late_read
  expect group.give_back(stale) fails :double_return
  expect group.is_dry() and group.read(current) == "theirs".bytes
}

test "a buffer can't be returned before it's taken, or to another group" {
  var group = Group(0, 1)
  loan = group.fill("a") else panic("the group is dry")
  expect group.give_back(loan) fails :double_return

  group.mark_taken(loan)
  expect group.give_back(Loan { ..loan, group: 1 }) fails :double_return
  expect group.give_back(Loan { ..loan, id: each(-1, 1) }) fails :double_return
}

test "a lost buffer stays out of its group" {
  var group = Group(0, 1)
  loan = group.fill_and_take("a")
  group.mark_lost(loan)
  expect group.give_back(loan) fails :double_return
  expect group.is_dry()
}
