const pink_goose = Form { color: :pink, stamp: :secret, subject: :geese }

test "an office is named for its sign" {
  expect Directory().offices.map(name_of)
    == ["General Inquiries", "Office of Glum Affairs", "Department of Geese"]

  sign = Sign { color: :either(:pink, :blue), stamp: :only(:secret), subject: :only(:geese) }
  expect name_of(Office { id: 3, sign }) == "Bureau of Alleged Bashful Geese"
}

test "luck decides which part of the sign is narrowed" {
  proposals =
    Set.of(List.filled_by(20, luck => propose_sign(Directory(), pink_goose, luck).words()))
  expect proposals.size == 2
  expect proposals.has("Pink forms about geese")
    and proposals.has("Anything stamped Secret about geese")
}

test "a form gets an office to itself only when nothing else is left" (luck: Int) {
  var directory = Directory(), caseloads = List<Int>()
  while directory.can_divide(pink_goose) {
    floor = directory.open_office(pink_goose, propose_sign(directory, pink_goose, luck))
    caseloads.push(directory.cases(floor).size)
  }

  expect caseloads == [4, 2, 1]
}

test "the directory permits every proposal" (mistakes: List<(Form, Int)>) {
  var directory = Directory()
  for (form, luck) in mistakes {
    if not directory.can_divide(form) { continue }
    sign = propose_sign(directory, form, luck)
    expect directory.permits(sign, form)
    _ = directory.open_office(form, sign)
  }
}
