const blue_goose = Form { color: :blue, stamp: :void, subject: :geese }
const blue_hat = Form { color: :blue, stamp: :void, subject: :hats }
const pink_goose = Form { color: :pink, stamp: :void, subject: :geese }
const pink_hat = Form { color: :pink, stamp: :void, subject: :hats }

fn caseloads(directory: Directory) -> List<Int> {
  List.filled_by(directory.floors(), at => directory.cases(at + 1).size)
}

test "blue forms begin on two, and anything about geese on three" {
  directory = Directory()
  expect [pink_hat, blue_hat, pink_goose, blue_goose].map(form => directory.floor_of(form))
    == [1, 2, 3, 3]
  expect caseloads(directory) == [60, 20, 16]
}

test "an office for pink forms is wedged in above floor one, and leaves the pink geese alone" {
  var directory = Directory()
  expect directory.open_office(pink_hat, Sign { color: :only(:pink) }) == 2
  expect [pink_hat, blue_hat, pink_goose].map(form => directory.floor_of(form)) == [2, 3, 4]
  expect caseloads(directory) == [40, 20, 20, 16]
}

test "a sign isn't permitted if it misses the form, takes everything or poaches" {
  directory = Directory()
  expect directory.permits(Sign { color: :only(:blue), subject: :only(:hats) }, blue_hat)
  expect not directory.permits(Sign { color: :only(:blue), subject: :only(:moon) }, blue_hat)
  expect not directory.permits(Sign { color: :only(:blue) }, blue_hat)
  expect not directory.permits(Sign { subject: :only(:hats) }, blue_hat)
}

test "the tower can grow until every form has an office to itself" {
  var directory = Directory()
  for form in all_forms() {
    while directory.can_divide(form) { _ = directory.open_office(form, Sign {}) }
  }

  expect caseloads(directory) == List.filled(96, 1)
}

test "a form goes by mail once its office has no other, and that office works by mail" {
  var directory = Directory()
  _ = directory.open_office(pink_hat, Sign { color: :only(:pink), subject: :only(:hats) })
  expect not directory.goes_by_mail(pink_hat) and not directory.works_by_mail(2)
  _ = directory.open_office(pink_hat, Sign {
    color: :only(:pink),
    stamp: :only(:void),
    subject: :only(:hats),
  })

  expect all_forms().filter(form => directory.goes_by_mail(form)) == [pink_hat]
  expect [1, 2, 3, 4, 5].filter(floor => directory.works_by_mail(floor)) == [3]
}

test "whatever is proposed, no office is left idle" (mistakes: List<(Form, Sign)>) {
  var directory = Directory()
  for (form, proposed) in mistakes {
    if directory.can_divide(form) { _ = directory.open_office(form, proposed) }
  }

  expect caseloads(directory).all(cases => cases > 0) and caseloads(directory).sum() == 96
}
