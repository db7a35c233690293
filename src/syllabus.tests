import ./catalogue { Length }

// Each entry is an id, and the ids of its prerequisites with spaces between them.
fn order_of(entries: [(Str, Str)]) -> Text? {
  var qualifications = Map<Text, Qualification>()
  for (id, needs) in entries {
    prerequisites = needs.split(' ').list().map(word => Text(word))
    qualifications[id] = Qualification {
      name: "Any",
      fee: 0,
      length: Length { count: 1 },
      prerequisites,
    }
  }

  (try Syllabus.of(qualifications)).courses.map(course => course.id).join(" ")
}

test "a course comes after its prerequisites, in whatever order they were entered" {
  expect order_of([]) == ""
  expect order_of([("d", "b c"), ("c", "a"), ("b", "a"), ("a", "")]) == "a c b d"
}

test "there's no order if prerequisites go round in a circle" {
  expect order_of([("a", "a")]) is none
  expect order_of([("x", ""), ("a", "b x"), ("b", "c"), ("c", "a")]) is none
}

test "a prerequisite that's shared, repeated or not listed isn't taken for a circle" {
  expect order_of([("c", "a b a"), ("b", "a gone"), ("a", "gone")]) == "a b c"
}
