import ./samples { requirement }

fn ids(take list: List<Id>) -> Set<Id> { Set.of(list) }

test "ancestors are found through each parent, in any order" {
  requirements = [
    requirement("left", ["shared"]),
    requirement("shared"),
    requirement("top", ["left", "other"]),
    requirement("right", ["shared"]),
    requirement("other"),
  ]

  expect with_ancestors(requirements, ["shared"]) == ids(["shared", "left", "right", "top"])
  expect with_ancestors(requirements, []).is_empty()
  expect circular(requirements).is_empty()
}

test "only the requirements on a circle are circular" {
  requirements = [
    requirement("above", ["a", "absent"]),
    requirement("a", ["b"]),
    requirement("b", ["a", "below"]),
    requirement("below"),
    requirement("itself", ["itself"]),
  ]

  expect circular(requirements) == ids(["a", "b", "itself"])
  expect with_ancestors(requirements, ["below"]) == ids(["below", "a", "b", "above"])
}

test "a circle of any length is found whole" {
  size = each(1, 2, 3, 4, 5, 9, 1000)
  circle = List.filled_by(size, i => requirement("R{i}", ["below", "R{(i + 1) % size}"]))
  requirements = [requirement("above", ["R0"])] + circle + [requirement("below")]
  expect circular(requirements) == ids(circle.map(member => member.id))
}

// A slow model: goes down from `top` a step at a time, for as many steps as any circle can have.
fn leads_back(requirements: [Requirement], top: Requirement) -> Bool {
  var below = Set.of(top.children)
  for _ in requirements {
    for parent in requirements {
      if below.has(parent.id) { below.extend(parent.children) }
    }
  }

  below.has(top.id)
}

type Number = Int where 0 <= it <= 8  // R8 isn't in the edition.

test "the circles agree with a slow search" (links: List<(Number, Number)>) {
  requirements = List.filled_by(8, i => {
    requirement("R{i}", links.filter(link => link.0 == i).map(link => "R{link.1}"))
  })

  expected = requirements.filter(top => leads_back(requirements, top)).map(top => top.id)
  expect circular(requirements) == ids(expected)
}
