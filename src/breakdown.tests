import ./samples { requirement }

fn ids(take list: List<Id>) -> Set<Id> { Set.of(list) }

test "ancestors are found through each parent, in any order" {
  requirements = [
    requirement("left", ["shared"]),
    requirement("shared"),
    requirement("top", ["left", "other"]),
    requirement("right", ["shared"]),
    requirement("other"),
  ]

  expect with_ancestors(requirements, ["shared"]) == ids(["shared", "left", "right", "top"])
  expect with_ancestors(requirements, []).is_empty()
  expect circular(requirements).is_empty()
}

test "only the requirements on a circle are circular" {
  requirements = [
    requirement("above", ["a", "absent"]),
    requirement("a", ["b"]),
    requirement("b", ["a", "below"]),
    requirement("below"),
    requirement("itself", ["itself"]),
  ]

  expect circular(requirements) == ids(["a", "b", "itself"])
  expect with_ancestors(requirements, ["below"]) == ids(["below", "a", "b", "above"])
}
