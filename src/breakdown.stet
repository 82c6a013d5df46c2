// Follows the links between requirements and the smaller ones that they're broken down into.
// A child may have several parents. Nothing here recurses, so the depth has no limit.
import graph
import ./records { Id, Requirement }

fn parents_by_child(requirements: [Requirement]) -> Map<Id, List<Id>> {
  claim every parent in requirements {
    every child in parent.children { result.get(child) is some(ids) and ids.has(parent.id) }
  }

  claim every child, ids in result {
    every id in ids {
      any parent in requirements { parent.id == id and parent.children.has(child) }
    }
  }

  var parents = Map<Id, List<Id>>()
  for parent in requirements {
    for child in parent.children { parents.get_or_insert(child, []).push(parent.id) }
  }

  parents
}

// Returns `ids`, their parents, those parents' parents and so on.
pub fn with_ancestors(requirements: [Requirement], ids: [Id]) -> Set<Id> {
  claim every id in ids { result.has(id) }
  claim every parent in requirements {
    if parent.children.any(child => result.has(child)) { result.has(parent.id) }
  }

  claim every id in result {
    ids.has(id) or any parent in requirements {
      parent.id == id and parent.children.any(child => result.has(child))
    }
  }

  parents = parents_by_child(requirements)
  graph.reachable(ids, child => parents.get(child) else [])
}

// Numbers the requirements from the bottom up, with one number for all of those on a circle.
// No proof relies on the numbers being right.
fn levels(requirements: [Requirement]) -> Map<Id, Size> {
  ids = requirements.map(requirement => requirement.id)
  links = requirements.flat_map(parent => parent.children.map(child => (parent.id, child)))

  var found = Map<Id, Size>()
  for level, group in graph.strongly_connected_components(ids, links) {
    for id in group { found[id] = level }
  }

  found
}

pub spec fn level_of(requirements: [Requirement], id: Id) -> Int {
  claim result >= 0

  levels(requirements).get(id) else 0
}

// Returns the ids of the requirements that are among their own descendants.
pub fn circular(requirements: [Requirement]) -> Set<Id> {
  // Every other requirement is above all of its children, so no circle can go unnoticed.
  claim every parent in requirements {
    result.has(parent.id) or every child in parent.children {
      level_of(requirements, child) < level_of(requirements, parent.id)
    }
  }

  level = levels(requirements)
  var found = Set<Id>()
  for parent in requirements {
    if parent.children.any(child => level[child] >= level[parent.id]) { found.add(parent.id) }
  }

  found
}
