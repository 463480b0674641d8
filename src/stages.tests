type Node = Int where 0 <= it < 5

fn needs(from: Size, on: Size) -> Dependency { Dependency { from, on, is_denial: false, line: 1 } }
fn denies(from: Size, on: Size) -> Dependency { Dependency { from, on, is_denial: true, line: 1 } }

test "a denial or a figure starts a new stage, and nothing else does" {
  expect assign(4, [denies(0, 1), needs(1, 2), denies(2, 3), needs(2, 1)]) == [2, 1, 1, 0]
  expect assign(2, [Dependency { ..needs(0, 1), has_figure: true }]) == [1, 0]
  expect assign(0, []) == []
}

test "a self-denial is reported with its whole circle" {
  expect assign(1, [denies(0, 0)]) fails Circle { links: [Dependency { from: 0, on: 0, .. }] }
  _ = assign(4, [needs(0, 1), denies(3, 0), needs(2, 0), denies(1, 2)]) catch e {
    expect e.links == [denies(1, 2), needs(2, 0), needs(0, 1)]
    return
  }

  panic("it was accepted")
}

test "rules are rejected exactly when a denial or a figure leads back to itself" (
  links: List<(Node, Node, Bool, Bool)>,
) {
  dependencies = links.map(((from, on, is_denial, has_figure)) => Dependency {
    from,
    on,
    is_denial,
    has_figure,
    line: 1,
  })

  var reaches = List.filled_by(5, from => List.filled_by(5, to => from == to))
  for _ in 0..5 {
    for link in dependencies {
      for to in 0..5 {
        if reaches[link.on][to] { reaches[link.from][to] = true }
      }
    }
  }

  if dependencies.any(link => (link.is_denial or link.has_figure) and reaches[link.on][link.from]) {
    expect assign(5, dependencies) fails Circle { .. }
  } else {
    expect assign(5, dependencies).size == 5
  }
}
