// Orders a rulebook's conclusions so that each exception is settled before it's considered. A
// figure comes after all that it relies on, and before all that rely on it.
import graph

// The rule on this line concludes `from`, and relies on `on`. Either of them may be a figure.
pub data Dependency { from: Size, on: Size, is_denial: Bool, has_figure: Bool = false, line: Int }

fn Dependency.must_wait(self) -> Bool { @is_denial or @has_figure }

// Each of these leads to the next, and the last to the first, which has to wait.
pub data Circle { links: List<Dependency> }

fn find_circle(count: Size, dependencies: [Dependency]) -> Circle? {
  edges = dependencies.map(link => (Int(link.from), Int(link.on)))
  links = graph.Graph.from_edges(count, edges) else panic("dependencies name known conclusions")
  groups = links.strongly_connected_components().labels
  first =
    try dependencies.first_where(link => link.must_wait() and groups[link.from] == groups[link.on])
  if first.on == first.from { return Circle { links: [first] } }

  path = links.shortest_path(first.on, node => node == first.from) else panic("it's one component")

  var circle: List<Dependency> = [first]
  for at in 1..path.size {
    step = dependencies.first_where(link => link.from == path[at - 1] and link.on == path[at])
    circle.push(step else panic("the path follows dependencies"))
  }

  Circle { links: circle }
}

fn Dependency.least_stage(self, stages: [Size]) -> Size {
  if @must_wait() { stages[@on] + 1 } else { stages[@on] }
}

// Returns the earliest possible stage, from 0, for each of `count` conclusions.
pub fn assign(count: Size, dependencies: [Dependency]) -> List<Size> {
  claim if succeeds { result.size == count and is_layered(result, dependencies) }

  if find_circle(count, dependencies) is some(circle) { fail circle }

  // With no denial or figure on a circle, no stage can rise for ever.
  var stages = List.filled(count, Size(0))
  while dependencies.any(link => stages[link.from] < link.least_stage(stages)) {
    for link in dependencies {
      stages[link.from] = max(stages[link.from], link.least_stage(stages))
    }
  }

  stages
}

spec fn is_layered(stages: [Size], dependencies: [Dependency]) -> Bool {
  every link in dependencies {
    link.from < stages.size
      and link.on < stages.size
      and stages[link.on] <= stages[link.from]
      and (not (link.is_denial or link.has_figure) or stages[link.on] < stages[link.from])
  }
}
