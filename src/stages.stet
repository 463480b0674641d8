// Orders a rulebook's conclusions so that each exception is settled before it's considered.
import graph

// The rule on this line concludes `from`, and has a condition about `on`.
pub data Dependency { from: Size, on: Size, is_denial: Bool, line: Int }

// Each of these leads to the next, and the last to the first, which is a denial.
pub data SelfDenial { circle: List<Dependency> }

fn find_self_denial(count: Size, dependencies: [Dependency]) -> SelfDenial? {
  edges = dependencies.map(link => (Int(link.from), Int(link.on)))
  links = graph.Graph.from_edges(count, edges) else panic("dependencies name known conclusions")
  groups = links.strongly_connected_components().labels
  denial =
    try dependencies.first_where(link => link.is_denial and groups[link.from] == groups[link.on])
  if denial.on == denial.from { return SelfDenial { circle: [denial] } }

  path =
    links.shortest_path(denial.on, node => node == denial.from) else panic("it's one component")

  var circle: List<Dependency> = [denial]
  for at in 1..path.size {
    step = dependencies.first_where(link => link.from == path[at - 1] and link.on == path[at])
    circle.push(step else panic("the path follows dependencies"))
  }

  SelfDenial { circle }
}

fn Dependency.least_stage(self, stages: [Size]) -> Size {
  if @is_denial { stages[@on] + 1 } else { stages[@on] }
}

// Returns the earliest possible stage, from 0, for each of `count` conclusions.
pub fn assign(count: Size, dependencies: [Dependency]) -> List<Size> {
  claim if succeeds { result.size == count and is_layered(result, dependencies) }

  if find_self_denial(count, dependencies) is some(denial) { fail denial }

  // With no denial on a circle, no stage can rise for ever.
  var stages = List.filled(count, Size(0))
  while dependencies.any(link => stages[link.from] < link.least_stage(stages)) {
    for link in dependencies {
      stages[link.from] = max(stages[link.from], link.least_stage(stages))
    }
  }

  stages
}

spec fn is_layered(stages: [Size], dependencies: [Dependency]) -> Bool {
  every link in dependencies {
    link.from < stages.size
      and link.on < stages.size
      and stages[link.on] <= stages[link.from]
      and (not link.is_denial or stages[link.on] < stages[link.from])
  }
}

spec fn is_walk(walk: [Dependency], dependencies: [Dependency]) -> Bool {
  walk.size > 0
    and every link in walk { dependencies.has(link) }
    and every at in 1..walk.size { walk[at - 1].on == walk[at].from }
}

// No rule that's accepted depends on its own denial, by a circle of any length.
pub proof fn no_denial_leads_back(count: Size, dependencies: [Dependency], walk: [Dependency]) {
  require is_walk(walk, dependencies) and walk[0].is_denial

  claim if assign(count, dependencies) returns _ { walk[walk.size - 1].on != walk[0].from }

  if assign(count, dependencies) returns stages {
    descends(stages, dependencies, walk, walk.size - 1)
  }
}

proof fn descends(stages: [Size], dependencies: [Dependency], walk: [Dependency], at: Int) {
  require is_layered(stages, dependencies) and is_walk(walk, dependencies) and walk[0].is_denial
  require 0 <= at < walk.size
  claim stages[walk[at].on] < stages[walk[0].from]

  if at > 0 { descends(stages, dependencies, walk, at - 1) }
}
