// How a whole morning would go on a map, with every tin home at 8:20 and no flood.
import ./city
import ./clock
import ./hierarchy { Hierarchy }
import ./lids { Lunch }
import ./morning { Tally }
import ./network { Network }
import ./plan { Plan }
import ./routing
import ./sorting { Site }
import ./traffic { Traffic }

// The tins that wait at one place for the link to another.
pub data Queue { tins: Int, at: Text, to: Text }

// How many lunches have a link on their way to their desks. `from` is the lower of its two sites.
pub data LinkLoad { from: Site, to: Site, lunches: Int }

// A link that has no load isn't among the `loads`.
pub data Trial { tally: Tally, longest_code: Int, longest_queue: Queue?, loads: List<LinkLoad> }

// It builds a city of its own, so it can't disturb the one that's running.
pub fn Trial.of(plan: Plan) -> Trial {
  built = city.build()
  Trial(plan.with_doors(built.network.doors), built.lunches)
}

pub fn Trial.new(take network: Network, take lunches: List<Lunch>) -> Trial {
  var traffic = Traffic(network, lunches), longest_queue: Queue? = none
  while traffic.tick < clock.lunchtime {
    traffic.step()
    watch_queues(traffic, edit longest_queue)
  }

  Trial {
    tally: traffic.morning.tally,
    longest_code: traffic.longest_code(),
    longest_queue,
    loads: loads(traffic.yards.hierarchy, traffic.lids.lunches),
  }
}

fn watch_queues(traffic: Traffic, edit longest: Queue?) {
  // The bays between places come first. Any others are for bicycles.
  places = traffic.network.places
  for bay in traffic.yards.bays[..places.size * 2] {
    to = bay.to else continue
    tins = bay.tin_count(traffic.ledger)
    if tins < (longest?.tins else 1) { continue }

    queue = Queue { tins, at: places[bay.at].name, to: places[to].name }
    if longest is some(other) and other.rank() <= queue.rank() { continue }
    longest = queue
  }
}

// The longest comes first, and a tie goes by the alphabet.
fn Queue.rank(self) -> (Int, Text, Text) { (-@tins, @at.lower_ascii(), @to.lower_ascii()) }

fn loads(hierarchy: Hierarchy, lunches: [Lunch]) -> List<LinkLoad> {
  // Lunches that go between the same two places use the same links.
  var flows = Map<(Site, Site), Int>()
  for lunch in lunches {
    start = hierarchy.nodes[lunch.kitchen.door].parent else continue
    goal = hierarchy.nodes[lunch.desk.door].parent else continue
    flows.get_or_insert((start, goal), 0) += 1
  }

  var carried = Map<(Site, Site), Int>()
  for (start, goal), count in flows {
    route = routing.route(hierarchy, start, goal)
    if route.last() != goal { continue }
    for stage in 1..route.size {
      (a, b) = (route[stage - 1], route[stage])
      carried.get_or_insert((min(a, b), max(a, b)), 0) += count
    }
  }

  carried.map(((from, to), count) => LinkLoad { from, to, lunches: count })
}
