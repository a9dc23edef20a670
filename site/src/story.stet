// What's on a tin's lid, where the tin is, and what the next sorter will make of it.
import ./ledger { Tin }
import ./signs
import ./sorting { Site }
import ./traffic { Traffic }

// `marks` ends with the door's number, unless no place serves the door. `reading` is the position
// that the next sorter looks at, which may be past the end.
pub data Story {
  marks: List<Text>,
  seat: Int,
  is_full: Bool,
  whereabouts: Text,
  reading: Int? = none,
  decision: Text = "",
}

pub fn Story.new(tin: Tin, traffic: Traffic) -> Story {
  goal = traffic.lids.goal(tin)
  story = Story {
    marks: signs.for_lid(traffic.lids.marks(tin, traffic.yards.hierarchy)),
    seat: goal.seat + 1,
    is_full: traffic.lids.shows_desk[tin],
    whereabouts: "",
  }

  match traffic.whereabouts(tin) {
    :indoors(door) => Story {
      ..story,
      whereabouts: "{if story.is_full { "At" } else { "Home in" }} {story.seat_name()}, {near(door, traffic)}.",
    }
    :riding(carrier, to) =>
      story.at_sorter("On a {carrier.name} to {name(to, traffic)}.", to, tin, traffic)
    :waiting(site, some(to)) => story.at_sorter(
      "Waiting at {name(site, traffic)} for a {traffic.network.carrier(site, to).name}.",
      site,
      tin,
      traffic,
    )
    :waiting(site, none) => Story {
      ..story,
      whereabouts: "Cut off at {name(site, traffic)}.",
      decision: "It will wait there until there's a way to {story.seat_name()}, {near(goal.door, traffic)}.",
    }
  }
}

fn Story.seat_name(self) -> Text { "{if @is_full { "desk" } else { "kitchen" }} {@seat}" }

fn Story.at_sorter(self, whereabouts: Str, site: Site, tin: Tin, traffic: Traffic) -> Story {
  if site == traffic.lids.goal(tin).door {
    return Story { ..self, whereabouts, decision: "The last number takes it to {@seat_name()}." }
  }

  if traffic.network.is_door(site) { return Story { ..self, whereabouts } }

  hierarchy = traffic.yards.hierarchy
  (sorter, lid) = (hierarchy.nodes[site].sorter, traffic.lids.marks(tin, hierarchy))
  seen = match (@marks.get(sorter.position), sorter.way_for(lid)) {
    (some(sign), :down(_)) => "sees {sign}, a mark of its own"
    (some(sign), :up) => "sees {sign}, which isn't its own"
    (none, _) => "finds none"
  }

  outcome = hierarchy.next_site(site, lid).map(next => "on to {name(next, traffic)}")
    else "there's no way on"
  decision = "{name(site, traffic)} reads only mark {sorter.position + 1}, and {seen}: {outcome}."
  Story { ..self, whereabouts, reading: sorter.position, decision }
}

fn name(site: Site, traffic: Traffic) -> Text {
  if not traffic.network.is_door(site) { return traffic.network.places[site].name }
  kind = traffic.network.door(site).kind
  mark = traffic.yards.hierarchy.nodes[site].mark() else return "an outlying {kind.name}"
  "{kind.name} {signs.door_number(mark)}"
}

fn near(door: Site, traffic: Traffic) -> Text {
  place = traffic.yards.hierarchy.nodes[door].parent else return "beyond any bicycle's reach"
  "{name(door, traffic)}, {name(place, traffic)}"
}
