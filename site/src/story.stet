// What's on a tin's lid, where the tin is, and what the next sorter will make of it.
import ./ledger { Tin }
import ./signs { Signs, door_number }
import ./sorting { Mark, Site }
import ./traffic { Traffic }

// `marks` ends with the door's number, unless no place serves the door. `reading` is the position
// that the next sorter looks at, which may be past the end.
pub data Story {
  marks: List<Text>,
  seat: Int,
  is_full: Bool,
  whereabouts: Text = "",
  reading: Int? = none,
  decision: Text = "",
}

pub fn Story.new(tin: Tin, traffic: Traffic, signs: Signs) -> Story {
  (goal, is_full) = (traffic.lids.goal(tin), traffic.lids.shows_desk[tin])
  lid = traffic.lids.marks(tin, traffic.yards.hierarchy)
  seat = "{if is_full { "desk" } else { "kitchen" }} {goal.seat + 1}"
  address = "{seat}, {street(goal.door, traffic)}"
  var story = Story { marks: signs.for_card(lid), seat: goal.seat + 1, is_full }

  match traffic.whereabouts(tin) {
    :indoors(_) if is_full => {
      story.whereabouts = "At {address}."
      story.decision = "After lunch its lid is turned over, to show the marks for home."
    }
    :indoors(_) => {
      story.whereabouts = "Home in {address}."
      story.decision = "When it's collected its lid is turned over, to show the marks for its desk."
    }
    :riding(carrier, to) => {
      story.whereabouts = "On a {carrier.name} to {name(to, traffic)}."
      story.add_sorter(to, lid, traffic)
      if to == goal.door { story.decision = "The last number takes it to {seat}." }
    }
    :waiting(site, some(to)) => {
      story.whereabouts =
        "Waiting at {name(site, traffic)} for a {traffic.network.carrier(site, to).name}."
      story.add_sorter(site, lid, traffic)
    }
    :waiting(site, none) => {
      story.whereabouts = "Cut off at {name(site, traffic)}."
      story.decision = "It will wait until there's a way to {address}."
    }
  }

  story
}

// Says what the sorter at this site makes of the lid. A door has no sorter.
fn Story.add_sorter(edit self, site: Site, lid: [Mark], traffic: Traffic) {
  if traffic.network.is_door(site) { return }

  hierarchy = traffic.yards.hierarchy
  sorter = hierarchy.nodes[site].sorter
  seen = match (@marks.get(sorter.position), sorter.way_for(lid)) {
    (some(sign), :down(_)) => "sees {sign}, a mark of its own"
    (some(sign), :up) => "sees {sign}, which isn't its own"
    (none, _) => "finds none"
  }

  outcome = hierarchy.next_site(site, lid).map(next => "on to {name(next, traffic)}")
    else "there's no way on"
  @reading = sorter.position
  @decision = "{name(site, traffic)} reads only mark {sorter.position + 1}, and {seen}: {outcome}."
}

fn name(site: Site, traffic: Traffic) -> Text {
  if not traffic.network.is_door(site) { return traffic.network.places[site].name }
  kind = traffic.network.door(site).kind
  mark = traffic.yards.hierarchy.nodes[site].mark() else return "an outlying {kind.name}"
  "{kind.name} {door_number(mark)}"
}

fn street(door: Site, traffic: Traffic) -> Text {
  place = traffic.yards.hierarchy.nodes[door].parent else return "beyond any bicycle's reach"
  "{name(door, traffic)}, {name(place, traffic)}"
}
