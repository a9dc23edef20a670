// The user's map as it's saved in the browser. Places go by their districts' names, so whatever
// can be read as a sketch is a map that the city can run on.
import json { Json }
import shading { vec2 }
import ./camera
import ./letters { Letter, Letters }
import ./mumbai { District }
import ./network { Link }
import ./plan { Plan }

pub type Coordinate = F32 where it.is_finite()

pub data Pin is Json { place: District, x: Coordinate, y: Coordinate }

pub data Line is Json { from: District, to: District, is_drawn: Bool }

pub data Initial is Json { place: District, letter: Letter }

// A place that has no pin is where it began.
pub data Sketch is Json { pins: List<Pin>, lines: List<Line>, initials: List<Initial> = [] }

pub fn Sketch.of(plan: Plan, letters: Letters = Letters()) -> Sketch {
  Sketch {
    pins: District.all.map(place => {
      at = plan.position(Int(place))
      Pin { place, x: at.x, y: at.y }
    }),
    lines: plan.links.map(link => Line {
      from: District.all[link.from],
      to: District.all[link.to],
      is_drawn: link.is_drawn,
    }),
    initials: District.all.filter_map(place => letters.at(Int(place))
      .map(letter => Initial { place, letter })),
  }
}

pub fn Sketch.plan(self) -> Plan {
  var places = mumbai.first_plan.places
  for pin in @pins {
    places[Int(pin.place)].at = camera.on_map(vec2(pin.x, pin.y))
  }

  links =
    @lines.map(line => Link { from: Int(line.from), to: Int(line.to), is_drawn: line.is_drawn })
  Plan { places, links }
}

// The page never saves a letter twice. If it's been written twice by hand, the first place has it.
pub fn Sketch.letters(self) -> Letters {
  var given = Letters()
  for initial in @initials {
    given.give(Int(initial.place), initial.letter) catch _ { continue }
  }

  given
}
