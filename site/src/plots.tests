import shading { vec2 }

type Degrees = Int where -180 <= it <= 180
type Tins = Int where 0 <= it <= 100_000
type Crates = Int where 0 <= it <= 60
type Radius = Int where 0 <= it <= 90

// The corners of a crate, or points on the rim of a heap.
fn outline(stand: Stand, loose: Int) -> List<Vec2> {
  if stand.arrangement == :heap {
    radius = (heap_radius(F32(loose)) + 0.3) * stand.scale
    return List.filled_by(24, k => stand.at + direction(F32(k) * tau / 24) * radius)
  }

  [vec2(1, 1), vec2(1, -1), vec2(-1, 1), vec2(-1, -1)].map(
    corner => stand.at + (stowage.crate_half_size * corner).rotate(stand.facing) * stand.scale
  )
}

test "however much is waiting, it lies in its own wedge, inside the yard and clear of the middle" (
  ways: List<(Degrees, Carrier, Tins, Crates)>,
  cut_off_radius: Radius,
) {
  backlogs = ways.sorted_by(way => way.0).map(((degrees, carrier, loose, crates)) => Backlog {
    bearing: F32(degrees) * pi / 180,
    carrier,
    loose,
    crates,
  })

  plots = share_out(Vec2.zero(), F32(cut_off_radius), backlogs)
  expect plots.size == backlogs.size and plots.sum(plot => plot.width) < tau + 1e-3
  for index, plot in plots {
    if plots.get(index + 1) is some(next) {
      expect next.bearing - plot.bearing > (plot.width + next.width) / 2 - 1e-3
    }

    backlog = backlogs[index]
    (heap, crates) = plot.arrange(backlog)
    expect crates.size == backlog.crates
    for stand in (if backlog.loose > 0 { crates + [heap] } else { crates }) {
      for at in outline(stand, backlog.loose) {
        expect F32(cut_off_radius) < at.length() < edge(F32(cut_off_radius)) + 0.05
        ahead = direction(plot.bearing)
        expect ahead.cross(at).atan2(ahead.dot(at)).abs() < plot.width / 2 + 1e-3
      }
    }
  }
}

test "each plot faces its own way out, and what fits in it isn't made smaller" {
  backlogs = List.filled_by(4, k => Backlog {
    bearing: (F32(k) - 1.8) * pi / 2,
    carrier: :train,
    loose: 500,
    crates: 20,
  })

  for index, plot in share_out(Vec2.zero(), 0, backlogs) {
    expect (plot.bearing - backlogs[index].bearing).abs() < 1e-3
    (heap, crates) = plot.arrange(backlogs[index])
    expect (crates + [heap]).all(stand => stand.scale == outdoor_scale)
  }
}
