import ./samples { sketch }

fn routes_of(text: Str) -> Routes {
  release = sketch(text)
  drawn = Diagram(release)
  Routes(drawn, Grid(release.jobs, drawn))
}

test "an arrow within a row stays in the channel below it, from dot to dot" {
  routes = routes_of("a.x a.y b.x<a.x b.y<a.x,a.y")
  expect routes.list.size == 1 and routes.list[0].from.batch == 0 and routes.list[0].to.batch == 1
  expect routes.list[0].tracks == [Track { gap: :channel(0), number: 0 }]
  expect routes.track_count(:channel(0)) == 1 and routes.track_count(:gutter(1)) == 0
}

test "an arrow meets one batch of a card that has several" {
  [route] = routes_of("a.x:1 a.x:2 a.y:1 a.y:2 b.y<a.y:1,a.y:2 b.x<a.x:1,a.x:2,a.y:1,a.y:2").list
    else panic("one wait is left over")
  expect route.from.batch == 1 and route.to.batch == 0
}

test "an arrow changes rows in the gutter before its target" {
  route = routes_of("a b c<a,b d<c notes<a").list[0]
  expect route.from.batch is none and route.to.batch is none
  expect route.tracks.map(track => track.gap) == [Gap.channel(0), :gutter(1), :channel(2)]
}

test "legs share a track if they're apart, or belong to one anchor" {
  legs = [(0, 0, 2), (0, 0, 4), (1, 4, 6), (2, 5, 9)].map(((card, low, high)) => Leg {
    gap: :channel(0),
    anchor: Anchor { card, batch: none, pairing: :all_to_all, is_incoming: false },
    span: Span(low, high),
  })

  expect share_tracks(legs).map(anchors => anchors.map(anchor => anchor.card)) == [[0, 2], [1]]
}
