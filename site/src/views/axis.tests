import ../rules/examples { Walk, at, changed, lisbon, lisbon_answers }
import ../rules/tracing

test "everything on the timeline lies within its axis" (walk: Walk) {
  report = walk.reports().last() else never
  (links, kind) = (chain.links(report), report.flight.plan)
  axis = Axis.around(links, report.flight)
  expect 1 <= axis.ticks(report.flight).size <= 5
  for link in links {
    var moments: List<Int> = [kind.start(link.job), kind.finish(link.job)]
    moments += [link.start, link.finish].filter_map(it => it)
    for loss in link.losses { moments += [loss.from, loss.to] }
    expect moments.all(moment => 0.0 < axis.position(moment) < 100.0)
  }
}

test "the axis reaches back to a job that started before the aircraft was due" {
  report = tracing.replay(lisbon, changed(lisbon_answers, [(:started(:boarding), at("22:42"))]))
  expect Axis.around(chain.links(report), lisbon) == Axis { from: -68, to: 42 }
}
