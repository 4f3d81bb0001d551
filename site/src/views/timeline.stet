// The traced jobs against their plan, with the lost minutes marked where they happened.
import ../rules/chain { Link }
import ../rules/flight { Flight }
import ../rules/inquiry { Inquiry }
import ../rules/ledger { Loss }
import ../words/phrases { fault_label }
import ../words/times
import ./axis { Axis }

pub view Timeline(report: Inquiry) {
  // The minutes that are being asked about are drawn already, as having no cause.
  live links = chain.links(if report.at_stake() > 0 { report.after(:unknown) } else { report })
  live scale = Axis.around(@links, report.flight)

  <div class="timeline">
    <div class="ticks" aria-hidden="true">
      for tick in @scale.ticks(report.flight) {
        <span style.left="{@scale.position(tick)}%">{times.without_day(tick, report.flight)}</span>
      }
    </div>
    for link in @links {
      <Lane link={link} flight={report.flight} scale={@scale}/>
    }
    <p class="legend" aria-hidden="true">
      <span><i class="planned"></i>"Planned"</span>
      <span><i class="actual"></i>"Actual"</span>
      <span><i class="any-cause"></i>"Minutes assigned"</span>
      <span><i class="unexplained"></i>"Unexplained"</span>
    </p>
  </div>
}

view Lane(link: Link, flight: Flight, scale: Axis) {
  <div class="lane lane-{link.job.name}">
    <p><b>"{link.job.title} "</b><small>{real_times(link, flight)}</small></p>
    <Track
      losses={link.losses.filter(loss => loss.fault is not :stop(_))}
      flight={flight}
      scale={scale}
    >
      <Period
        class="planned"
        from={flight.plan.start(link.job)}
        to={flight.plan.finish(link.job)}
        scale={scale}
      />
      if (link.start, link.stop, link.finish) is (some(start), some(stop), some(end)) {
        <Period class="actual" from={start} to={stop.from} scale={scale}/>
        <Period class="actual" from={stop.to} to={end} scale={scale}/>
      } else if (link.start else link.finish) is some(from) {
        <Period class="actual" from={from} to={link.finish else from} scale={scale}/>
      }
    </Track>
    // A stop's minutes get a row of their own, so that they don't fill in the break in the job.
    if link.stop is some(stop) {
      <p class="awaited">
        "Stopped for {stop.awaited.noun} "
        <small>"{times.without_day(stop.from, flight)}–{times.without_day(stop.to, flight)}"</small>
      </p>
      <Track
        losses={link.losses.filter(loss => loss.fault is :stop(_))}
        flight={flight}
        scale={scale}
      >
        <Period class="stop" from={stop.from} to={stop.to} scale={scale}/>
      </Track>
    }
  </div>
}

view Track(losses: [Loss], flight: Flight, scale: Axis, children: view()) {
  <div class="track">
    for tick in scale.ticks(flight) {
      <i class="gridline" style.left="{scale.position(tick)}%"></i>
    }
    children()
    for loss in losses key loss.from { <LostMinutes loss={loss} scale={scale}/> }
  </div>
}

view Period(from: Int, to: Int, scale: Axis, ...i) {
  <i
    class.moment={from == to}
    style.left="{scale.position(from)}%"
    style.width="{scale.width(from, to)}%"
    ...
  ></i>
}

view LostMinutes(loss: Loss, scale: Axis) {
  category = loss.cause?.category else :other

  <span
    class="loss category-{category.name}"
    class.unexplained={loss.cause is none}
    style.left="{scale.position(loss.from)}%"
    style.width="{scale.width(loss.from, loss.to)}%"
    data-tip="{fault_label(loss.job, loss.fault)}: {loss.cause?.title else "Unexplained"}"
  >
    "{loss.minutes()}"
  </span>
}

fn real_times(link: Link, flight: Flight) -> Text {
  match (link.start, link.finish) {
    (some(start), some(end)) =>
      "{times.without_day(start, flight)}–{times.without_day(end, flight)}"
    (none, some(end)) if not link.job.is_arrival => "until {times.without_day(end, flight)}"
    (some(moment), none) | (none, some(moment)) => times.without_day(moment, flight)
    (none, none) => "no time given"
  }
}
