// Joins the geometry to the handoff layer, to schedule a plan's passes.
import geometry/mounts
import handoff/timeline { Interval }
import handoff/windows { PassViews, View }
import model/plan { Pass, Plan }

pub data PassSchedule { name: Text, seen: PassViews, intervals: List<Interval> }

pub fn schedule(plan: Plan, pass: Pass) -> PassSchedule {
  views = plan.stations.map(station => View {
    limits: station.limits,
    pointings: mounts.track(plan.origin, station, pass.looks),
  })

  seen = PassViews { times: pass.looks.map(look => look.time), views }
  intervals = timeline.schedule(seen, plan.margin)
  PassSchedule { name: pass.name, seen, intervals }
}
