// Following a route, and what every move has in common.
part of crane

// Follows a route that was planned from `seen`, an earlier copy of this crane.
pub fn Crane.follow(edit self, route: [Leg], seen: Crane) {
  require route.size > 0, every i in 1..route.size { route[i].from == route[i - 1].to }
  claim never panics
  claim if seen.stop_count != old @stop_count { fails }
  claim if succeeds {
    @is_heading_for(route[route.size - 1].to) and @errand is :go_to
  }

  // A safe route is accepted, if nothing came between.
  claim if (old self).is_ready()
      and seen.stop_count == old @stop_count
      and seen.load == old @load
      and route[0].from == old @hook
      and every leg in route { is_safe(old @hall, seen.body(), leg, need_on(leg)) } {
    succeeds
  }

  if seen.stop_count != @stop_count or route[0].from != @hook or seen.body() != @body() {
    fail Refusal.interrupted
  }

  @start(route, :go_to)
}

pub fn Crane.check_ready(self) {
  if @is_snagged { fail Refusal.snagged }
  if @job is not none { fail Refusal.busy }
}

// Every job begins here.
fn Crane.start(edit self, route: [Leg], take errand: Errand) {
  require route.size > 0, route[0].from == @hook
  proved require errand is not :idle
  proved require if errand is :jog(_, last_heard) {
    @now - last_heard < 500ms and not @jog_lock.is_locked
  }

  proved require if errand is :jog(:down, _) {
    route.size == 1
      and route[0].is_vertical()
      and route[0].to.z <= @hook.z
      and has_room(@hall, @body(), route[0].to, :to_travel)
  }

  proved require if errand is :jog(:up, _) { route.size == 1 and route[0].to.z > @hook.z }
  proved require if errand is :pick_up(_) { @load is none }
  proved require if errand is :set_down {
    @load is some(load) and route[route.size - 1].to.z == load.body.height
  }

  proved require if errand is :carry(carries) {
    @is_end_for(carries[0], route[route.size - 1].to)
      and (@load is not none or carries[0].has_way(@hall))
  }

  claim if succeeds {
    every leg in route { is_clear_ahead(@hall, @body(), leg, leg.from) }
  }

  claim if succeeds and route.last() is some(last) {
    has_room(@hall, @body(), last.to, need_on(last))
  }

  @check_ready()
  pace: Pace = if errand is :jog(_, _) { :jog } else { :full }
  job = Job.new(@hall, @body(), route, @rig(), pace)
  self = Crane { ..self, job, halt: none, errand }
}

spec fn Crane.is_ready(self) -> Bool { @job is none and not @is_snagged }

spec fn Crane.is_heading_for(self, point: Point) -> Bool {
  @job is some(job) and job.halt is none and job.destination() == point
}

// This and the next restate parts of the rule for room on purpose, in other terms than the
// clearance module's, so that a slip there can't make them true.
pub spec fn need_to_go(from: Point, to: Point) -> Need {
  if (to.x, to.y) == (from.x, from.y) and to.z > from.z { :to_rise } else { :to_hang }
}

pub spec fn Crane.is_away_from_people(self, hook: Point) -> Bool {
  reach = 300 + if @load is some(load) { load.body.radius } else { 0 }
  every thing in @hall.things {
    if thing.shape is :occupied(area) {
      not (area.min_x - reach < hook.x < area.max_x + reach
        and area.min_y - reach < hook.y < area.max_y + reach)
    }
  }
}
