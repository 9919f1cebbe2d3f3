// Runs the planner on another thread, since a route can take seconds on a full map.
import cores
import ./clearance { Body }
import ./geometry { Mm, Point }
import ./hall { Hall }
import ./planner { Plan }
import ./refusal { Refusal }

pub port Planning {
  plan(hall: Hall, body: Body, from: Point, x: Mm, y: Mm) within forever
    -> found(Plan) | refused(Refusal)
}

default Planning = OtherThread {}

data OtherThread {}

OtherThread is Planning {
  fn plan(self, hall: Hall, body: Body, from: Point, x: Mm, y: Mm) -> Planning.plan {
    plan = cores.compute(() => planner.plan(hall, body, from, x, y)) catch refusal {
      return :refused(refusal)
    }

    :found(plan else return :canceled)
  }
}

pub fn find_route(hall: Hall, body: Body, from: Point, x: Mm, y: Mm) -> Plan {
  match Planning.plan(hall, body, from, x, y) {
    :found(plan) => plan
    :refused(refusal) => fail refusal
    :canceled | :timed_out | :malformed => fail NoAnswer {}
  }
}
