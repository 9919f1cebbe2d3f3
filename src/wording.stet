// The words of the replies. README.md describes them.
import ./commands { Answer }
import ./planner { Plan }

pub const bad_command = "ERR bad_command"
pub const server_full = "ERR server_full"

pub fn reply_for(answer: Answer) -> Text {
  match answer {
    :done | :counted(_) => "OK"
    :too_close => "OK too_close"
    :route(plan, time) => "OK z={plan.height} {seconds_field(time)} {route_field(plan)}"
    :list(travels, time) => {
      var reply = "OK {seconds_field(time)}"
      for (name, plan) in travels {
        reply.add(" load={name} z={plan.height} {route_field(plan)}")
      }

      reply
    }
    :status(fields) => "OK {fields}"
    :refused(refusal) => "ERR {refusal.words()}"
    :load_refused(refusal) => "ERR {refusal.words()}"
  }
}

fn seconds_field(time: Duration) -> Text { "seconds={time.float_seconds().to_fixed(1)}" }

fn route_field(plan: Plan) -> Text { "route={plan.stops.map(((x, y)) => "{x},{y}").join(";")}" }
