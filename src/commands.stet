// What each command does to the shared crane.
import ./carry { Orders }
import ./crane { Crane, Pull }
import ./geometry { Mm }
import ./hall { Name }
import ./jog { Direction }
import ./planner { Plan }
import ./planning { find_route }
import ./protocol { Command }
import ./refusal { LoadRefusal, Refusal }
import ./sequencer
import ./shared_crane { operate }
import ./stamp { Event, Stamp }
import ./status

// What came of a command. The wording module turns it into a reply.
pub type Answer =
  | done
  | counted(Event)  // It's done, and was a STOP or freed a snag.
  | too_close       // People were mapped, and the load is or will be within its allowance of them.
  | route(plan: Plan, time: Duration)
  | list(travels: List<(Name, Plan)>, time: Duration)
  | status(Text)
  | refused(Refusal)
  | load_refused(LoadRefusal)

pub fn Answer.event(self) -> Event? {
  if self is :counted(event) { event } else { none }
}

pub fn carry_out(command: Command, sent: Stamp) -> Answer {
  run_command(command, sent) catch failure {
    match failure {
      Refusal(refusal) => :refused(refusal)
      LoadRefusal(refusal) => :load_refused(refusal)
      NoAnswer(_) => :refused(:interrupted)
    }
  }
}

fn run_command(command: Command, sent: Stamp) -> Answer {
  // Only a JOG jogs and only a RESET ends a snag, and each counts from when it was sent.
  claim before Crane.jog_toward(_, direction, time) {
    command == :jog(direction) and time == sent.time
  }

  claim before Crane.reset(_, freed_before) {
    command is :reset and freed_before == sent.free_count
  }

  // A STOP that's answered has reached the controller.
  claim if command is :stop { succeeds and Crane.stop called }

  // Nothing that was sent before a STOP starts the crane after it.
  claim before Crane.jog_toward(crane, _, _) { crane.stop_count == sent.stop_count }
  claim before Crane.lift(crane, _) { crane.stop_count == sent.stop_count }
  claim before Crane.lower(crane) { crane.stop_count == sent.stop_count }
  claim before Crane.follow(_, _, seen) { seen.stop_count == sent.stop_count }
  claim before Crane.follow_list(_, _, _, seen) { seen.stop_count == sent.stop_count }

  // Only a CARRY begins a list, and never a PLAN.
  claim before Crane.follow_list(_, orders, _, _) { command == :carry(orders) }

  // Only a REMAP replaces a thing, and never by taking it off the map and putting it back.
  claim before Crane.remap(_, thing) { command == :remap(thing) }
  claim if command is :remap(_) { Crane.remove never called and Crane.add never called }

  match command {
    :add(thing) | :remap(thing) => {
      is_too_close = operate(crane => {
        if command is :add(_) { crane.add(thing) } else { crane.remap(thing) }
        thing.shape is :occupied(area) and crane.is_too_close_to(area)
      })

      if is_too_close { return :too_close }
    }
    :remove(name) => operate(crane => crane.remove(name))
    :go_to(x, y) => return go_to(x, y, sent)
    :jog(direction) => jog_toward(direction, sent)
    :lift(name) => operate(crane => {
      check_no_stop_since(sent, crane)
      crane.lift(name)
    })
    :lower => operate(crane => {
      check_no_stop_since(sent, crane)
      crane.lower()
    })
    :carry(orders) => return carry_list(orders, sent, is_trial: false)
    :plan(orders) => return carry_list(orders, sent, is_trial: true)
    :stop => return stop()
    :snag(pull) => return simulate_pull(pull)
    :reset => operate(crane => crane.reset(sent.free_count))
    :poll => return :status(operate(crane => status.describe(crane)))
  }

  :done
}

fn check_no_stop_since(sent: Stamp, crane: Crane) {
  if crane.stop_count != sent.stop_count { fail Refusal.interrupted }
}

fn stop() -> Answer {
  operate(crane => {
    crane.stop()
    Answer.counted(:stop(crane.stop_count))
  })
}

fn simulate_pull(pull: Pull) -> Answer {
  operate(crane => {
    before = crane.free_count
    crane.simulate_pull(pull)
    if crane.free_count > before { Answer.counted(:freeing(crane.free_count)) } else { Answer.done }
  })
}

// A refused JOG still counts as holding. A change that fails is dropped, so this one returns its
// refusal instead.
fn jog_toward(direction: Direction, sent: Stamp) {
  outcome: Refusal? = operate(crane => {
    if crane.stop_count != sent.stop_count { return turn_jog_away(edit crane) }
    crane.jog_toward(direction, sent.time) catch refusal { return refusal }
    none
  })

  if outcome is some(refusal) { fail refusal }
}

// A JOG that a STOP has overtaken is never passed on to the controller. Like any other, it counts
// as holding, and `snagged` and `stopped` come before its own refusal.
fn turn_jog_away(edit crane: Crane) -> Refusal {
  crane.hold_jog()
  crane.check_may_jog() catch refusal { return refusal }
  :interrupted
}

// Routes are planned from a copy of the crane, on another thread, so that a STOP never waits for
// the planner.
fn copy_ready_crane(sent: Stamp) -> Crane {
  operate(crane => {
    check_no_stop_since(sent, crane)
    crane.check_ready()
    copy crane
  })
}

fn go_to(x: Mm, y: Mm, sent: Stamp) -> Answer {
  seen = copy_ready_crane(sent)
  plan = find_route(seen.hall, seen.body(), seen.hook, x, y)
  operate(crane => crane.follow(plan.legs(), seen))
  :route(plan, plan.duration(seen.hall, seen.body()))
}

// Each route is planned by a call of its own, since a whole list could take more time than a
// connection may use at one go.
fn carry_list(orders: Orders, sent: Stamp, is_trial: Bool) -> Answer {
  seen = copy_ready_crane(sent)
  proposals = sequencer.plan(seen, orders, find_route)
  carries = proposals.map(proposal => proposal.carry)
  if is_trial {
    operate(crane => crane.check_list(orders, carries, seen))
  } else {
    operate(crane => crane.follow_list(orders, carries, seen))
  }

  var time = 0s
  for carry in carries { time += carry.duration(seen.hall) }
  :list(proposals.map(proposal => (proposal.carry.load.name, proposal.travel)), time)
}
