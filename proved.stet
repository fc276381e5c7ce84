// Rules about a whole run of calls. The library doesn't include this file.

import ./navigator { Job, Limits }
import ./src/actions { Action }
import ./src/chart { Chart }
import ./src/inputs { Input }

// One call that a gateway might make.
pub type Event = screen(List<u8>) | timeout | give_up

// Makes the calls in any order, and returns what the job said to each.
pub fn answers(edit job: Job, events: [Event]) -> List<Action> {
  claim result.size == events.size

  // Nothing is submitted twice.
  claim result.count(is_submit) <= if (old job).may_still_submit() { 1 } else { 0 }

  // A job that submits never says that it didn't.
  claim if result.any(is_submit) { not result.any(is_failure) }

  // An outcome never changes, and nothing is sent after it.
  claim every at, action in result {
    if action is :finished(_) {
      every later in at..result.size { result[later] == action }
    }
  }

  // A job can't go on asking for new sessions.
  claim result.count(is_reconnect) <= (old job).surprises_left()

  var actions = List<Action>()
  for event in events {
    invariant actions.count(is_submit) + (if job.may_still_submit() { 1 } else { 0 })
      <= if (old job).may_still_submit() { 1 } else { 0 }
    invariant if actions.any(is_submit) { job.may_have_submitted() }
    invariant every at, action in actions {
      if action is :finished(outcome) {
        job.has_ended_with(outcome) and every later in at..actions.size { actions[later] == action }
      }
    }

    invariant actions.count(is_reconnect) + job.surprises_left() <= (old job).surprises_left()

    actions.push(match event {
      :screen(received) => job.see(received)
      :timeout => job.timed_out()
      :give_up => :finished(job.give_up())
    })
  }

  actions
}

fn is_submit(action: Action) -> Bool { action is :submit(_) }
fn is_reconnect(action: Action) -> Bool { action is :reconnect(_) }
fn is_failure(action: Action) -> Bool { action is :finished(:failed(_)) }

pub fn answers_after_recovery(
  chart: Chart,
  task: Str,
  given: [Input],
  limits: Limits,
  events: [Event],
) -> List<Action> {
  // A restart of the gateway doesn't submit again.
  claim if succeeds { not result.any(is_submit) }

  var job = Job.recover(chart, task, given, limits)
  answers(edit job, events)
}
