// Makes a run's removals, with a lane for each service.
import queue
import tasks
import ./event { Side }
import ./explain
import ./lane { Lane }
import ./plan { Job, Removal, Step }
import ./reporting { report, was_done }
import ./run { Run }
import ./services { Services }
import ./survey
import ./sync_log { SyncLog }

pub type Remover { lanes: List<Lane> }

pub fn Remover.new() -> Remover { Remover { lanes: Side.all.map(side => Lane.new(side)) } }

// A removal that was accepted is only sent again if a newer plan still has it.
pub fn Remover.note_plan(edit self) {
  for edit lane in @lanes { lane.note_plan() }
}

pub fn Remover.can_try(self, step: Step) -> Bool {
  step is :remove(removals) and removals.any(removal => @can_remove(removal))
}

fn Remover.can_remove(self, removal: Removal) -> Bool { @lanes.any(lane => lane.can_try(removal)) }

// Returns the removals that have yet to be tried.
pub fn Remover.due(self, jobs: [Job]) -> List<Removal> {
  claim every removal in result {
    any job in jobs { job.removes(removal) }
  }

  var due = List<Removal>()
  for job in jobs {
    :remove(removals) = job.step else continue
    for removal in removals {
      if @can_remove(removal) { due.push(removal) }
    }
  }

  due
}

// Neither one bad address nor one service that's slow or down may hold up the other removals. So
// they go in order only until a service is slow, and the rest of its own come last.
pub fn Remover.remove_all(edit self, edit run: Run, jobs: [Job], may_pause: Bool) {
  claim before Services.remove(_, removal) {
    any job in jobs { job.removes(removal) }
  }

  claim if succeeds {
    survey.has_kept_up(old run.session.findings, run.session.findings)
  }

  claim before SyncLog.add(_, line) { (old run.outlet) is not :output_only and was_done(line) }

  for removal in @due(jobs) {
    side = removal.contact.side
    edit lane = @lanes[Int(side)]
    if lane.is_slow() or not lane.can_try(removal) { continue }
    if lane.remove(run.session.services, removal, run.session.memory.history.last_seq(side)) {
      run.report_write(removal.contact.address, explain.removal(removal))
    }
  }

  rest = @due(jobs)
  if not rest.is_empty() { @remove_side_by_side(edit run, rest, may_pause) }
  if @lanes.filter_map(lane => lane.outage).first() is some(outage) { fail outage }
}

// What the two lanes share. It's kept in a queue, so that one has it at a time.
type Desk { log: SyncLog, has_idle_lane: Bool }

type DeskQueue = concurrent fn(take queue.Request<Desk>) -> queue.Response<Desk>

fn at_desk<R: Owned>(desks: DeskQueue, work: fn(edit Desk) -> R) -> R {
  :ok(found) = queue.pop(desks) else panic("the desk is always put back")
  var desk = found
  answer = work(edit desk)
  _ = queue.put(desks, desk)
  answer
}

// Gives each service a task of its own. With `may_pause`, once one has nothing left, the other
// stops after its next slow failure, so that the run can look for more.
fn Remover.remove_side_by_side(edit self, edit run: Run, due: [Removal], may_pause: Bool) {
  claim before Services.remove(_, removal) { due.has(removal) }
  claim before SyncLog.add(_, line) { (old run.outlet) is not :output_only and was_done(line) }

  has_idle_lane =
    @lanes.any(lane => lane.outage is none and not due.any(removal => lane.can_try(removal)))
  run.log = queue.Queue<Desk>.new(1).with_handle(desks => {
    _ = queue.put(desks, Desk { log: run.log, has_idle_lane })
    tasks.each(edit @lanes, (_, lane) => {
      for removal in due {
        if not lane.can_try(removal) { continue }
        if may_pause and lane.needs_pause() and at_desk(desks, (edit desk) => desk.has_idle_lane) {
          return lane.note_pause()
        }

        known = run.session.memory.history.last_seq(lane.side)
        if lane.remove(run.session.services, removal, known) {
          (address, line) = (removal.contact.address, explain.removal(removal))
          at_desk(desks, (edit desk) => {
            report(edit desk.log, run.outlet, run.session.masks(), address, line)
          })
        }
      }

      // There's nothing more to look for while a service is down.
      if lane.outage is none {
        at_desk(desks, (edit desk) => { desk.has_idle_lane = true })
      }
    })

    at_desk(desks, (edit desk) => desk.log)
  })
}
