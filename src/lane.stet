// Makes one service's removals, and keeps count of the time that their failures cost.
import ./event { Side }
import ./plan { Removal }
import ./services { Services, Trouble }
import ./warnings { warn }

// A call times out after this long, so one removal that hangs is enough to make a service slow.
const patience = 10s

pub type Lane {
  pub readonly side: Side,
  pub readonly failed: Set<Removal> = Set(),  // These are left for the next run.
  pub readonly outage: Trouble? = none,
  made: Set<Removal> = Set(),  // since the last plan
  lost: Duration = 0s,
  lost_at_pause: Duration = 0s,
  may_be_down: Bool = false,
  last_seq: Int = 0,  // where its history ended when it was last seen to be up
}

pub fn Lane.new(side: Side) -> Lane { Lane { side } }

pub fn Lane.can_try(self, removal: Removal) -> Bool {
  removal.contact.side == @side
    and @outage is none
    and not @failed.has(removal)
    and not @made.has(removal)
}

pub fn Lane.is_slow(self) -> Bool { @lost >= patience }

pub fn Lane.needs_pause(self) -> Bool { @lost - @lost_at_pause >= patience }

pub fn Lane.note_pause(edit self) { @lost_at_pause = @lost }

pub fn Lane.note_plan(edit self) { @made = Set() }

// Returns true if the service accepted it. The run has read its history as far as `known`.
pub fn Lane.remove(edit self, services: Services, removal: Removal, known: Int) -> Bool {
  // Whatever its answer, a removal costs at most one other call.
  claim Services.remove.calls.size <= 1 and Services.event_page.calls.size <= 1
  claim never uses network except [Services.remove, Services.event_page]

  began = Clock.monotonic()
  is_accepted = @send(services, removal, known)

  // One that times out may still be accepted when it's sent again.
  elapsed = Clock.monotonic() - began
  if not is_accepted or elapsed >= patience { @lost += elapsed }

  is_accepted
}

fn Lane.send(edit self, services: Services, removal: Removal, known: Int) -> Bool {
  // This isn't asked straight after the failure, when it could hang in front of the other service
  // too.
  if @may_be_down {
    @last_seq = services.last_seq(@side, max(@last_seq, known)) catch outage {
      @outage = outage
      return false
    }
  }

  services.remove(removal) catch trouble {
    warn("{trouble}")
    @failed.add(removal)
    @may_be_down = true
    return false
  }

  @made.add(removal)
  @may_be_down = false
  true
}
