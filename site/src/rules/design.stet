// A plan, and whose work it is.
import ./change { Change, changed }
import ./levels { Level }
import ./plan { Plan }

// A plan that began as the foreman's is borrowed, however it's changed, until no girder is hung.
pub type Design { pub readonly plan: Plan, pub readonly is_borrowed: Bool }
  // A bare site is always a fresh start.
  claim if @is_borrowed {
    any mount in @plan.mounts { mount is not none }
  }

pub fn Design.new(take plan: Plan, was_borrowed: Bool = false) -> Design {
  claim identical(result.plan, plan)
  claim result.is_borrowed == (was_borrowed and any mount in plan.mounts { mount is not none })

  Design { is_borrowed: was_borrowed and plan.mounts.any(mount => mount is not none), plan }
}

pub fn borrowed_from_foreman(level: Level) -> Design {
  claim result.is_borrowed or every mount in result.plan.mounts { mount is none }

  Design(level.foremans_plan(), was_borrowed: true)
}

// Makes the change, or fails with a Refusal.
pub fn Design.after(self, change: Change) -> Design {
  claim if succeeds {
    result.is_borrowed == (@is_borrowed and any mount in result.plan.mounts { mount is not none })
  }

  Design(changed(@plan, change), was_borrowed: @is_borrowed)
}
