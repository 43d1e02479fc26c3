// A donor's change to a gift.
import time { Date }
import ./accounts { Movement }
import ./effects { Effects }
import ./money { Amount }
import ./refusal { Refusal }
import ./terms { Gift, Name }

// A change may reduce the gift, redirect it, or do both. To refund it in full, reduce it to 0.
pub data Change { date: Date, gift: Name, reduce_to: Amount? = none, redirect_to: Name? = none }

// What followed from a change. The movements add up to each project's gain.
pub data Outcome {
  date: Date,
  original: Gift,
  changed: Gift,
  movements: List<Movement>,
  effects: Effects,
}

pub spec fn Change.as_asked(self, gift: Gift) -> Gift {
  Gift { ..gift, amount: @reduce_to else gift.amount, project: @redirect_to else gift.project }
}

// True if something is left of the gift, and the change alters it without raising it.
pub spec fn Change.can_apply_to(self, gift: Gift) -> Bool {
  gift.amount > 0 and @as_asked(gift) != gift and @as_asked(gift).amount <= gift.amount
}

// Returns the gift as the change leaves it. It keeps its date, and so its place in every queue.
pub fn Change.applied_to(self, original: Gift) -> Gift fails Refusal {
  claim succeeds == @can_apply_to(original)
  claim if succeeds {
    result == @as_asked(original) and result.amount <= original.amount
  }

  amount = @reduce_to else original.amount
  project = @redirect_to else original.project
  if original.amount == 0 { fail Refusal.nothing_left(original.id) }
  if amount > original.amount { fail Refusal.not_a_reduction(original.id, original.amount) }
  if amount == original.amount and project == original.project {
    fail Refusal.nothing_changed(original.id)
  }

  Gift { ..original, amount, project }
}
