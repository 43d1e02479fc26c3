// A payment from an invoiced sponsor, or a refund to one.
import time { Date }
import ./money { Amount }
import ./refusal { Refusal }
import ./terms { Gift, Name }

pub data Transfer {
  date: Date,
  sponsor: Name,
  amount: Amount,
  // A refund with both of these isn't paid out. It's kept for that project, as a new gift with that
  // id. A payment can have neither.
  keep_for: Name? = none,
  gift: Name? = none,
}

// True if it asks for nothing to be kept.
internal fn Transfer.is_plain(self) -> Bool { @keep_for is none and @gift is none }

// Returns the gift that a refund becomes if it's kept.
internal fn Transfer.kept_gift(self) -> Gift fails Refusal {
  (some(project), some(id)) = (@keep_for, @gift) else fail Refusal.half_kept
  Gift {
    id,
    donor: @sponsor,
    date: @date,
    project,
    amount: @amount,
    is_public: false,
    is_kept: true,
  }
}
