// Gifts, and what sponsors have promised for them.
import json { Json }
import time { Date }
import unicode
import ./money { Amount, Dollars }

// Reports print names as they are, so a name can't be invisible or break a line.
pub type Name = Text where is_name(it), "can't be blank, or hold a control character"

fn is_name(text: Str) -> Bool {
  chars = text.char_list()
  chars.any(char => not char.is_space() and not unicode.is_default_ignorable(char))
    and not chars.any(char => char.is_unsafe_to_print())
}

// Returns one spelling for all those that a reader can't tell apart. It has no invisible
// characters, one plain space between words, and one way to write each accent.
pub fn as_printed(text: Str) -> Text {
  var visible = ""
  for char in text.chars {
    if not unicode.is_default_ignorable(char) { visible.push_char(char) }
  }

  unicode.nfc(unicode.words(visible).join(" "))
}

// Two names count as the same if they have the same key, which ignores case too.
pub fn name_key(name: Str) -> Text { unicode.name_key(as_printed(name)) }

pub data Gift {
  id: Name,
  donor: Name,
  date: Date,
  project: Name,
  amount: Amount,
  // False for money that no public donor gave, such as an employer's match for a gift from its
  // staff. It funds its project, but is never matched, and counts towards no target unless it's
  // kept.
  is_public: Bool = true,
  // True for a sponsor's credit that it has left with the project. Only a refund can make such a
  // gift. It was paid as matching money, so it's never public.
  is_kept: Bool = false,
}

pub Gift is Json { skip is_kept }

// True if the two are the same gift, before and after some change.
pub spec fn Gift.is_version_of(self, other: Gift) -> Bool {
  self == Gift { ..other, amount: @amount, project: @project }
}

// The gifts that a pledge or an appeal is about. Both dates are included.
pub data Scope { projects: Projects, opens: Date? = none, closes: Date? = none }
  where is_in_order(opens, closes), "closes before it opens"

pub type Projects = List<Name> where it.size > 0, "needs at least one project"

fn is_in_order(opens: Date?, closes: Date?) -> Bool {
  (some(first), some(last)) = (opens, closes) else return true
  first <= last
}

pub fn Scope.covers(self, gift: Gift) -> Bool {
  claim result
    == (gift.is_public
      and @projects.has(gift.project)
      and (@opens else gift.date) <= gift.date <= (@closes else gift.date))

  gift.is_public and @includes(gift)
}

spec fn Scope.has_day(self, day: Date) -> Bool { (@opens else day) <= day <= (@closes else day) }

// True if the other has every project and every day that this one does.
spec fn Scope.is_within(self, other: Scope) -> Bool {
  (every project in @projects { other.projects.has(project) })
    and every day: Date { not @has_day(day) or other.has_day(day) }
}

// A scope that has no first or last day reaches as far as dates go.
fn Scope.first_day(self) -> Date { @opens else Date { year: 0, month: 1, day: 1 } }

fn Scope.last_day(self) -> Date { @closes else Date { year: 9999, month: 12, day: 31 } }

internal fn Scope.hides(self, later: Scope) -> Bool {
  claim result == later.is_within(self)

  @first_day() <= later.first_day()
    and later.last_day() <= @last_day()
    and later.projects.all(project => @projects.has(project))
}

internal fn Scope.is_closed_before(self, date: Date) -> Bool {
  @closes is some(last) and last < date
}

// True if the gift is for one of these projects on one of these days, whoever gave it.
fn Scope.includes(self, gift: Gift) -> Bool {
  if @opens is some(first) and gift.date < first { return false }
  if @closes is some(last) and gift.date > last { return false }
  @projects.has(gift.project)
}

// A promise to add `pays` dollars for every `for_every` dollars of a gift, up to `per_gift`.
pub data Pledge { covers: Scope, pays: Ratio = 1, for_every: Ratio = 1, per_gift: Amount? = none }

pub type Ratio = Int where it >= 1, "must be at least 1"

// An appeal raises the gifts that it counts, and their matching too if `counts_matching` is true.
pub data Appeal { name: Name, covers: Scope, target: Amount, counts_matching: Bool = false }

// Unlike a pledge, an appeal counts kept credit as well as public gifts.
pub fn Appeal.counts(self, gift: Gift) -> Bool {
  claim result
    == ((gift.is_public or gift.is_kept)
      and @covers.projects.has(gift.project)
      and (@covers.opens else gift.date) <= gift.date <= (@covers.closes else gift.date))

  (gift.is_public or gift.is_kept) and @covers.includes(gift)
}

// A promise to pay a project once an appeal reaches its target.
pub data Bonus { appeal: Name, project: Name, amount: Amount }

// Where a bonus stands on some day. One that isn't earned is `closed` once its appeal's last day
// has passed, though a redirected gift could still earn it.
pub type Prospect = earned | open | closed

// The cap covers all that the sponsor pays, in matching, in bonuses and in credit that it keeps.
pub data Sponsor {
  name: Name,
  cap: Amount,
  pledges: List<Pledge> = [],
  bonuses: List<Bonus> = [],
  // True if its payments and refunds are entered. Otherwise it pays as amounts fall due.
  is_invoiced: Bool = false,
}

pub spec fn Sponsor.has_distinct_bonuses(self) -> Bool {
  @bonuses.all_distinct(bonus => (bonus.appeal, bonus.project))
}

// True if some pledge can never apply, since one that's listed before it covers all that it does.
pub spec fn Sponsor.hides_a_pledge(self) -> Bool {
  any later in 0..@pledges.size {
    any earlier in 0..later { @pledges[later].covers.is_within(@pledges[earlier].covers) }
  }
}

// True if the two are the same, except that this one's bonuses may be worth less.
pub spec fn Sponsor.is_version_of(self, other: Sponsor) -> Bool {
  self == Sponsor { ..other, bonuses: @bonuses } and are_lowered(@bonuses, other.bonuses)
}

pub spec fn are_lowered(bonuses: [Bonus], were: [Bonus]) -> Bool {
  bonuses.size == were.size and every k, bonus in bonuses {
    bonus.appeal == were[k].appeal
      and bonus.project == were[k].project
      and bonus.amount <= were[k].amount
  }
}

// Returns what the cap leaves for matching, or none if the bonuses alone are beyond it.
pub fn Sponsor.matching_limit(self) -> Amount? {
  spec set_aside = @bonuses.sum(bonus => bonus.amount.units)
  claim (result is none) == (set_aside > @cap.units)
  claim if result is some(limit) { limit.units + set_aside == @cap.units }

  var left = @cap
  for bonus in @bonuses {
    if bonus.amount > left { return none }
    left -= bonus.amount
  }

  left
}

// Returns the matching that a gift would get if it were the only one. The first pledge that covers
// the gift applies, and a part of a cent is dropped.
pub fn Sponsor.offer(self, gift: Gift) -> Amount {
  claim if not gift.is_public { result == 0 }
  claim if not @pledges.any(pledge => pledge.covers.covers(gift)) { result == 0 }

  // The first pledge that covers the gift pays its full rate, unless a limit stops it.
  claim every i, pledge in @pledges {
    if pledge.covers.covers(gift) and every j in 0..i { not @pledges[j].covers.covers(gift) } {
      spec at_full_rate = gift.amount.units * pledge.pays / pledge.for_every
      result.units == min(at_full_rate, min(@cap.units, (pledge.per_gift else @cap).units))
    }
  }

  // A gift that was refunded in full is offered nothing.
  claim if gift.amount == 0 { result == 0 }

  pledge = @pledges.first_where(pledge => pledge.covers.covers(gift)) else return 0
  pledge.matching_for(gift.amount, min(@cap, pledge.per_gift else @cap))
}

fn Pledge.matching_for(self, given: Amount, most: Amount) -> Amount {
  claim result.units == min(most.units, given.units * @pays / @for_every)

  // A product that's too large to hold is certainly above `most`.
  min(most, given.mul_div(@pays, @for_every, :down) else most)
}

// All that's agreed before the first gift.
pub data Terms { projects: List<Name>, sponsors: List<Sponsor> = [], appeals: List<Appeal> = [] }

// True if no two things share a name, and each bonus is for a known appeal and project.
pub spec fn Terms.is_consistent(self) -> Bool {
  @projects.all_distinct(project => project)
    and @sponsors.all_distinct(sponsor => sponsor.name)
    and @appeals.all_distinct(appeal => appeal.name)
    and every sponsor in @sponsors { @allows_bonuses_of(sponsor) }
}

pub spec fn Terms.allows_bonuses_of(self, sponsor: Sponsor) -> Bool {
  sponsor.has_distinct_bonuses() and every bonus in sponsor.bonuses {
    @projects.has(bonus.project) and @appeals.any(appeal => appeal.name == bonus.appeal)
  }
}
