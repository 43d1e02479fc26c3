// The reasons that a ledger refuses its terms or an entry.
import time { Date }
import ./money { Amount, show }
import ./terms { Name }

pub type Refusal =
  | repeated_name(Name)
  | unknown_project(Name)
  | unknown_appeal(Name)
  | hidden_pledge(sponsor: Name)
  | repeated_bonus(sponsor: Name, appeal: Name)
  | bonuses_beyond_cap(sponsor: Name)
  | repeated_gift(id: Name)
  | gift_from_sponsor(Name)
  | unknown_gift(id: Name)
  | nothing_left(id: Name)
  | not_a_reduction(id: Name, amount: Amount)
  | nothing_changed(id: Name)
  | unknown_sponsor(Name)
  | not_invoiced(sponsor: Name)
  | zero_amount
  | payment_beyond_cap(sponsor: Name, most: Amount)
  | refund_beyond_credit(sponsor: Name, most: Amount)
  | half_kept
  | kept_without_refund
  | out_of_order(date: Date, latest: Date)
  | too_large

Refusal is Shown {
  fn text(self) -> Text {
    match self {
      :repeated_name(name) => "{name} is listed twice"
      :unknown_project(name) => "there's no project named {name}"
      :unknown_appeal(name) => "there's no appeal named {name}"
      :hidden_pledge(sponsor) => "a pledge of {sponsor} can never apply, since an earlier one "
        + "covers all of its projects and days. Remove one, or list the narrower pledge first"
      :repeated_bonus(sponsor, appeal) =>
        "{sponsor} has two bonuses for {appeal} that go to one project"
      :bonuses_beyond_cap(sponsor) => "the bonuses of {sponsor} add up to more than its cap"
      :repeated_gift(id) => "another gift has the id {id}"
      :gift_from_sponsor(name) => "{name} is a sponsor, whose matching and bonuses are already "
        + "counted. If this is a separate gift, set is_public to false"
      :unknown_gift(id) => "no gift with the id {id} had been made by then"
      :nothing_left(id) => "there's nothing left of gift {id}"
      :not_a_reduction(id, amount) =>
        "gift {id} is only {show(amount)}. Enter any more as a new gift"
      :nothing_changed(id) => "this would leave gift {id} as it is"
      :unknown_sponsor(name) => "there's no sponsor named {name}"
      :not_invoiced(sponsor) => "{sponsor} isn't invoiced, so it pays as amounts fall due"
      :zero_amount => "the amount can't be zero"
      :payment_beyond_cap(sponsor, most) =>
        "{sponsor} can pay at most {show(most)} more within its cap"
      :refund_beyond_credit(sponsor, most) =>
        "{sponsor} can be refunded at most {show(most)}, which is its credit"
      :half_kept => "to keep credit, give both keep_for and gift"
      :kept_without_refund => "only a refund can be kept as a gift"
      :out_of_order(date, latest) => "{date} is before the latest entry, on {latest}"
      :too_large => "the amounts add up to more than can be counted"
    }
  }
}
