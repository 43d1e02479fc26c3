import ./samples { march }

fn message(refusal: Refusal) -> Text { "{refusal}" }

// The command's tests, in unwind/, have the other messages.
test message {
  :repeated_name("Kauri")           => "Kauri is listed twice"
  :unknown_appeal("Spring")         => "there's no appeal named Spring"
  :repeated_bonus("Kea", "Spring")  => "Kea has two bonuses for Spring that go to one project"
  :unknown_gift("G1")               => "no gift with the id G1 had been made by then"
  :nothing_left("G1")               => "there's nothing left of gift G1"
  :nothing_changed("G1")            => "this would leave gift G1 as it is"
  :out_of_order(march(1), march(2)) => "2027-03-01 is before the latest entry, on 2027-03-02"
  :too_large                        => "the amounts add up to more than can be counted"
}
