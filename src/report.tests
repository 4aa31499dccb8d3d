fn percent_of(part: u64, whole: u64) -> Text { percent(Nat.from_u64(part), Nat.from_u64(whole)) }

test percent_of {
  0, 7         => "0%"
  7, 7         => "100%"
  1, 3         => "33.3%"
  2, 3         => "66.7%"
  1, 2000      => "0.1%"
  1, 2001      => "<0.1%"
  9999, 10_000 => ">99.9%"
}

expect number(Nat.from_u64(10).pow(21)) == "1,000,000,000,000,000,000,000"
