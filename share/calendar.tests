// The scenes only have news of days in January.
test month_and_day {
  Date { year: 2027, month: 3, day: 5 }   => "March 5"
  Date { year: 2027, month: 12, day: 31 } => "December 31"
}
