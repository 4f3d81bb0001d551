table letter(category: Category) -> Str {
  :inbound    => "I"
  :passengers => "P"
  :ramp       => "R"
  :cabin      => "C"
  :fuel       => "F"
  :technical  => "T"
  :operations => "D"
  :airport    => "A"
  :other      => "X"
}

test "a code begins with its category's letter" {
  for cause in Cause.all { expect cause.code.starts_with(letter(cause.category)) }
}

fn offered(job: Job) -> Text {
  [of_lateness(job), of_overrun(job)]
    .map(list => list.map(it => it.code).join(" "))
    .join(" / ")
    .trim()
}

// If a cause were dropped from here, the saved reports that name it would be asked again.
test offered {
  :pushback           => "R7 A1 A2 A3 A4 X1 /"
  :loadsheet          => "D3 D4 X1 / D3 D4 X1"
  :boarding           => "P4 P3 A3 D4 X1 / P1 P2 P3 I4 X1"
  :bags               => "R1 R3 A4 X1 / R2 R4 R3 R5 X1"
  :inspection         => "T1 A4 X1 / T2 T3 X1"
  :cleaning           => "C1 A5 X1 / C2 C3 X1"
  :catering           => "C4 A5 A4 X1 / C5 A4 X1"
  :fueling            => "F1 F3 A4 X1 / F2 F3 A4 X1"
  :unloading          => "R1 R3 A4 X1 / R2 R3 A4 X1"
  :deboarding         => "A3 P4 X1 / P3 A3 X1"
  :loaders            => "R1 R2 A4 X1 /"
  :connecting_luggage => "I4 R6 A5 X1 /"
  :crew               => "D1 D2 I4 A5 X1 /"
  :inbound            => "I1 I2 I3 A2 X1 /"
}

fn offered_for_a_wait(awaited: Job) -> Text { of_wait(awaited).map(it => it.code).join(" ") }

test offered_for_a_wait {
  :inspection         => "T1 A4 T2 T3 X1"
  :cleaning           => "C1 A5 C2 C3 X1"
  :catering           => "C4 A5 C5 A4 X1"
  :fueling            => "F1 F2 F3 A4 X1"
  :loaders            => "R1 R2 A4 X1"
  :connecting_luggage => "I4 R6 A5 X1"
  :crew               => "D1 D2 I4 A5 X1"
}
