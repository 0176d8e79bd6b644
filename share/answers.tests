import ./samples { home_at, never_my_tenant, span_of, tenant }

fn past_home() -> Home { home_at("1 Oak", "2023-01", "2026-06") }
fn current_home() -> Home { home_at("2 Ash", "2026-05") }

expect compare(past_home(), never_my_tenant()) is :denied

test "an answer is confirmed if both of its dates are within a month" {
  answer = tenant(each("2022-12", "2023-01", "2023-02"), each("2026-05", "2026-06", "2026-07"))
  expect compare(past_home(), answer) is :confirmed
  expect compare(past_home(), tenant(each("2022-11", "2023-03"), "2026-06")) is :differs
  expect compare(past_home(), tenant("2023-01", each("2026-04", "2026-08"))) is :differs
}

test "still there matches only a current home, and a current home nothing else" {
  expect compare(current_home(), tenant("2026-04")) is :confirmed
  expect compare(current_home(), tenant("2026-07")) is :differs
  expect compare(current_home(), tenant("2026-05", "2027-01")) is :differs
  expect compare(past_home(), tenant("2023-01")) is :differs
}

fn backed(past: Answer, current: Answer = never_my_tenant()) -> Int {
  homes = [
    Answered { home: past_home(), answer: past },
    Answered { home: current_home(), answer: current },
  ]
  backed_months(homes, span_of("2025-02", "2027-01"))
}

expect backed_months([], span_of("2025-02", "2027-01")) == 0
expect backed(never_my_tenant()) == 0
expect backed(tenant("2023-04", "2026-06")) == 17
expect backed(tenant("2023-04", "2026-06"), current: tenant("2026-05")) == 24
expect backed(tenant("2023-03", "2026-02")) == 13

// An answer backs no month of another home, and none that its own adult didn't enter.
expect backed(tenant("2020-01")) == 17
expect backed(tenant("2026-07"), current: tenant("2025-02", "2026-04")) == 0
