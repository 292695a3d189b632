test "each code stands for the case of the same name" {
  expect [sent, waiting, digested, expired].map(code => code.status().name)
    == ["sent", "waiting", "digested", "expired"]

  expect within_allowance.reason() == :within_allowance
  expect used_reserve.reason() == :used_reserve
  expect quiet_hours.reason() == :quiet_hours
  expect no_allowance.reason() == :no_allowance
  expect reserved_for_replies.reason() == :reserved_for_replies
  expect backing_off.reason() == :backing_off
  expect seen_in_app.reason() == :seen_in_app
  expect too_old.reason() == :too_old
  expect taken_back.reason() == :taken_back
  expect muted.reason() == :muted
}
