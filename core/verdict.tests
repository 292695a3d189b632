const held = Verdict { status: codes.waiting, reason: codes.backing_off, at: 100 }

test "a sent notification stays sent" (ending: Ending, lifetime: Span) {
  sent = Verdict { status: codes.sent, reason: codes.used_reserve, at: 0 }
  expect sent.after(ending, lifetime, 0) == sent
}

test "a held notification waits, is digested or is seen" {
  expect held.after(Ending { status: codes.waiting, at: 149 }, 50, 0) == held
  expect held.after(Ending { status: codes.digested, at: 149 }, 50, 0)
    == Verdict { status: codes.digested, reason: codes.backing_off, at: 149 }
  expect held.after(Ending { status: codes.expired, at: 149 }, 50, 0)
    == Verdict { status: codes.expired, reason: codes.seen_in_app, at: 149 }
}

test "it's too old for anything that happens in the second that it expires" {
  ending = Ending { status: each(codes.waiting, codes.digested, codes.expired), at: 150 }
  expect held.after(ending, 50, 0)
    == Verdict { status: codes.expired, reason: codes.too_old, at: 150 }
}

test "it doesn't expire in an earlier batch's time" {
  expect held.after(Ending { status: codes.waiting, at: 900 }, 50, 800).at == 800
}
