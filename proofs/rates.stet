// The arithmetic for comparing allowances that refill at different rates.

part of proved

// Whether `left / refill` buzzes are no more than `budget / fastest`.
spec fn is_within(left: Int, refill: Int, budget: Int, fastest: Int) -> Bool {
  opaque

  left * fastest <= budget * refill
}

proof fn spending(
  before: Int,
  after: Int,
  seconds: Int,
  buzzes: Int,
  refill: Int,
  budget: Int,
  fastest: Int,
) {
  require is_within(before, refill, budget, fastest), 1 <= fastest <= refill, seconds >= 0
  require after <= before + seconds - buzzes * refill
  claim is_within(after, refill, budget + seconds - buzzes * fastest, fastest)
}

proof fn carrying(before: Int, from: Int, after: Int, to: Int, budget: Int, fastest: Int) {
  require is_within(before, from, budget, fastest), from >= 1, to >= 1, fastest >= 1
  require after * from <= before * to
  claim is_within(after, to, budget, fastest)
}

proof fn whole_buzzes_carry(before: Int, from: Int, after: Int, to: Int, whole: Int) {
  require from >= 1, to >= 1, whole * from <= before, before * to < (after + 1) * from
  claim whole * to <= after
}
