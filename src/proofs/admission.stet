// Facts about sums, for admission's claims.
part of admission

proof fn last_is_apart(plan: Plan, wanted: [Size]) {
  require wanted.size > 0

  spec last = wanted.size - 1
  claim served(plan, wanted) == served(plan, wanted[..last]) + min(plan.booked(last), wanted[last])
}

proof fn all_is_the_most(plan: Plan, wanted: [Size]) {
  claim served(plan, wanted) <= wanted.sum()
  claim has_all(plan, wanted) == (served(plan, wanted) == wanted.sum())

  if wanted.size > 0 { all_is_the_most(plan, wanted[..wanted.size - 1]) }
}

proof fn served_as_booked(plan: Plan, wanted: [Size], booked: [Size]) {
  require booked.size == wanted.size
  require every offer, total in booked { plan.booked(offer) == total and total <= wanted[offer] }
  claim served(plan, wanted) == booked.sum()
}

proof fn less_in_all(booked: [Size], wanted: [Size]) {
  require booked.size == wanted.size, booked != wanted
  require every offer, total in booked { total <= wanted[offer] }
  claim booked.sum() < wanted.sum()
}
