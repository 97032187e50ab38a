// Lemmas about the sums of a deal's shares.
part of shares

// Adding up a deal's shares wreck by wreck counts each of them once.
pub proof fn shared_once(shares: [Share], count: Int) {
  require every share in shares { share.wreck < count }
  claim range_list(0, count).sum(id => total_for(id, shares)) == shares.sum(share => share.amount)

  prove every share in shares {
    share.amount == range_list(0, count).sum(id => if share.wreck == id { share.amount } else { 0 })
  } by {
    one_of_range(share.wreck, share.amount, count)
  }

  sum_by_rows_or_columns(
    range_list(0, count),
    shares,
    (id, share) => if share.wreck == id { share.amount } else { 0 },
    id => total_for(id, shares),
    share => share.amount,
  )
}

proof fn one_of_range(wreck: Int, amount: Int, count: Int) {
  claim range_list(0, count).sum(id => if wreck == id { amount } else { 0 })
    == if 0 <= wreck < count { amount } else { 0 }
}
