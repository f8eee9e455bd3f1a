// Why a bill stays right as it's put together and sorted.
part of upkeep

proof fn bills_join(fees: [Fee], theirs: [Fee], ad: Commercial, cast: [Text], at: Int, day: Int) {
  require 0 <= at < cast.size, can_cast(ad.accounts, cast), is_bill(fees, ad, cast[..at], day)
  require lists_all(theirs, cast[at], ad.accounts[cast[at]], day), has_no_repeats(theirs)
  require every fee in theirs {
    fee.performer == cast[at] and fee.is_owed_to(ad.accounts[cast[at]], day)
  }

  claim is_bill(fees + theirs, ad, cast[..at + 1], day)
}

proof fn bill_has_any_order(fees: [Fee], others: [Fee], ad: Commercial, cast: [Text], day: Int) {
  require is_permutation(fees, others), is_bill(others, ad, cast, day)

  claim is_bill(fees, ad, cast, day)
}
