// A claim's share is the sum of its records in the batch. Every stage can balance and still leave a
// share that's wrong, if a claim has items of both signs and only some of them are rejected.
import ./balance { cents_in }
import ./ledger { of_claim }
import ./records { Record }

// `whole` is the claim as it was in the input.
pub data WrongShare { whole: Record, share: i128 }

pub spec fn share_of(whole: Record, batch: [Record]) -> Int {
  cents_in(of_claim(batch, whole.number))
}

pub spec fn has_right_share(whole: Record, batch: [Record]) -> Bool {
  share = share_of(whole, batch)
  0 <= share <= whole.cents or whole.cents <= share <= 0
}

// `found` has each claim whose share is wrong, in the input's order and with that share.
pub spec fn lists_wrong_shares(found: [WrongShare], claims: [Record], batch: [Record]) -> Bool {
  found.map(wrong => wrong.whole) == claims.filter(whole => not has_right_share(whole, batch))
    and every wrong in found { wrong.share == share_of(wrong.whole, batch) }
}

pub fn wrong_shares(claims: [Record], batch: [Record]) -> List<WrongShare> {
  claim lists_wrong_shares(result, claims, batch)

  var shares = Map<Text, i128>()
  for at, record in batch {
    invariant every number: Text {
      (shares.get(number) else 0) == cents_in(of_claim(batch[..at], number))
    }

    shares.get_or_insert(record.number, 0) += record.cents
  }

  var found = List<WrongShare>()
  for at, whole in claims {
    invariant lists_wrong_shares(found, claims[..at], batch)

    share = shares.get(whole.number) else 0
    if share < min(whole.cents, 0) or share > max(whole.cents, 0) {
      found.push(WrongShare { whole, share })
    }
  }

  found
}
