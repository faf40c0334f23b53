// Proves that a customer's lists and downloads say nothing about other steel, even by a refusal or
// by where a page ends. Nothing calls this code.
import error
import ./access
import ./evidence
import ./listing { is_same_piece }
import ./paging { Paging }
import ./state { Sample, State }

// This doesn't use access.stet, or a mistake there would change the rule along with the code.
spec fn owns(state: State, customer: Text, piece_id: Text) -> Bool {
  state.pieces.row(piece_id)?.status is some(:delivered(owner)) and owner == customer
}

// Says that two mills have given this customer the same pieces, to which the same files apply. They
// may differ in all else.
spec fn look_alike(one: State, other: State, customer: Text) -> Bool {
  one.roles.row(customer) is some(:customer)
    and other.roles.row(customer) is some(:customer)
    and every id: Text {
      owns(one, customer, id) == owns(other, customer, id)
        and if owns(one, customer, id) { is_same_piece(one, other, id) }
    }
}

// So what's proved below of other steel also goes for any releases, even on the customer's own.
pub proof fn releases_make_no_difference(one: State, other: State, customer: Text) {
  require identical(other, State { ..one, releases: other.releases })
  require one.roles.row(customer) is some(:customer)
  claim look_alike(one, other, customer)

  prove every id: Text, sample: Sample {
    evidence.applies(one, sample, id) == evidence.applies(other, sample, id)
  }
}

type Outcome<T> = replied(T) | refused(error.Error)

fn outcome<T>(reply: fn() -> T fails error.Error) -> Outcome<T> {
  :replied(reply() catch refusal { return :refused(refusal) })
}

pub fn other_steel_changes_no_download(
  one: State,
  other: State,
  customer: Text,
  piece_id: Text,
  file_id: Text,
) -> ProofOnly<Bool> fails nothing {
  claim result

  first = outcome(() => access.report(one, customer, piece_id, file_id))
  second = outcome(() => access.report(other, customer, piece_id, file_id))
  proof_only(if look_alike(one, other, customer) { identical(first, second) })
}

pub fn other_steel_changes_no_list(
  one: State,
  other: State,
  customer: Text,
  piece_id: Text,
  wanted: Paging,
) -> ProofOnly<Bool> fails nothing {
  claim result

  first = outcome(() => listing.files(one, customer, piece_id, wanted))
  second = outcome(() => listing.files(other, customer, piece_id, wanted))
  proof if is_same_piece(one, other, piece_id)
      and first is :replied(page)
      and second is :replied(twin) {
    listing.pages_agree(one, other, piece_id, wanted, page, twin)
  }

  proof_only(if look_alike(one, other, customer) { identical(first, second) })
}
