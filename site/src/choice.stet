// What a resident goes by as they pledge or sign, whether the letter is unsent or open.
import ../../share/groups { Needed }
import ../../src/board { Letter }
import ../../src/letter { Wording }
import ../../src/pledging { Terms }
import ../../src/progress { Progress }

// An open letter has `named` signers so far.
pub type Stage = unsent | open(named: Int)

// A pledge is `doubled` if another account has put its maker's name and lot on the letter.
pub type OwnPledge = not_made | standing(Needed) | doubled(Needed)

pub data Choice {
  id: Text,
  wording: Wording,
  stage: Stage,
  progress: Progress,
  own: OwnPledge,
  is_met: Bool,
}

// It's none if they have nothing to choose, as for the owner, for a signer, and once the letter has
// closed.
pub fn choice_on(letter: Letter) -> Choice? {
  match letter {
    :unsent(notice) => Choice {
      id: notice.id,
      wording: notice.wording,
      stage: :unsent,
      progress: notice.progress.value,
      own: try own_pledge(notice.progress.value.my_number, false),
      is_met: notice.may_send,
    }
    :sent(signed, some(gathering)) if not signed.is_signed_by_me => Choice {
      id: signed.id,
      wording: signed.wording,
      stage: :open(signed.signatures.size),
      progress: gathering.progress.value,
      own: try own_pledge(gathering.progress.value.my_number, signed.has_my_name),
      is_met: gathering.may_add,
    }
    :sent(_, _) => none
  }
}

// It's none if they can't make a pledge, and have none to take back.
fn own_pledge(my_number: Needed?, has_my_name: Bool) -> OwnPledge? {
  match (my_number, has_my_name) {
    (none, false) => OwnPledge.not_made
    (none, true) => none
    (some(needed), false) => OwnPledge.standing(needed)
    (some(needed), true) => OwnPledge.doubled(needed)
  }
}

pub fn Choice.terms(self) -> Terms {
  Terms {
    id: @id,
    wording: @wording,
    my_number: @progress.my_number,
    my_take_backs: @progress.my_take_backs,
  }
}
