// Holds the one session. A type's claims don't stop its var from being given an earlier copy, so
// every step of the game has to come through `advance`. Nothing else belongs in this file.
import ./address
import ./deal { deal }
import ./night
import ./session { Session }

var held = first_session(address.asked_number() else any_number())

pub live session = @held

fn first_session(number: Int) -> Session { Session(number, deal(number)) }

pub fn any_number() -> Int { 1 + Random.below(night.last_number) }

pub fn advance(take next: Session) {
  proved require next.can_follow(@held)
  proved require if next.phase == :dusk and not identical(next, @held) {
    identical(next.round.plan, deal(next.number))
  }

  @held = next
}
