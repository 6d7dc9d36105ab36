// The address names the round, so that one can be bookmarked or sent to a friend.
import router
import ../game/rounds { RoundNumber }
import ../session
import ./saving

pub live named_round: RoundNumber? = RoundNumber.of((router.query("round") else "").to_int() else 0)

pub fn address_of(number: RoundNumber) -> Href { "?round={number}" }

task follow_address {
  restart on @named_round

  number = @named_round else return router.replace(address_of(session.round.number))
  saving.save_latest_round(number)
  if number != session.round.number { session.change_round(number) }
}
