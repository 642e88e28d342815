// The previous publisher's one chance to top the leader.
import error
import ./amounts { Money, Percent }
import ./auction { Bid, Party, ToppingRight }
import ./offer { Offer }
import ./terms { Terms }
import ./valuation { value_of }

pub type Answer = waiting | declined | lapsed | failed(Offer) | succeeded(Offer)

pub data Round { right: ToppingRight, leader: Bid, until: Moment, answer: Answer = :waiting }

// The least value that tops the leader's.
pub fn value_needed(leading: Money, margin: Percent) -> Money {
  claim every value: Money {
    (value >= result)
      == (value > leading
        and (value.units - leading.units) * 10_000 >= leading.units * margin.units)
  }

  extra = Int((i128(leading.units) * margin.units + 9999) / 10_000)
  leading + Money.units(max(extra, 1))
}

pub fn Round.value_needed(self, terms: Terms) -> Money {
  value_needed(value_of(terms, @leader.offer), @right.margin_percent)
}

// An offer that falls short uses up the chance. One that can't be valued doesn't.
pub fn Round.top(edit self, terms: Terms, take offer: Offer, now: Moment) {
  @check_is_waiting(now)
  offer.check_fits(terms)
  @answer = if value_of(terms, offer) >= @value_needed(terms) {
    :succeeded(offer)
  } else {
    :failed(offer)
  }
}

pub fn Round.decline(edit self, now: Moment) {
  @check_is_waiting(now)
  @answer = :declined
}

fn Round.check_is_waiting(self, now: Moment) {
  claim succeeds == (@answer is :waiting and now < @until)

  if @answer is not (:waiting | :lapsed) {
    fail error.conflict("The one chance to top has been used.", code: "already_answered")
  }

  if @answer is :lapsed or now >= @until {
    fail error.conflict("The time to top has run out.", code: "too_late")
  }
}

pub fn Round.winner(self) -> Party? {
  match @answer {
    :waiting => none
    :succeeded(_) => @right.holder
    :declined | :lapsed | :failed(_) => @leader.publisher
  }
}
