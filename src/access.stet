// Who may see what. Routes get their rows from these functions, and don't test the caller
// themselves.
part of state

// A draft is its agent's alone. Once it's open, the publishers that it names can see it too.
fn viewer_ids(auction: Auction) -> List<Text> {
  claim every id: Text {
    result.has(id)
      == (id == auction.agent.id
        or (auction.stage is not :draft
          and (auction.setup.publishers.any(publisher => publisher.id == id)
            or auction.setup.topping?.holder.id == id)))
  }

  var ids: List<Text> = [auction.agent.id]
  if auction.stage is :draft { return ids }
  for publisher in auction.setup.publishers { ids.push(publisher.id) }
  if auction.setup.topping is some(right) { _ = ids.push_unique(right.holder.id) }
  ids
}

// An auction that's none of the user's business gets 404, as if it didn't exist.
fn State.visible_to(self, user_id: Str, id: Str) -> Auction {
  claim succeeds
    == (@auctions.row(id) is some(row)
      and (row.agent.id == user_id
        or (row.stage is not :draft
          and (row.invitee(user_id) is not none or row.is_right_holder(user_id)))))

  auction = error.found(@auctions.get(id))
  if not viewer_ids(auction).has(user_id) { fail error.not_found() }
  auction
}

fn State.run_by(self, user_id: Str, id: Str) -> Auction {
  auction = @visible_to(user_id, id)
  if auction.agent.id != user_id {
    fail error.forbidden("Only the auction's agent can do that.", code: "not_agent")
  }

  auction
}

fn is_approved(user_id: Str) -> Bool {
  match settings.Given<Agents>.get() {
    :everyone => true
    :only(ids) => ids.has(user_id)
  }
}

fn not_approved() -> error.Error {
  error.forbidden("Only an approved agent can do that.", code: "not_an_agent")
}

pub fn check_approved(user_id: Str) {
  if not is_approved(user_id) { fail not_approved() }
}

pub fn State.check_approved_for(self, user_id: Str, id: Str) {
  if is_approved(user_id) { return }
  _ = @visible_to(user_id, id)  // An auction that's hidden from the user still gets 404.
  fail not_approved()
}

fn State.invited_to(self, user_id: Str, id: Str) -> Auction {
  auction = @visible_to(user_id, id)
  if auction.invitee(user_id) is none {
    fail error.forbidden("Only an invited publisher has a sealed offer.", code: "not_invited")
  }

  auction
}

fn State.held_by(self, user_id: Str, id: Str) -> Auction {
  auction = @visible_to(user_id, id)
  if not auction.is_right_holder(user_id) {
    fail error.forbidden("Only the previous publisher has the right to top.", code: "no_right")
  }

  auction
}

pub fn State.terms(self, user_id: Str, id: Str) -> Terms { @visible_to(user_id, id).setup.terms }

pub fn State.own_offer(self, user_id: Str, id: Str) -> Offer {
  claim if succeeds { @offers.row((id, user_id))?.offer == result }

  _ = @invited_to(user_id, id)
  error.found(@offers.get((id, user_id))).offer
}

// Every sealed offer, in the order that they came in.
fn State.bids(self, id: Str, auction: Auction) -> List<Bid> {
  claim @are_all_bids(id, auction.setup.publishers, result)

  received = auction.setup.publishers.filter_map(publisher => {
    sealed = try @offers.get((id, publisher.id))
    (sealed.sequence, Bid { publisher, offer: sealed.offer })
  })

  received.sorted_by(((sequence, _)) => sequence[..]).map(((_, bid)) => bid)
}

spec fn State.are_all_bids(self, id: Str, publishers: [Party], bids: [Bid]) -> Bool {
  (every publisher in publishers {
    if @offers.row((id, publisher.id)) is not none {
      any bid in bids { bid.publisher == publisher }
    }
  })
    and (every bid in bids {
      publishers.has(bid.publisher) and @offers.row((id, bid.publisher.id))?.offer == bid.offer
    })
    and every j in 0..bids.size {
      every i in 0..j {
        @offers.row((id, bids[i].publisher.id)) is some(earlier)
          and @offers.row((id, bids[j].publisher.id)) is some(later)
          and not (later.sequence < earlier.sequence)
      }
    }
}

// This goes by the saved stage and not by the clock, which could be set back to let offers change.
pub fn State.opened_bids(self, user_id: Str, id: Str) -> List<Bid> {
  claim succeeds
    == (@auctions.row(id) is some(row)
      and row.agent.id == user_id
      and row.stage is not (:draft | :open))
  claim if succeeds {
    @auctions.row(id) is some(row) and @are_all_bids(id, row.setup.publishers, result)
  }

  auction = @run_by(user_id, id)
  if not auction.has_closed() {
    fail error.conflict("Offers are sealed until closing.", code: "sealed")
  }

  @bids(id, auction)
}

// The previous publisher sees the leading offer, but not whose it is.
pub fn State.round_view(self, user_id: Str, id: Str) -> RoundView {
  claim if succeeds {
    @auctions.row(id) is some(row)
      and row.stage is :topping(round)
      and result == RoundView(row.setup.terms, round)
      and (row.agent.id == user_id or row.setup.topping?.holder.id == user_id)
  }

  auction = @visible_to(user_id, id)
  if auction.agent.id != user_id { _ = @held_by(user_id, id) }
  RoundView(auction.setup.terms, auction.round())
}

// Publishers see all of the terms, but not each other's names.
pub fn State.auction_view(self, user_id: Str, id: Str) -> AuctionView {
  // The agent and the winner are told who won.
  claim if succeeds {
    @auctions.row(id) is some(row)
      and if row.agent.id == user_id or row.winner()?.id == user_id {
        result.winner == row.winner()?.name
      }
  }

  // Everyone sees the closing time as it is now, and the first one only if it was extended.
  claim if succeeds {
    @auctions.row(id) is some(row)
      and if row.extended_to is some(later) {
        result.terms.closes_at == later and result.extended_from == row.setup.terms.closes_at
      } else {
        result.terms.closes_at == row.setup.terms.closes_at and result.extended_from is none
      }
  }

  auction = @visible_to(user_id, id)
  is_agent = auction.agent.id == user_id
  publishers = auction.setup.publishers.filter(publisher => is_agent or publisher.id == user_id)
  AuctionView {
    id,
    agent: auction.agent.name,
    stage: views.stage_of(auction),
    extended_from: if auction.extended_to is none { none } else { auction.setup.terms.closes_at },
    terms: TermsView(auction),
    publishers: publishers.map(publisher => publisher.name),
    topping: auction.setup.topping.map(right => RightView {
      publisher: if is_agent or right.holder.id == user_id { right.holder.name } else { none },
      margin_percent: right.margin_percent,
      hours: right.hours,
    }),
    winner: if auction.winner() is some(winner) and (is_agent or winner.id == user_id) {
      winner.name
    } else {
      none
    },
  }
}

// The auctions that the user can see, with the latest closing first.
pub fn State.list_auctions(self, user_id: Str, cursor: Str, limit: Int) -> store.Page<Summary> {
  rows = @auctions.all_by(it => it.viewer).under(user_id).reversed()
  rows.page(cursor, limit, (id, auction) => Summary {
    id,
    agent: auction.agent.name,
    stage: views.stage_of(auction),
    title: auction.setup.terms.title,
    closes_at: auction.closes_at(),
  })
}
