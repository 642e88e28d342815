// The routes by which a publisher seals an offer.
import server/http { Request, Response, SignedIn }
import server/verbs { Verbs }
import ./accounts { read_for }
import ./offer { Offer }
import ./state { State, database }
import ./valuation { Appraisal }
import ./views { OfferView }

pub fn add_routes(edit router: http.Router<Text>) {
  router.read("POST /auctions/:id/appraisal", appraise)
  router.write("PUT /auctions/:id/offer", seal)
  router.read("GET /auctions/:id/offer", show)
  router.write("DELETE /auctions/:id/offer", withdraw)
}

// Values an offer without making it.
fn appraise(caller: SignedIn<Text>, request: Request, id: Str, offer: Offer) -> Appraisal {
  read_for(caller, request, state => {
    terms = state.terms(caller.id, id)
    offer.check_fits(terms)
    valuation.appraise(terms, offer)
  })
}

fn seal(caller: SignedIn<Text>, request: Request, id: Str, offer: Offer) -> Response {
  database.write(request, caller, (state, tx) => {
    state.seal_offer(edit tx, id, offer)
    http.json_of(200, own_view(state, tx.user_id, id))
  })
}

fn show(caller: SignedIn<Text>, request: Request, id: Str) -> OfferView {
  read_for(caller, request, state => own_view(state, caller.id, id))
}

fn own_view(state: State, user_id: Str, id: Str) -> OfferView {
  OfferView(state.terms(user_id, id), state.own_offer(user_id, id))
}

fn withdraw(caller: SignedIn<Text>, request: Request, id: Str) -> Response {
  database.write(request, caller, (state, tx) => {
    state.withdraw_offer(tx, id)
    http.empty(204)
  })
}
