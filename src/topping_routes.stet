// The routes by which the previous publisher tops the leader, or declines to.
import server/http { Request, Response, SignedIn }
import server/verbs { Verbs }
import ./accounts { read_for }
import ./offer { Offer }
import ./state { database }
import ./views { RoundView }

pub fn add_routes(edit router: http.Router<Text>) {
  router.read("GET /auctions/:id/topping", show)
  router.write("POST /auctions/:id/topping", top)
  router.write("POST /auctions/:id/topping/decline", decline)
}

fn show(caller: SignedIn<Text>, request: Request, id: Str) -> RoundView {
  read_for(caller, request, state => state.round_view(caller.id, id))
}

// An offer that falls short gets 200 too, since it's saved as the publisher's answer.
fn top(caller: SignedIn<Text>, request: Request, id: Str, offer: Offer) -> Response {
  database.write(request, caller, (state, tx) => {
    state.top(tx, id, offer)
    http.json_of(200, state.round_view(tx.user_id, id))
  })
}

fn decline(caller: SignedIn<Text>, request: Request, id: Str) -> Response {
  database.write(request, caller, (state, tx) => {
    state.decline_to_top(tx, id)
    http.json_of(200, state.round_view(tx.user_id, id))
  })
}
