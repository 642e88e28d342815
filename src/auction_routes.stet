// The routes by which an agent sets up an auction.
import codec
import json { Json }
import server/http { Created, Reply, Request, Response, SignedIn }
import server/verbs { Verbs }
import ./terms { Name }
import ./state { database }

pub fn add_routes(edit router: http.Router<Text>) { router.write("POST /auctions", create) }

data Draft is Json { title: Name }
data AuctionView is Json { id: Text, title: Text }

fn create(caller: SignedIn<Text>, request: Request, draft: Draft) -> Response {
  // An id from `tx.new_id()` holds a counter, which would show how busy the server has been.
  id = codec.hex(Random.bytes(16))
  database.write(request, caller, (state, tx) => {
    state.add_auction(tx, id, draft.title)
    Created(AuctionView { id, title: draft.title }).respond()
  })
}
