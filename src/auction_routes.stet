// The routes that set up an auction, and show it.
import codec
import error
import json { Json }
import server/http { Created, Reply, Request, Response, SignedIn }
import server/saved_state { Tx }
import server/verbs { Verbs }
import ./accounts { read_for }
import ./amounts { Percent }
import ./auction { Hours, Party, Setup, ToppingRight }
import ./state { check_approved, database }
import ./terms { Name, Terms }
import ./views { AuctionView, Summary }

pub fn add_routes(edit router: http.Router<Text>) {
  router.read("GET /auctions", list)
  router.write("POST /auctions", create)
  router.read("GET /auctions/:id", show)
  router.write("PUT /auctions/:id", replace_draft)
  router.write("DELETE /auctions/:id", remove_draft)
  router.write("POST /auctions/:id/open", open)
  router.write("POST /auctions/:id/extend", extend)
}

type PageSize = Int where 1 <= it <= 200
data Wanted is http.Query { from: Text = "", limit: PageSize = 50 }
data Listing is Json { auctions: List<Summary>, next: Text? }

fn list(caller: SignedIn<Text>, request: Request, wanted: Wanted) -> Listing {
  read_for(caller, request, state => {
    page = state.list_auctions(caller.id, wanted.from, wanted.limit)
    Listing { auctions: page.items, next: page.next }
  })
}

fn show(caller: SignedIn<Text>, request: Request, id: Str) -> AuctionView {
  read_for(caller, request, state => state.auction_view(caller.id, id))
}

// A Setup as the agent writes it, with the names of accounts.
data Draft is Json { terms: Terms, publishers: Invited, topping: DraftRight? }
data DraftRight { publisher: Name, margin_percent: Percent, hours: Hours }
type Invited = List<Name> where 1 <= it.size <= 50, "must be 1 to 50 names"

fn Draft.setup(self, tx: Tx) -> Setup {
  var publishers = List<Party>(), topping: ToppingRight? = none
  for name in @publishers {
    _ = publishers.push_unique(find_publisher(tx, name, "publishers"))
  }

  if @topping is some(right) {
    holder = find_publisher(tx, right.publisher, "topping.publisher")
    topping = ToppingRight { holder, margin_percent: right.margin_percent, hours: right.hours }
  }

  Setup { terms: @terms, publishers, topping }
}

fn find_publisher(tx: Tx, name: Str, field: Str) -> Party {
  member = error.check_field(
    field,
    tx.members.by_name(name),
    "must name an account that exists, and not be an email address",
  )
  error.check(
    member.id != tx.user_id,
    "An agent can't bid in their own auction.",
    code: "own_auction",
  )
  Party { id: member.id, name: member.name }
}

fn create(caller: SignedIn<Text>, request: Request, draft: Draft) -> Response {
  // An id from `tx.new_id()` holds a counter, which would show how busy the server has been.
  id = codec.hex(Random.bytes(16))
  database.write(request, caller, (state, tx) => {
    check_approved(tx.user_id)
    state.add_draft(tx, id, draft.setup(tx))
    Created(state.auction_view(tx.user_id, id)).respond()
  })
}

fn replace_draft(caller: SignedIn<Text>, request: Request, id: Str, draft: Draft) -> Response {
  database.write(request, caller, (state, tx) => {
    state.check_approved_for(tx.user_id, id)
    state.replace_draft(tx, id, draft.setup(tx))
    http.json_of(200, state.auction_view(tx.user_id, id))
  })
}

fn remove_draft(caller: SignedIn<Text>, request: Request, id: Str) -> Response {
  database.write(request, caller, (state, tx) => {
    state.remove_draft(tx, id)
    http.empty(204)
  })
}

fn open(caller: SignedIn<Text>, request: Request, id: Str) -> Response {
  database.write(request, caller, (state, tx) => {
    state.check_approved_for(tx.user_id, id)
    state.open(tx, id)
    http.json_of(200, state.auction_view(tx.user_id, id))
  })
}

data Extension is Json { closes_at: Moment }

fn extend(caller: SignedIn<Text>, request: Request, id: Str, extension: Extension) -> Response {
  database.write(request, caller, (state, tx) => {
    state.extend(tx, id, extension.closes_at)
    http.json_of(200, state.auction_view(tx.user_id, id))
  })
}
