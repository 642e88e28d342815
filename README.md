# Best Offers for a Book

This is an HTTP service for a literary agent who is selling a book. Publishers make sealed offers, and the service works out what each one is worth to the author under the agent's forecast of sales. It names the best offer, shows the sales at which another would be better, and gives the author's previous publisher one chance to beat it.

## How an auction works
The agent writes the **terms**. They give the closing time, the book's list price and a forecast:
- The **territories** are the markets, each with its share of the sales and an **unsold value**, which is what the agent expects from selling it separately.
- The **statements** are the days on which royalties are paid, each for a share of the sales.
- The **scenarios** are the numbers of copies that the book might sell, each with its chance.
- The **discount** is the yearly rate by which money that's paid later counts for less.

An auction starts as a **draft**, which only the agent sees. **Opening** it lets the invited publishers in, and freezes everything but the closing time.

Each publisher may then **seal** one offer, which nobody else can see before closing. An offer names the territories that it takes. It has an **advance**, which is money that's paid ahead of royalties in dated **installments**, and a **scale** of royalty rates, whose **tiers** rise with sales. Royalties first pay off the advance. Once they have, the book has **earned out**, and further royalties go to the author.

An offer's **value** is what the author can expect from it as of the closing day, together with whatever it leaves unsold. An **appraisal** shows that value and the figures behind it. At closing, the offer with the highest value is the **leader**, and a tie goes to the earlier offer. With no offers, the book is unsold.

The agent may give the author's previous publisher the right to **top**. Unless that publisher already leads, they then get a **round** of some hours, in which they see the leading offer and may make one offer of their own. It wins if its value beats the leader's by an agreed percentage, called the **margin**. If it falls short, or they decline, or the time runs out, the leader wins.

## Your first auction
Build and start the server. The first build takes a few minutes.

    stet build
    tmp/main    # serves http://127.0.0.1:8080, and keeps its data in data/

Then paste this into another terminal. It takes about ten seconds, and needs bash, curl 7.82 or later, jq and GNU date. It makes four accounts, so it runs once on each data folder.

```sh
api=127.0.0.1:8080
join() { curl -s $api/join --json '{"name": "'$1'", "password": "a long password"}' | jq -r .token; }
as() { curl -s -H "Authorization: Bearer $1" -X $2 $api$3 ${4:+--json "$4"}; }
agent=$(join agent) ash=$(join ash) birch=$(join birch) prior=$(join prior)

closes_at=$(date -u -d '+10 seconds' +%FT%TZ)
day() { date -u -d "$closes_at +$1 days" +%F; }  # the date that many days after closing

# The agent invites ash and birch, gives prior the right to top, and opens the auction.
auction=/auctions/$(as $agent POST /auctions '{
  "terms": {
    "title": "Tides", "closes_at": "'$closes_at'",
    "currency": "USD", "list_price": 20, "discount_percent": 5,
    "territories": [{"name": "US", "sales_percent": 75, "unsold_value": 20000},
                    {"name": "UK", "sales_percent": 25, "unsold_value": 8000}],
    "statements": [{"date": "'$(day 365)'", "sales_percent": 60},
                   {"date": "'$(day 730)'", "sales_percent": 40}],
    "scenarios": [{"name": "quiet", "copies": 10000, "chance_percent": 70},
                  {"name": "hit", "copies": 100000, "chance_percent": 30}]
  },
  "publishers": ["ash", "birch"],
  "topping": {"publisher": "prior", "margin_percent": 10, "hours": 48}
}' | jq -r .id)
as $agent POST $auction/open | jq -c '{stage}'

# Each seals an offer: an advance in one installment, territories, and the rate above 20,000 copies.
offer() {
  echo '{"advance": '$1', "installments": [{"date": "'$(day 0)'", "amount": '$1'}], "territories": '$2',
    "royalties": [{"above": 0, "percent": 10}, {"above": 20000, "percent": '$3'}]}'
}
as $ash PUT $auction/offer "$(offer 50000 '["US"]' 11)" | jq -c '{ash: .appraisal.value}'
as $birch PUT $auction/offer "$(offer 30000 '["US", "UK"]' 15)" | jq -c '{birch: .appraisal.value}'

# After closing, the agent compares the offers, and prior tops the leader.
sleep 11
as $agent GET $auction/comparison | jq -c '.lead_by_sales[]'
as $prior GET $auction/topping | jq -c '{value_needed}'
as $prior POST $auction/topping "$(offer 45000 '["US", "UK"]' 15)" | jq -c '{answer}'
as $agent GET $auction | jq -c '{winner}'
```

It prints this:

```text
{"stage":"open"}
{"ash":88816.32}
{"birch":99795.91}
{"from_copies":0,"through_copies":26918,"publisher":"ash"}
{"from_copies":26919,"through_copies":100000,"publisher":"birch"}
{"value_needed":109775.51}
{"answer":"succeeded"}
{"winner":"prior"}
```

Ash has the larger advance, and is the better offer if the book sells up to 26,918 copies. But birch is worth more over the two scenarios, so birch leads. Prior needs a value that's 10% above birch's, and wins by offering birch's rates with a larger advance.

In a real auction, publishers need accounts before they're invited, and the agent needs to be approved, as "Approving agents" explains. The service sends no notices, so people look at the auction to see how it stands.

Anyone can take any free name, so confirm each name with its publisher. Names can also look alike: `аsh`, with a Cyrillic first letter, can join beside `ash` and be invited. Checking by eye won't show the difference, so copy the name from a message that you know is the publisher's.

## How an offer is valued
Every offer, a topping offer included, is valued in the same way.
- A scenario's `copies` are the book's sales everywhere. The publisher sells the share of them that's in its territories, spread over the royalty `statements`.
- Each copy earns its own tier's `percent` of the list price. A tier `above` 20,000 starts with copy 20,001.
- With formats, each has its `sales_percent` of those copies, which climb its own scale alone. On the `list` basis a rate is of the format's list price, and on `net` it's of `net_percent` of that price. A format that's left out earns nothing.
- Royalties, of all the formats together, first pay off the whole advance. Each statement then pays the author what's new beyond it.
- The installments add up to the advance. They and the royalties are discounted to the closing day in UTC that the auction opened with, at `discount_percent` a year.
- The `unsold_value` of each territory that the offer leaves out is added. So is that of each format that it leaves out, times the share of sales in its territories.
- The offer's `value` is the average of that over the scenarios, weighted by `chance_percent`, and rounded down to a cent.

An installment may fall on that closing day, or up to 3,650 days after it. Any other date gets 400 `installment_out_of_range`, in an appraisal, a sealed offer or a top. Offers that were saved before this limit keep their dates, values and places. A statement may fall up to 100 years after that day.

## An auction with formats
A **format** is an edition with a price of its own, such as hardcover or audio. Terms may have 1 to 8 `formats` in place of `list_price`. An offer then lists the `formats` that it takes, in place of `royalties`, each with its own scale. A rate's `basis` is the `list` price, or the `net` share of it that the publisher receives. This goes on from the example above, and values an offer for the US that leaves audio to the author.

```sh
closes_at=$(date -u -d '+1 hour' +%FT%TZ)
auction=/auctions/$(as $agent POST /auctions '{
  "terms": {
    "title": "Tides", "closes_at": "'$closes_at'",
    "currency": "USD", "discount_percent": 0,
    "formats": [
      {"name": "hardcover", "list_price": 28, "net_percent": 50, "sales_percent": 40, "unsold_value": 10000},
      {"name": "paperback", "list_price": 18, "net_percent": 50, "sales_percent": 30, "unsold_value": 5000},
      {"name": "ebook", "list_price": 12, "net_percent": 70, "sales_percent": 20, "unsold_value": 4000},
      {"name": "audio", "list_price": 25, "net_percent": 40, "sales_percent": 10, "unsold_value": 12000}],
    "territories": [{"name": "US", "sales_percent": 75, "unsold_value": 20000},
                    {"name": "UK", "sales_percent": 25, "unsold_value": 8000}],
    "statements": [{"date": "'$(day 365)'", "sales_percent": 60},
                   {"date": "'$(day 730)'", "sales_percent": 40}],
    "scenarios": [{"name": "quiet", "copies": 10000, "chance_percent": 70},
                  {"name": "hit", "copies": 100000, "chance_percent": 30}]
  },
  "publishers": ["ash", "birch"]
}' | jq -r .id)
as $agent POST $auction/open | jq -c '{stage}'

as $birch PUT $auction/offer '{
  "advance": 40000, "installments": [{"date": "'$(day 0)'", "amount": 40000}],
  "territories": ["US"],
  "formats": [
    {"name": "hardcover", "basis": "list", "royalties": [
      {"above": 0, "percent": 10}, {"above": 5000, "percent": 12.5}, {"above": 10000, "percent": 15}]},
    {"name": "paperback", "basis": "list", "royalties": [{"above": 0, "percent": 7.5}]},
    {"name": "ebook", "basis": "net", "royalties": [{"above": 0, "percent": 25}]}]
}' | jq -c '.appraisal | .value, .unsold_value, .scenarios[1].formats[]'
```

It's worth 98,212.50. Of that, 17,000 is unsold: 8,000 for the UK, and 75% of 12,000 for audio. In the hit, the three formats earn 115,500, 30,375 and 31,500.

A format that isn't the auction's gets 400 `unknown_format`, and `royalties` in an auction with formats gets 400 `formats_required`.

## Extending the closing time
Until an auction closes, its agent can move the closing time later. This gives the auction above three more hours, and prints its new closing time and its first one.

```sh
as $agent POST $auction/extend '{"closes_at": "'$(date -u -d "$closes_at +3 hours" +%FT%TZ)'"}' |
  jq '.terms.closes_at, .extended_from'
```

Publishers can seal, replace and withdraw offers until the new time. Those already sealed stay, and keep their place in a tie. Everyone who takes part sees the new time as `closes_at`, in the terms and in their list, and the auction shows the time that it opened with as `extended_from`. Nobody is notified, so tell the publishers yourself.

You can extend again, up to 30 days (720 hours) after `extended_from`. A time that's past that, or no later than the current one, gets 400 `bad_extension`. A draft gets 409 `not_open`, and from the closing time on it's 409 `closed`.

An extension changes no offer's value. Money is still discounted to the day of `extended_from`, and installments may still fall on that day or in the 3,650 days after it. **Publishers: in an extended auction, date money that's due on signing the day of `extended_from`.** If it's dated the new closing day, it's discounted for the days between, and can lose to a smaller sum.

## Routes
`POST /join` and `POST /login` take a `name` and a `password`, and return the bearer token that the routes below need. `POST /logout` ends it, and `POST /password` ends all of the account's. An error has a code in `error`, and a `message`.

To make a write to an auction safe to retry, send an `idempotency-key` header. A repeat under the same key within a day isn't done again, and gets the first reply. But when the server is short of memory, it may not keep a large reply, and the repeat then gets 409 `already_done`. That means that the first write was saved, so read the auction or the offer to see it.

| Route | Who | What it does |
|-|-|-|
| `POST /auctions` | an approved account, which becomes its agent | Saves a draft. `topping` is optional |
| `GET /auctions?limit=&from=` | anyone | Lists their auctions, with the latest closing first. A page has 50, or a `limit` of 1 to 200. Pass a page's `next` as `from` |
| `GET /auctions/:id` | all who take part | Shows the terms, the `winner` and the `stage`: draft, open, topping, sold or unsold |
| `PUT`, `DELETE /auctions/:id` | the agent, who needs approval to `PUT` | Replaces or removes a draft |
| `POST /auctions/:id/open` | the agent, if approved | Freezes the terms, and lets the publishers in. Gets 409 `too_early` if the closing time is more than 180 days (4,320 hours) away, and the draft stays |
| `POST /auctions/:id/extend` | the agent | Moves an open auction's `closes_at` later |
| `POST /auctions/:id/appraisal` | all who take part | Values an offer without making it |
| `PUT`, `GET`, `DELETE /auctions/:id/offer` | an invited publisher | Seals, shows or withdraws their own offer |
| `GET /auctions/:id/comparison` | the agent, after closing | Ranks the sealed offers, and shows who leads in each scenario and at each level of sales |
| `GET /auctions/:id/topping` | the agent or the previous publisher | Shows the leading offer, the `value_needed`, the deadline and the `answer` |
| `POST /auctions/:id/topping` | the previous publisher | Makes their one topping offer |
| `POST /auctions/:id/topping/decline` | the previous publisher | Gives up the chance |

NOTES.md has the finer rules, such as the limits on sizes and which refusal comes first.

## Changing a password
`POST /password` takes `old_password` and `new_password` from any account that's logged in, and replies as a login does, with a new token. Every earlier token of that account then gets 401, as does a login with the old password. The account keeps its name, approval, auctions and offers. Change it as soon as someone who knew it leaves, since until then they can change it too. Check your offers afterward.

A wrong old password gets 403 `bad_password`, and guessing is slowed, as at login. A new one that joining would refuse gets 400. A refusal changes nothing. If the reply is lost, try logging in with the new password.

Nobody can reset a password, not even whoever runs the server. So an account is lost for good if its password is forgotten, or someone else changes it first.

## What's proved
A proof holds for every input, where a test tries only some. The compiler checks each of the proofs below.

These are proved of every change that the server can save, and are also checked at each one (src/state.stet and src/rules.stet):
- Only an approved account can create, replace or open a draft. Approval is asked for by no other route, and not when a deadline passes.
- No auction opens more than 180 days before its closing time.
- Only its invited publisher can change an offer, and only before closing.
- No offer is sealed, and no top is taken, with an installment more than 3,650 days after the closing day that the auction opened with.
- The terms that offers are valued under, including the day that they're discounted to and the kind of discounting, never change once offers are open. Nor do the invitations and the right to top.
- Once an auction has opened, only its agent can move its closing time, only later, and to at most 30 days after the one that it opened with.
- An auction can't close before its closing time, or be extended from then on. Once it's saved as closed, it never opens again.
- The leader is the sealed offer with the highest value. Each offer is stamped with its place in line as it's saved, and a tie goes to the earlier stamp.
- A previous publisher who has the right to top gets a round, with the agreed margin and hours, unless their own offer leads or there are no offers. Only they can answer, once, and in time.
- A topping offer succeeds exactly when its value beats the leader's by the margin, under the same valuation.
- A result never changes.

These are proved of the functions that open and extend an auction:
- Once approval has been checked, opening succeeds just when a draft's agent asks, in the 180 days before its closing time.
- Extending succeeds just when the auction's agent asks, while it's open and before its closing time, for a later time within the 30 days. The auction then takes offers until that time, and is due to close at it.

These are proved of the valuation, for all terms and offers:
- An offer's value is exactly what "How an offer is valued" says, with every installment, statement, format, unsold territory and chance. It's rounded down to a cent once. The same goes for each figure in an appraisal, which lists just the formats that are taken, in the order of the terms. src/formula.stet is that section as a formula.
- Discounting loses nothing: what a payment is worth at closing, with its interest, comes back to exactly that payment. The exception is an auction that opened before values became exact, whose discount factors are cut to nine places (see "Upgrading").
- Each further copy earns exactly its own tier's rate, and changes nothing that earlier copies earned. A format's tier depends only on its own sales.
- Each format in each territory counts once, as royalties or as unsold. So if a copy were worth the same either way, the total would be the same whichever formats and territories an offer took.
- By each statement, the author has been paid just what all the formats together have earned beyond the whole advance, and no payment is negative.
- At any sales, an offer is worth no more than its unsold territories and formats plus the greater of its advance and its royalties. At a discount of 0% it's worth just that.
- A later day's discount never makes money worth more.
- Each copy adds at least as much value as the one before it.

These are proved of the functions behind the comparison:
- The agent gets every sealed offer of that auction and no other, in the order of their stamps. Anyone else is refused, and so is the agent before closing.
- The ranking has just those offers, with the highest value first, and the earlier stamp first in a tie.
- The publisher that's named for a scenario, or for a stretch of sales, leads at every number of copies in it, and a tie goes to the earlier offer. This goes by exact amounts, where the ranking goes by whole cents. The stretches run without a gap from no sales to the highest scenario's.

These are proved of the functions that show a user an auction, its terms, their own offer, the sealed offers or the topping round, and of their refusals too (src/secrecy.stet):
- Someone who takes no part in an auction can't tell that it exists, and asking about one auction reveals nothing of another. Only its agent takes part in a draft.
- Before closing, only its publisher can see a sealed offer, or tell that there is one. After closing the agent can too, and the previous publisher sees the leading offer, but not whose it is.
- A publisher learns only their own offer, the agent, the terms, any extension, the stage, the margin and hours, and whether they themselves are invited, may top or have won. The previous publisher also sees their round. So other publishers' names, topping offers and wins stay hidden, though the stage can hint at who won (see NOTES.md).

These are proved of what those functions show:
- An auction shows its current closing time. It shows the one that it opened with as `extended_from` if it was extended, and otherwise has none.
- The agent and the winner are given the winner's name.
- A round shows the leading offer, the deadline, and whether it's waiting or the top succeeded. Its `value_needed` is the least value that would succeed.

The proofs stop at those functions, and are about calls that return. They take the store's word for what it saves, and say nothing of how long a reply takes. Sealing doesn't hide offers from whoever can read the server's data folder.

Every rule about time goes by the server's clock. One that jumps ahead can close an auction early, and for good. One that's set back before the server has saved a closing lets offers and extensions in again, and the same goes for the deadline to top.

## What's only tested
- That each route passes on the real caller and what they sent, and replies with what those functions return.
- That the list of auctions and the replies to writes keep the secrets too. Two worlds that differ in a sealed offer, a topping offer, the other publishers or the winner have to look the same to everyone who mustn't know.
- That a publisher who's named twice is invited once, and so is ranked once.
- That a later offer has a later stamp. It's proved that saving an offer stamps it with a new id from the store, whose order is tested across a restart with the clock set back.
- That the formula means what the spec does. Values are compared with hand-worked cases, to the cent with an exact model at every size that the limits allow, and to about a cent with one that sells a copy at a time. The exact model works out its own discounts, and a nine-place one is compared with the true fraction.
- That an auction which opened before values became exact keeps its figures, and that an old draft gets exact ones. The tests start on data that the older build wrote.
- That what was saved before formats or extensions gives the same replies, and that an open auction from then can be extended, on data that the older builds wrote.
- That an appraisal is refused for an installment past day 3,650, and that offers and tops which an older build saved with one keep their replies and their places.
- That an auction which an older build opened more than 180 days before closing runs on.
- That an extension keeps the sealed offers and their order, that the list shows the new time and is ordered by it, that the rest of the terms are shown as they were written, and which refusal comes first.
- Who is approved, given `AGENTS`, `HOST` and `HOSTS`, and that an agent who loses approval keeps their drafts and auctions.
- That with the settings in "Behind a proxy", one address's wrong passwords don't stop another's logins. The test sends the headers itself, with no real proxy.
- That the list of auctions comes in pages, that a repeated write gets its first reply, and that the usual refusals have the right codes.
- That every new account can be invited by its name.
- That a new password shuts out the old one and every earlier token, also across a crash and on an older build's data. Stet's library keeps the accounts and sessions.
- That good requests are accepted, and deadlines are acted on.
- That what's acknowledged survives crashes and disk faults, and that the largest auction works on the built server, with its comparison in two seconds at most, or five with formats. That one changes its leader over 100,000 times.
- That `1G` holds one agent's 10,000 largest drafts, and an offer after them. The rest of "Memory" was measured by hand, but for the 77% and the refusal of large requests, which are the library's stated limits.

## What's checked at run time
- An agent's limit of 10,000 auctions, at each change.
- The other limits in NOTES.md, and that percentages and installments add up, rates rise and an offer fits the terms and their formats, as each request comes in. The proofs rely on those checks.
- That a draft is valued exactly.
- Overflow, which those limits keep amounts well short of.

## Running a server
This section is for whoever runs the server. It's set up by environment variables:

| Variable | What it sets |
|-|-|
| `HOST` and `PORT` | Where it listens, which is 127.0.0.1:8080 by default |
| `DATA` | The folder for its data, which is data/ by default |
| `AGENTS` | Who may start an auction. See "Approving agents" |
| `HOSTS` and `STET_BEHIND_PROXY` | How others reach it. See "Behind a proxy" |
| `STET_MEMORY` | How much memory it may use. See "Memory" |

### Approving agents
Only an approved account may create, replace or open a draft. `AGENTS` lists them by name, as in `AGENTS="Ann Lee, bo"`. Spaces around a name are ignored, and so is case, as at login. A name with a comma can't be listed, so such an agent needs another account. An empty list approves nobody.

Without `AGENTS`, everyone is approved if the server listens on loopback and has no `HOSTS`. On any other server, nobody is. So if a proxy or a tunnel lets others reach a loopback server, set one of the two.

To approve the first agent, or any other:
1. Start the server without their name in `AGENTS`, since it won't start if a listed name has no account.
2. Have them join, and confirm with them that the account is theirs. Anyone can take a free name.
3. Add the name to `AGENTS`, and restart.

Approval is needed for nothing else. An agent who's taken off the list can still read and delete their drafts, and their opened auctions run to the end, and can be extended.

An account that isn't approved can still make the server store:
- The account itself, and up to 20 sessions. One address may open 600 accounts at once, and 600 more each hour. There's no limit on the total.
- One sealed offer in each auction that it's invited to, and one answer in each where it may top.
- For a day, the reply to each of its writes that succeeds and has an `idempotency-key`, up to 100,000 of them. The reply to the largest offer is 75 KB, and to the largest top 150 KB. If the names in the terms are made of characters that JSON escapes, those grow to about 360 KB and 720 KB. Once memory is 70% full, an account that has 1,000 keys gets no more.
- The drafts and auctions that it made while it was approved, or before approval was needed, and a new closing time for each that's open. Only that account can delete its drafts.

### Behind a proxy
The server speaks plain HTTP, so put it behind a proxy that handles TLS, and start it like this:

    STET_BEHIND_PROXY=https HOSTS=books.example AGENTS=agent tmp/main

- `STET_BEHIND_PROXY=https` has the server take each caller's address from the proxy. Without it, everyone counts as the proxy, and a stranger's wrong passwords get a publisher's logins refused with 429. Write `http` if callers reach the proxy without TLS.
- `HOSTS` is the public name. Any other name with a dot gets 421.
- `AGENTS` is as in "Approving agents", so leave it out until those accounts exist.

The proxy has to:
- Put the caller's address at the end of `X-Forwarded-For`, on every request. The server goes by the last entry, so a proxy that only passes on the caller's own header lets them pose as any address. If the header is missing, everyone counts as the proxy again, and the log says so once.
- Pass on `Host`, `Authorization` and `Idempotency-Key` unchanged.
- Take bodies of up to 256 KiB, and wait 60 seconds for a reply.

Keep the server's own port out of callers' reach. By default it listens on loopback. For a proxy on another machine, set `HOST` to a private address. The header is only believed from loopback or a private address, so for a proxy at a public one, write `https,1,public`, and let nothing else through the firewall. For two proxies that each add to the header, write `https,2`.

Guesses from about twenty addresses at once can still get a name's logins refused, though tokens go on working.

### Memory
The server keeps all of its data in memory. `STET_MEMORY` sets its limit, which is otherwise the container's or the machine's. This is enough for one agent's whole quota:

    STET_MEMORY=1G tmp/main

The data may fill three quarters of the limit. These are measured, with drafts that have every list and name at its largest:

| One agent's 10,000 largest drafts | The server uses | A limit that holds them |
|-|-|-|
| Saved without an `idempotency-key` | 460 MB, of which 440 is drafts | `640M`, with little to spare. `608M` is too little, and `256M` holds about 3,900 |
| Each saved with one, whose reply is kept for a day | 890 MB, or 1,270 if the names are ones that JSON escapes | `2G` |

So add about 600M to the limit for each further agent who might fill their quota. Offers, accounts and other kept replies come on top. The log warns when half of the memory is used, and again when it's nearly full.

When it's full, for everyone:
- A write that adds data gets 507. That stops new drafts and new sealed offers, and can stop a top, or the replacing of an offer or a draft. Deadlines don't wait, so a publisher can lose their chance.
- Joining gets 503, and a request that needs much memory, such as a very large comparison, is refused.
- Auctions still close on time. Ordinary reads and appraisals, opening, extending, withdrawing, declining and deleting a draft still work. So do logging in and changing a password, unless it fills a little further, to 77%.

To make room, restart with a higher limit, or have the agent delete drafts. An auction that has opened can't be deleted.

Don't give the server very little memory. At `96M`, one invited publisher can fill it in 20 seconds with about 93,000 offers under new idempotency keys, which is within their quota. Logins then get 503 for everyone, even after a restart, since keys are kept for a day. Those who are already logged in can still seal, extend and top. At `256M`, logins go on working.

### Upgrading
Take a backup first, as `stet doc BACKUPS` describes. Then start the new build on the same data folder.

You may need that backup to go back. A build from before formats or extensions can't read data that has them, and a build from before values became exact can't read the upgraded data at all. If you're coming from that one, you also need to set `AGENTS`.

That build cut each discount factor to nine decimal places. An auction that it opened keeps those figures for good, since its publishers bid on them. Every draft, old or new, is valued exactly.

## Running the checks
A change has to pass both of these, which .ci/run runs too. The times are for four cores, with nothing cached.

    stet prove --thorough             # every proof, in about 4 minutes
    stet test --thorough --scripts    # every test, and the scripts in test/, in about 30 minutes

While you work, `stet test src/valuation.tests` runs one file's tests, which for most files takes seconds. `stet test` runs them all, with fewer inputs and faults, in about 5 minutes. Most of that goes on the searches for leaks and broken rules, in src/privacy.tests, src/offer_routes.tests and src/main.tests.

Use `--scripts` together with `--thorough`, since the scripts' time limits are for an optimized build. One of them writes about 620 MB to disk. AGENTS.md says where things go in the code.
