# Notes

## Open questions about the spec
- Should whoever runs the server be able to reset a password? Nobody can, as the owner asked. But anyone who knows an account's password can change it first, as an editor who has left might, and the publisher is then shut out of its auctions for good.

## Rules that must always hold
1. Nobody else sees my offer before closing, not even the agent, and nobody can change it after.
2. The scenarios, and the rest of the terms but the closing time, never change once offers are open.
3. Each copy earns exactly one rate.
4. Royalties pay off the advance before the author gets any more, and the author never pays any of it back.
5. No offer is worth more than the one that's named the leader, and no earlier one is worth as much. So of two that are worth the same, the earlier leads.
6. A topping offer wins only if it beats the leader by the agreed margin, under the same valuation. One that meets the margin exactly wins, unless it only ties.
7. Only the previous publisher may top, only once and only in time, and a result is final.
8. Publishers never see each other's names, or a topping offer that isn't theirs. Only the agent and the winner are told who won.
9. An auction's valuation never changes once it has opened, even if it's extended.
10. Nobody can start an auction without approval, and losing approval never disturbs one that has opened.
11. Each format in each territory counts exactly once: it either earns royalties, at one rate for each copy, or is valued as unsold.
12. One format's sales never change another format's rate.
13. The author gets nothing beyond the advance until all the formats together have paid it off.
14. Once an auction has opened, its closing time only ever moves later, and only its agent moves it.
15. An auction that has reached its closing time never takes offers again.
16. Once I've changed my password, neither the old one nor any earlier token gets into my account.
17. No offer is taken with an installment more than 3,650 days after the closing day, and none that's already saved changes its value.
18. No auction opens more than 180 days before its closing time.

## Other rules
- Every rule about time, above and below, goes by the server's clock. One that jumps ahead can close an auction early, and one that's set back before a closing is saved lets offers in again.
- `too_early` is the last of the refusals to open. A draft may have any closing time, and an extension may take one past 180 days from the opening. An auction that opened before that limit runs on.
- A publisher can replace or withdraw an offer until `closes_at`. At that instant it's too late, and the same goes for the deadline to top.
- The agent may extend an open auction until `closes_at`, any number of times, to at most 720 hours after the closing time that it opened with. Sealed offers keep their place in a tie.
- An extension is refused first for a body that can't be read, then for its caller, then for the stage, and then for the new time.
- Offers with the same value are ranked by which came in first, and replacing one counts as coming in again.
- A value, and each figure in an appraisal, is the exact amount, rounded down to a hundredth of the currency once, so the parts may add up to less than their total. Ranking and topping use the rounded value. The lead by scenario and by sales compares the exact amounts, with fractions of a copy and of a cent. So of two offers that are under a cent apart, the earlier can win though the later leads in every scenario.
- The lead is shown from no sales up to the highest scenario's.
- A publisher's copies count toward one scale, or one for each format, across its territories and over all the statements. Each tier has a higher rate than the last, and the first starts with the first copy.
- Installments add up to the advance. Royalties pay off all of it, even an installment that's still to come.
- The closing day is the day in UTC of the closing time that the auction opened with. Installments fall on it or in the 3,650 days after it, even one of no money, and statements on it or in the 100 years after it. Every offer is discounted to that same day, a topping offer included.
- An extension moves neither that day nor the dates that an offer may use. So an installment or a statement can fall up to 30 days before an extended auction closes.
- An offer that was saved with an installment past day 3,650 keeps its dates, its value and its place, and can win. It can be withdrawn, but not sealed again.
- Discounting compounds every 365 days, and is simple in between. At 0% the dates make no difference.
- An auction that was opened before values became exact keeps its valuation for good. There the discount factor is cut to nine decimal places for each year begun, so 10,500 in a year at 5% is worth 9,999.99. Every draft, old or new, is valued exactly.
- The agent sets one list price, or else formats that each have their own, and an offer has to be of the same kind. It takes the same formats, at the same rates, in all of its territories. A topping offer may take other formats than the leader's.
- A format that's left out earns nothing, and its copies don't move to another. Its unsold value counts for the share of sales in the offer's territories, since another territory's unsold value covers every format there.
- A `list_price`, `royalties` or `formats` that's null counts as left out. An offer's territories and dates are checked before its formats.
- The shares of the territories, of the formats, of the statements and of the scenarios are whole percentages, and each set adds up to 100. Territories and formats are matched by their exact names.
- There's no reserve: the agent can't turn down the leader, even if keeping every territory would be worth more, or it offers nothing for a tiny one. With no offers the book is unsold, and there's nothing to top.
- An outage moves no deadline, so one that lasts for the rest of a round costs the previous publisher their chance. But the hours to top run from when the server actually closed the auction, which is later than `closes_at` if it was down.
- The margin is a percentage of the leader's whole value, unsold territories and formats included.
- The previous publisher may also make a sealed offer, if the agent invites them to. If they then lead, they win with nothing to top.
- A topping offer that falls short uses up the chance, but one that's refused as invalid doesn't. If it fails, is declined or never comes, the leader wins.
- The previous publisher sees the leading offer after closing, and no other.
- Publishers see all of the terms, including what the agent thinks each territory and format is worth unsold.
- A loser sees the stage, which can hint at who won, though never by name. An auction with a right to top that's `sold` straight after closing was won by the previous publisher's sealed offer. A round that runs to its deadline was probably won by the leader, and a leader who doesn't win was topped.
- An account that isn't approved gets 403 `not_an_agent` for creating, replacing or opening a draft, before any other refusal but two: 400 for a body that can't be read, and 404 for an auction that's hidden from it. A repeat of an earlier write, under its idempotency key, still gets the first reply.
- An empty `HOSTS` counts as none. Loopback means `localhost`, `::1` or an address from 127.0.0.0 to 127.255.255.255, written in full.
- Publishers need an account before they're invited, and the agent can't be one of them. Anyone can take any free name, so the agent should confirm each name with its publisher.
- An account's name may have 64 bytes. It can't be an email address, or have an @ after its first character, since the service can't tell whose address it is. An older account with such a name can log in and be approved as an agent, but can't be invited.
- The service sends no notices, so people look at the auction to see how it stands.
- An open auction can't be canceled, and an account can't be deleted or renamed.
- A new password may be the same as the old one, and the earlier tokens still end. After ten wrong old passwords, from any of its sessions, an account gets one try every 30 seconds, and 429 in between. So someone who holds a token can put off a change.
- An agent may have 10,000 auctions. Each may have 50 invited publishers, 100 territories, 8 formats, 40 statements and 20 scenarios, and up to 8,760 hours to top. An offer may have 24 installments, and 10 tiers in each scale.
- A title, or a territory's, a format's or a scenario's name, may have 200 bytes. A scenario may have 100,000,000 copies, a list price may be 1,000,000 and any other amount 10,000,000,000.
