# Notes

## Rules that must always hold
1. Nobody else sees my offer before closing, not even the agent, and nobody can change it after.
2. Once an auction has opened, its scenarios, its other terms and the way that offers are valued never change, so a saved offer keeps its value. Only the closing time can move.
3. That closing time only ever moves later, and only its agent moves it. Once it's reached, the auction never takes offers again.
4. Each copy, of each format in each territory, counts exactly once. It's either valued as unsold or earns exactly one rate, which no other format's sales can change.
5. The author gets nothing beyond the advance until the royalties of all the formats together have paid it off, and never pays any of it back.
6. No offer is worth more than the one that's named the leader, and no earlier one is worth as much.
7. A topping offer wins only if it beats the leader by the agreed margin, under the same valuation. One that meets the margin exactly wins, unless it only ties.
8. Only the previous publisher may top, only once and only in time, and a result is final.
9. Publishers never see each other's names, or a topping offer that isn't theirs. Only the agent and the winner are told who won.
10. Nobody can start an auction without approval, and losing approval never disturbs one that has opened.
11. Once I've changed my password, neither the old one nor any earlier token gets into my account.
12. No offer is taken with an installment more than 3,650 days after the closing day.
13. No auction opens more than 180 days before its closing time.

## Other rules
These are the ones that neither SPEC.md nor README.md gives.

### Time
- At the very instant of `closes_at`, it's too late to seal, replace or withdraw an offer. The same goes for the deadline to top.
- A draft may have any closing time, and an extension may take one past 180 days from the opening. An open auction can't be canceled.
- An outage moves no deadline, so one that lasts for the rest of a round costs the previous publisher their chance. But the hours to top run from when the server actually closed the auction, which is later than `closes_at` if it was down.
- The dates that an installment may have apply even to one of no money. Since an extension doesn't move the closing day, an installment or a statement can fall up to 30 days before an extended auction closes.
- An offer that an older build saved with an installment past day 3,650 can win, and can be withdrawn, but can't be sealed again.

### Terms and offers
- The shares of the territories, of the formats, of the statements and of the scenarios are whole percentages, and each set adds up to 100. Territories and formats are matched by their exact names.
- Each tier has a higher rate than the last, and the first starts with the first copy.
- An offer takes the same formats, at the same rates, in all of its territories. A topping offer may take other formats than the leader's.
- A `list_price`, `royalties` or `formats` that's null counts as left out.
- Publishers see what the agent thinks each territory and format is worth unsold.

### Values
- A publisher's copies count toward a scale together, across its territories and over all the statements. The copies of a format that's left out don't move to another.
- Royalties also pay off an installment that's still to come.
- Discounting compounds every 365 days, and is simple in between. In an auction with nine-place discounts, the factor is cut for each year begun, so 10,500 in a year at 5% is worth 9,999.99.
- Each figure in an appraisal is rounded down by itself, so the figures may add up to less than their total.
- Ranking and topping go by the rounded value. So of two offers that are under a cent apart, the earlier can win though the later leads in every scenario.

### The result
- Replacing an offer loses its place in a tie.
- There's no reserve: the agent can't turn down the leader, even if keeping every territory would be worth more, or it offers nothing for a tiny one.
- The margin is a percentage of the leader's whole value, unsold territories and formats included.
- The previous publisher may also make a sealed offer, if the agent invites them to.
- A topping offer that falls short uses up the chance, but one that's refused as invalid doesn't.
- A loser sees the stage, which can hint at who won, though never by name. An auction with a right to top that's `sold` straight after closing was won by the previous publisher's sealed offer. A round that runs to its deadline was probably won by the leader, and a leader who doesn't win was topped.

### Which refusal comes first
- An account that isn't approved gets 403 `not_an_agent` for creating, replacing or opening a draft, before any other refusal but two: 400 for a body that can't be read, and 404 for an auction that's hidden from it. A repeat of an earlier write, under its idempotency key, still gets the first reply.
- `too_early` is the last of the refusals to open.
- An extension is refused first for a body that can't be read, then for its caller, then for the stage, and then for the new time.
- An offer's territories are checked first, then its dates, and then its formats.

### Accounts
- An account's name can't be an email address, or have an @ after its first character, since the service can't tell whose address it is. An older account with such a name can log in and be approved as an agent, but can't be invited.
- An account can't be deleted or renamed, and an agent can't be invited to their own auction or given the right to top it.
- A new password may be the same as the old one, and the earlier tokens still end. After ten wrong old passwords, from any of its sessions, an account gets one try every 30 seconds, and 429 in between. So someone who holds a token can put off a change.
- For approval, an empty `HOSTS` counts as none. Loopback means `localhost`, `::1` or an address from 127.0.0.0 to 127.255.255.255, written in full.

### Limits
- An auction may have 50 invited publishers, 100 territories, 40 statements and 20 scenarios, and up to 8,760 hours to top. An offer may have 24 installments, and 10 tiers in each scale.
- An account's name may have 64 bytes. A title, or a territory's, a format's or a scenario's name, may have 200.
- A scenario may have 100,000,000 copies, a list price may be 1,000,000 and any other amount 10,000,000,000.
