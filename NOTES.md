# Notes

## Open questions about the spec
- **May anyone join, and act as an agent?** Yes, so a stranger can get in the way of a real auction. One account's drafts can take 340 MB, and once memory is full a first sealed offer gets 507 while auctions still close on time. A stranger can also invite a publisher to 10,000 auctions, which then come before the real ones in that publisher's list. One address may open 600 accounts at once, so a smaller quota wouldn't stop either. Approving agents would. Until then, serve only people whom you trust.
- **Should an outage extend the time to offer or to top?** It doesn't. If the server is down for the rest of a round, the previous publisher loses their chance and the leader wins. Extending it would move a deadline that was agreed.
- **Is a value that's a few cents short good enough?** Discount factors are cut to nine places (see Other rules), and that can decide a result. At 5%, a later offer of 10,000 now beats an earlier one of 10,500 in a year, though they should tie. A top of 11,550 in a year misses a 10% margin over it by a cent. An appraisal shows the value beforehand. Exact fractions would cure this, but would revalue auctions that are under way.
- **May the agent turn down the leader?** No. Unsold territories count toward an offer, so one of nothing for a tiny territory wins if the agent values the rest above every other offer.
- **May a losing publisher see the stage?** Yes, and it can hint at who won, though never by name. An auction with a right to top that's `sold` straight after closing was won by the previous publisher's sealed offer. A round that runs to its deadline was probably won by the leader, and a leader who doesn't win was topped. Hiding the first two would mean keeping losers waiting until the hours to top had run out.
- **How do installment dates count?** Later money is worth less, at a yearly discount rate that the agent freezes with the scenarios. At 0% the dates make no difference.
- **Who leads, when the scenarios disagree?** The agent gives each scenario a chance, and the leader has the highest average value, weighted by those chances.
- **What is the margin a share of?** It's a percentage of the leader's whole value, unsold territories included. Meeting it exactly is enough, but a tie never is, even at 0%.
- **What is a royalty rate a share of?** One list price, which the agent sets for every offer. Formats, and rates that differ by territory, aren't modeled.
- **May publishers see the valuation?** Yes: those invited see all of the terms, including what the agent thinks each territory is worth unsold.
- **May the previous publisher also make a sealed offer?** Yes, if the agent invites them to. If they then lead, they win with nothing to top.

## Rules that must always hold
1. Nobody else sees my offer before closing, not even the agent, and nobody can change it after.
2. The scenarios, and the rest of the terms, never change once offers are open.
3. Each copy earns exactly one rate.
4. Royalties pay off the advance before the author gets any more, and the author never pays any of it back.
5. No offer is worth more than the one that's named the leader, and no earlier one is worth as much.
6. A topping offer wins only if it beats the leader by the agreed margin, under the same valuation.
7. Only the previous publisher may top, only once and only in time, and a result is final.
8. Publishers never see each other's names, or a topping offer that isn't theirs. Only the agent and the winner are told who won.

## Other rules
- A publisher can replace or withdraw an offer until `closes_at`. At that instant it's too late, and the same goes for the deadline to top.
- Offers with the same value are ranked by which came in first, and replacing one counts as coming in again.
- An offer's value is rounded down to a hundredth of the currency, once, and ranking and topping use that. Projections keep fractions of a copy and of a cent, and so does the lead at a given level of sales. So of two offers that are under a cent apart, the earlier can win though the later leads in every scenario.
- The lead is shown from no sales up to the highest scenario's.
- A publisher's copies count toward one scale, across its territories and over all the statements. Each tier has a higher rate than the last, and the first starts with the first copy.
- Installments add up to the advance. Royalties pay off all of it, even an installment that's still to come.
- Installments and statements fall on the closing day in UTC, or in the 100 years after it. A topping offer is discounted to that same day.
- Discounting compounds every 365 days, and is simple in between. The factor is cut to nine decimal places for each year begun, which is the only rounding before the value's own. So 10,500 in a year at 5% is worth 9,999.99.
- The percentages of the territories, of the statements and of the scenarios are whole numbers, and each set adds up to 100. Territories are matched by their exact names.
- There's no reserve: the leader wins even if keeping every territory would be worth more. With no offers the book is unsold, and there's nothing to top.
- The hours to top run from when the server actually closed the auction, which is later than `closes_at` if it was down. They don't pause for a later outage.
- A topping offer that falls short uses up the chance, but one that's refused as invalid doesn't. If it fails, is declined or never comes, the leader wins.
- The previous publisher sees the leading offer after closing, and no other.
- Publishers need an account before they're invited, and the agent can't be one of them. Anyone can take any free name, so the agent should confirm each name with its publisher.
- An account's name may have 64 bytes. It can't be an email address, or have an @ after its first character, since the service can't tell whose address it is. An older account with such a name can log in and be an agent, but can't be invited.
- The service sends no notices, so people look at the auction to see how it stands.
- An open auction can't be canceled, and an account can't be deleted or renamed.
- An agent may have 10,000 auctions. Each may have 50 invited publishers, 100 territories, 40 statements and 20 scenarios, and up to 8,760 hours to top. An offer may have 24 installments and 10 tiers.
- A title, or a territory's or a scenario's name, may have 200 bytes. A scenario may have 100,000,000 copies, a list price may be 1,000,000 and any other amount 10,000,000,000.
