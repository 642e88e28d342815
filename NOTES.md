# Notes

## Open questions about the spec
- **How do installment dates count?** Later money is worth less, at a yearly discount rate that the agent freezes with the scenarios. At 0% the dates make no difference.
- **Who leads, when the scenarios disagree?** The agent gives each scenario a chance, and the leader has the highest average value, weighted by those chances.
- **What is the margin a share of?** It's a percentage of the leader's whole value, unsold territories included. Meeting it exactly is enough, but a tie never is, even at 0%.
- **What is a royalty rate a share of?** One list price, which the agent sets for every offer. Formats, and rates that differ by territory, aren't modeled.
- **May publishers see the valuation?** Yes: those invited see all of the terms, including what the agent thinks each territory is worth unsold.
- **May the previous publisher also make a sealed offer?** Yes, if the agent invites them to. If they then lead, they win with nothing to top.

## Rules that must always hold
1. Nobody else sees my offer before closing, not even the agent, and nobody can change it after.
2. The scenarios, and the rest of the terms, never change once offers are open.
3. Each copy earns exactly one rate.
4. Royalties pay off the advance before the author gets any more, and the author never pays any of it back.
5. No offer is worth more than the one that's named the leader.
6. A topping offer wins only if it beats the leader by the agreed margin, under the same valuation.
7. Only the previous publisher may top, only once and only in time, and a result is final.
