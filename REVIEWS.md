# Reviews

## 2027-01-09, at 3f2996d
**No bug found.** Two sentences in README.md are a little off, and some known gaps are for the owner to decide.

### What I tried
On the built server, but for the clock's jumps, which ran in simulated scenes:
- 250 random auctions, from tiny to the largest amounts, with and without formats, and with ties, replacements, withdrawals, extensions and crashes. Values, rankings, leads, margins and winners all matched an exact model that I wrote from README.md.
- The edges of dates, amounts, names and extensions, odd JSON, paging, each kind of caller on an open auction's routes, reused idempotency keys, `AGENTS` and `HOSTS`, and README.md's examples.
- 60 extensions racing with closing, eight answers to a round at once, five kills under load, and a server that was down over closing. Nothing acknowledged was lost.
- Data files cut short or removed, a linked data folder, and a second server on the same one. It refuses to start on a damaged journal, except that after a crash it takes a cut at the end for a torn write, and logs what it dropped.
- The largest auctions, at discounts up to 99.99%. A comparison with 127,000 leads took 1.2 to 2.1 s, and twelve at once held up no write.

### Where README.md is a little off
Neither loses data or gives a wrong figure.
- It says that a repeated `idempotency-key` gets the first reply. With `STET_MEMORY=256M`, once one publisher had sent 2,000 large offers with keys, another's repeat of a 68 KB reply got 409 `already_done`. Small replies were still repeated. This looks like the server library's way of saving memory.
- It says that the replies to the largest offer and top are 75 KB and 150 KB. If the agent's names are made of control characters, which JSON escapes, they're 357 KB and 714 KB.

### Known gaps, for the owner to decide
README.md or NOTES.md names each of these or its cause. The worst come first.
1. **After an extension, an offer can win by promising to pay on a day that has passed.** This is NOTES.md's open question. At a 10% discount, extend by 30 days. On day 29, ash seals 100,000 due on day 30, and birch 99,500 due on day 0. Birch leads, by 99,500.00 to 99,184.78, though it can pay no sooner and pays 500 less. Then prior tops with 109,450 due on day 0, which is worth 108,557.74 and falls short if it's dated the real closing day. Should a new offer be refused a day that's over?
2. **With no reserve, an offer of nothing can top a real one.** The US has 75% of sales and is worth 20,000 unsold, the UK 8,000, and the book sells 5,000 copies at 20. Ash leads with 18,000 for both. Prior offers no advance and 0% for the UK, which is valued at 20,000, and wins by the 10% margin. The author gives the UK away, and the agent can't refuse.
3. **An outage can cost the previous publisher their chance.** With the server down for the rest of a 48-hour round, their 90,000 against a leader's 30,000 got 409 `too_late` at the restart. Closing makes up for an outage, and the round doesn't.
4. **A wrong clock can close an auction early, or reopen one.** Set ten days ahead for three seconds, it closed an auction for good and showed the agent the offers. The other way, a full disk kept a closing from being saved, and birch's late offer got 409. Once the clock was set back five minutes and the disk had room, the same offer was taken, and led. That breaks rule 15 as it's worded.
5. **On a very small server, one invited publisher can stop everyone logging in.** With `STET_MEMORY=96M`, about 93,000 offers with new idempotency keys took 20 seconds, which is within their quota. Logins then got 503, even after a restart, and keys are kept for a day. Those already logged in could still seal, extend and top. At 256M, logins went on working.
6. **A loser can tell that the previous publisher won.** If its sealed offer leads, the auction goes straight to `sold` though it has a right to top. Anyone who knows who published the last book then knows the winner.
7. **A name can pass for another.** `аsh`, with a Cyrillic first letter, can join beside `ash` and be invited. Confirming a name by eye won't show the difference.

## 2027-01-09, at f294ac5
**No bug found.** This review looked where the one above didn't, and adds five gaps for the owner to decide.

### What I tried
All on the built server:
- One data folder, taken through the builds at 9277642, 223ae0c and 69d0399 to today's, with 45 random auctions from each, at every stage, and 20 kills during each upgrade's start. Every read, session and repeated write was the same after each upgrade. Old auctions kept their values when extended. Each older build then refused the data, and left it whole.
- 14 kills timed for the journal's rewriting, over 53,000 large offers. Nothing acknowledged was lost, and a six-way tie kept its order.
- 10,050 drafts from 16 callers at once, of which just 10,000 were taken. 9,990 auctions with one closing time all closed within four seconds. 60 of the largest closed in five, and didn't hold up a last-second offer to another auction.
- An offer and an extension whose bodies arrived after closing, a server that was paused over closing, and a top that arrived after its logout. All were refused. Replacing, opening and deleting a draft at once always had one consistent result, and twelve requests with one key got one reply.
- Whether ids, headers, the log or 4,000 forged cursors give away an offer or another's auction. None did. A cursor survives a restart, and a damaged one gives the first page again with no error.
- 53 odd names, through joining, login, invitation and `AGENTS`, and closing times from year 0 to 9999.
- A 28 MB comparison, which took 1.2 s. Of 60 at once, 17 got 429. With `STET_MEMORY=256M` one at a time worked, but twelve at once all got 500 or 503, and the server stayed up.

### Known gaps, for the owner to decide
The worst come first.
1. **An offer can win with money that's due in a century.** NOTES.md allows an installment 100 years out, and the agent can't set a limit or refuse. At 0%, prior topped 30,000 due in 60 days with 33,000 due in 2127. A discount only raises the sum that has to be promised. At 5%, with 100,000 copies at 20, ash pays 30,000 now and 170,000 of royalties in a year, which is worth 191,904.76. Prior won with no royalties and 30,000,000 due in 2126, which is worth 228,134.69. Should the terms give a last day for installments?
2. **A leaked password can't be taken back.** No route changes a password or ends the account's other sessions, and neither README.md nor NOTES.md says so. After ash logged out, a second session of theirs withdrew their sealed offer. So an editor who leaves keeps the publisher's offers, and since invitations are frozen, a new account doesn't help in an open auction. Nor can a forgotten password be reset.
3. **Behind a proxy that's set up as README.md says, a stranger can keep a publisher from logging in.** With just `HOSTS` set, all callers count as the proxy's address. While a stranger sent about 45 wrong passwords a second for `prior`, 6 of prior's 12 logins got 429, including the last five. With `STET_BEHIND_PROXY=https` as well, all 18 worked. The log asks for that setting at startup, but README.md doesn't mention it.
4. **A mistyped closing year can't be mended once the auction is open.** One that closes in 2072 opens and takes offers. It then can't be moved earlier or deleted, so its offers stay sealed, and everyone has to seal again in a new auction. Should opening refuse a closing time that's years away?
5. **One agent's drafts can fill a small server, and offers are then refused.** With `STET_MEMORY=256M`, 4,851 of the largest drafts, under half of the quota, took three seconds. An ordinary offer then got 507, while auctions still closed on time. Logging in, withdrawing, extending and a small top still worked.
