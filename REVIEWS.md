# Reviews

## 2027-01-09, at 79a1fcf: no bug found

### What I tried
All of it was on the built program, with Postgres 15.
- 8,000 random steps against a model written for this review, with four designs, three blanks and nine weeks of sales. About 1,600 were changes to orders. After each step the orders, shelves, plan, shortages and advice agreed, and every sheet could be reported as it stood.
- Every route as each role, with no token and with a bad one. Odd names, dates, numbers, nulls, filters and cursors. An `Idempotency-Key` sent again, with another body, and by another caller.
- Up to 32 callers on two copies, and 8 while one copy was killed every two seconds. In about 29,000 requests there was no 5xx or deadlock, and no order or print was lost or repeated.
- Dropped database connections, a database whose time zone changes its clocks within the eight weeks, and 15 writes by hand that Postgres should refuse. It refused them all.
- One product with 200,000 shipped orders, where each request took under 0.3 s, and the largest report and change while orders came in (item 6).

### For the owner to decide
I saw each of these. None breaks SPEC.md, README.md or NOTES.md, but each could hurt someone.
1. **An order can change size while it's being packed.** An order for one M is `ready`, and an L is on the shelf. The packer reads the order, and a clerk then changes it to L, so it's still `ready`. The packer's `POST /orders/1/ship` gets 200, even with `{"blank_id": 1}` for the M, since the body is ignored. The books say that the L shipped and the M is on the shelf. A shipment is final, and nothing records the change. Should a shipment say what was packed?
2. **A mistaken change can cost a customer their shirts.** There are 2 blanks, and two orders of 2. The first is printed and `ready`. Change its size and change it straight back: it's now `waiting` with no blanks left, and the newer order has its shirts. This is the open question in NOTES.md.
3. **A mistyped quantity gets past the reserve.** There are 10 blanks and a reserve of 3, an order of 1 Fox and a newer one of 5 Owl. A report of 10 Fox is refused. Change the Fox order to 10, report them, and change it back to 1. Now 9 Fox are on the shelf, no blank is left and the Owl order has none. The order's age puts all 10 ahead of Owl's in the plan.
4. **An operator can use up other orders' blanks.** With the same blanks and orders, a report of 10 misprints on the order of 1 is accepted. And with 2 blanks that the plan gives to an older order, a report of 2 for a newer one is accepted though its sheet is empty. NOTES.md allows both.
5. **A mistyped year silences the advice.** An order lacks 5 blanks, and a purchase of 5 is due in 2072. `/to-buy` is empty and the purchase is never `overdue`, so README.md's weekly check misses it. Only the plan's `covered_on` gives it away.
6. **The very largest report or change sometimes loses to a stream of orders.** With 10,000 one-shirt orders waiting for a product, and one or two more for it each second, a report of 10,000 got 503 after 30 s in one run of four. The retry and the other runs took 3 to 5 s. A change that freed as many got 503 after 13 s, at six orders a second, and saved nothing. I didn't see it with 3,000 orders.
7. **A cancellation ignores its body.** `POST /orders/1/cancel` with `{"quantity": 1}` cancels all of an order of 5, for good. A clerk who wants one fewer has to use `PATCH`.
8. **A miscounted delivery closes its purchase.** Record 5 of 5 when 1 came, and adjust the blanks by −4. The purchase stays `complete`, so the 4 that the supplier owes are no longer outstanding.

## 2027-01-09, at 96d6cc8: a second look, and no bug found

### What I tried
I looked where the review above didn't, on the built program with Postgres 15.
- Upgrades under load from the builds before write-offs and before changes to orders, with two new copies starting at once. In about 33,000 requests to the old copy none failed, and no order or print was lost.
- A `pg_dump` and restore, and a database role with another date style, time zone and client encoding. The top-level lists and the plan came back the same.
- Every write that takes an `Idempotency-Key`, sent 12 times at once to two copies under one key. Each was done once, with one reply. Also a key reused on another order, after a new token and after the restore, and races to issue a token or add a blank.
- A report behind a lock that's held for 40 s, one whose caller hung up, and one whose copy froze partway. The first saved nothing, and the other two were saved once with their retries.
- The top-level lists at several page sizes, repeated JSON keys, odd numbers, paths and references, dates in the years 1 and 9999, and README.md's examples up to "Putting the books right".
- A shop that grew to 10,000 orders through the API alone, and a bulk order that came back (item 16).

### For the owner to decide
I saw each of these, and count none as a bug. The numbers go on from above.

9. **A filter that a list doesn't have is ignored.** `/orders?ref=web-17` and `/orders?blank_id=99` get 200 and every order, as an empty `?reference=` does. A storefront that looks an order up that way and cancels the first item cancels someone else's. An unknown field in a `PATCH` body gets 400.
10. **A bulk job that's entered over two days can be bought again.** A blank's only sales are two shipped orders of 500, a day apart. When they're 6½ and 7½ days old they fall in different weeks, and the advice is to `buy` 1,000. A day later it's to buy nothing. That can come back on the same weekday until they're eight weeks old, and the shop buys once a week.
11. **A design that's given to the wrong designer stays theirs.** `PATCH /designs/:id` with `designer_id` gets 400. The wrong designer goes on seeing its orders and their references, and the right one sees none. A new design would have none of its stock or sales.
12. **Locking out a manager doesn't end the tokens that they issued.** A manager adds a second manager's account and keeps its token. After their own is replaced, that one still works. No route says who added an account or issued a token.
13. **A return on the wrong order can't be taken back.** Record one against an order of 1 and fail it, to keep it out of stock. If that order's shirt then really comes back, it gets 409 `all_returned`.
14. **The plan doesn't mention a return that awaits inspection.** With one such shirt and a new order for the same product, it says to print 1. Inspecting the return first would have saved the blank and the setup.
15. **A run that nobody finished takes the extra copies.** Fox's run is still open, though its only order was canceled. Owl sells just as well and has an order waiting. All 3 spare blanks go to Fox, and they only go to Owl once Fox's run is finished.
16. **The plan can time out if all the returns are of one order.** In the 61,000-order shop of test/large_shop.py, where nothing else had come back, `/plan` took 0.2 s. With 1,000 returns of one order it took 7 s. With 6,000, of which 1,000 were inspected, it took 30 s, even two minutes later. With more it sometimes got 504, and `/to-buy` took up to 27 s. It was quick again after Postgres next vacuumed the returns. Just 20 returns of other orders brought a case of 900 from 5.5 s to 0.7 s, so I doubt that a real shop would meet it.
17. **Turkish capitals make a second blank.** "Kırmızı" and "KIRMIZI" are both accepted in one size, and would split its stock. Case is ignored by Unicode's default rules, so "Weiß" and "WEISS" are one blank.
