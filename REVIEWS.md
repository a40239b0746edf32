# Reviews

## 2027-01-09, at 79a1fcf: no bug found

### What I tried
All of it was on the built program, with Postgres 15.
- 8,000 random steps against a model written for this review, with four designs, three blanks and nine weeks of sales. About 1,600 were changes to orders. After each step the orders, shelves, plan, shortages and advice agreed, and every sheet could be reported as it stood.
- Every route as each role, with no token and with a bad one. Odd names, dates, numbers, nulls, filters and cursors. An `Idempotency-Key` sent again, with another body, and by another caller.
- Up to 32 callers on two copies, and 8 while one copy was killed every two seconds. In about 29,000 requests there was no 5xx or deadlock, and no order or print was lost or repeated.
- Dropped database connections, a database whose time zone changes its clocks within the eight weeks, and 15 writes by hand that Postgres should refuse. It refused them all.
- One product with 200,000 shipped orders, where each request took under 0.3 s, and the largest report and change while orders came in (item 6).

### For the owner to decide
I saw each of these. None breaks SPEC.md, README.md or NOTES.md, but each could hurt someone.
1. **An order can change size while it's being packed.** An order for one M is `ready`, and an L is on the shelf. The packer reads the order, and a clerk then changes it to L, so it's still `ready`. The packer's `POST /orders/1/ship` gets 200, even with `{"blank_id": 1}` for the M, since the body is ignored. The books say that the L shipped and the M is on the shelf. A shipment is final, and nothing records the change. Should a shipment say what was packed?
2. **A mistaken change can cost a customer their shirts.** There are 2 blanks, and two orders of 2. The first is printed and `ready`. Change its size and change it straight back: it's now `waiting` with no blanks left, and the newer order has its shirts. This is the open question in NOTES.md.
3. **A mistyped quantity gets past the reserve.** There are 10 blanks and a reserve of 3, an order of 1 Fox and a newer one of 5 Owl. A report of 10 Fox is refused. Change the Fox order to 10, report them, and change it back to 1. Now 9 Fox are on the shelf, no blank is left and the Owl order has none. The order's age puts all 10 ahead of Owl's in the plan.
4. **An operator can use up other orders' blanks.** With the same blanks and orders, a report of 10 misprints on the order of 1 is accepted. And with 2 blanks that the plan gives to an older order, a report of 2 for a newer one is accepted though its sheet is empty. NOTES.md allows both.
5. **A mistyped year silences the advice.** An order lacks 5 blanks, and a purchase of 5 is due in 2072. `/to-buy` is empty and the purchase is never `overdue`, so README.md's weekly check misses it. Only the plan's `covered_on` gives it away.
6. **The very largest report or change sometimes loses to a stream of orders.** With 10,000 one-shirt orders waiting for a product, and one or two more for it each second, a report of 10,000 got 503 after 30 s in one run of four. The retry and the other runs took 3 to 5 s. A change that freed as many got 503 after 13 s, at six orders a second, and saved nothing. I didn't see it with 3,000 orders.
7. **A cancellation ignores its body.** `POST /orders/1/cancel` with `{"quantity": 1}` cancels all of an order of 5, for good. A clerk who wants one fewer has to use `PATCH`.
8. **A miscounted delivery closes its purchase.** Record 5 of 5 when 1 came, and adjust the blanks by −4. The purchase stays `complete`, so the 4 that the supplier owes are no longer outstanding.
