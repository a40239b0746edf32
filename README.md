# Print Now or Keep Blank

This is an HTTP service for a small shop that prints shirts to order, and it keeps its data in Postgres. A blank shirt can become any design, but a printed one can only wait for its own buyer. So the service fills orders from printed stock where it can, returned shirts first, and plans what to print for the rest. To that it adds extra copies of steady sellers, when they're worth the risk. It also says which blanks to buy, and follows each purchase until it arrives.

These words are used throughout:
- A **blank** is an unprinted shirt of one color and size. Every design draws on the same blanks.
- A **run** lasts from when a design is set up on the press until it's taken off. Each setup costs money, however few shirts are printed. A run's **sheet** says what to print, and a **report** says what was printed.
- The **shelf** holds the printed shirts of one design on one blank that no order has taken.
- A blank's **reserve** is how many a manager keeps back for orders that haven't come yet. Any order may use them.
- **Spare** blanks are those on hand that no open order needs, and that aren't in the reserve.
- **Printing ahead** is printing extra copies for the shelf, to save a later setup. It only uses spare blanks.

NOTES.md lists the rules that must always hold and the finer ones, and AGENTS.md says how to work on the code.

## Running it
You need Stet, curl, and Postgres 14 or later. This builds the server, and opens a shell in which `DATABASE_URL` names a development database:

    stet build
    kit/bin/with-database bash

In that shell, start the server. When you're done, stop it with `kill %1`, and `exit`.

    export ADMIN_TOKEN=$(openssl rand -hex 16)
    tmp/main 2> server.log &
    until curl -s 127.0.0.1:8080/healthz; do sleep 1; done

The examples below call it as the admin, through this function. Run them in order, on a new database. A comment shows part of the reply.

    api() { curl -s -X "$1" "127.0.0.1:8080$2" -H "Authorization: Bearer $ADMIN_TOKEN" ${3:+--json} ${3:+"$3"}; echo; }

To ship it, `stet release` writes out/main. That takes `DATABASE_URL` and `ADMIN_TOKEN`, and optionally `HOST`, `PORT` (8080) and `HOSTS`, the names that it answers to. It creates its own tables, and several copies can share them.

## From an order to a shipment
A manager adds a designer, 20 black blanks in size M, and a design:

    api POST /accounts '{"name": "Ann", "role": "designer"}'
    api POST /blanks '{"color": "black", "size": "M", "cost_cents": 400, "reserve": 5}'
    api POST /blanks/1/adjustments '{"change": 20}'
    api POST /designs '{"name": "Fox", "designer_id": 2, "setup_cents": 2500, "print_cents": 200}'

A clerk enters an order. An operator reads the plan, starts a run and reports what came off the press, and a packer ships it:

    api POST /orders '{"design_id": 1, "blank_id": 1, "quantity": 2}'  # "status":"waiting"
    api GET /plan                                                      # "for_orders":2,"ahead":0
    api POST /runs '{"design_id": 1}'
    api POST /runs/1/prints '{"blank_id": 1, "good": 2, "misprints": 1}'
    api POST /runs/1/finish
    api POST /orders/1/ship '{"blank_id": 1, "quantity": 2}'           # "status":"shipped"

One shirt comes back. Once it has passed inspection, it fills the next order with no printing:

    api POST /returns '{"order_id": 1}'
    api POST /returns/1/inspection '{"passed": true}'
    api POST /orders '{"design_id": 1, "blank_id": 1, "quantity": 1}'  # "status":"ready"

**Say what was packed when you ship,** by both `blank_id` and `quantity`, because a clerk may change an order while it's being packed, and a shipment is final. If either differs from the order as it now stands, you get 409 `not_as_packed` and nothing ships. Read the order again, and repack it. What you leave out isn't checked.

## When it prints ahead
Extra copies are only added to a run that orders call for, in any color and size of its design. Each color and size is judged on its last eight weeks of sales, less cancellations and returns.

- It's **steady** if it sold in at least four of those weeks, including one of the last two. Only a steady seller gets extra copies.
- The **chance** that an nth copy in stock sells within a week is the number of weeks that sold n or more, out of nine. It takes two such weeks, so one bulk order is never copied. The stock includes returns that await inspection.
- The **saving** if it sells is a shirt's share of a setup: the setup's cost, times the days (UTC) on which the design sold, divided by the shirts that it sold, rounded down to a cent.
- The **risk** if it doesn't is the cost of the blank and the print.

A copy is planned if `chance × saving > (1 − chance) × risk`. If spare blanks are scarce, the likeliest copies get them. A tie goes to the run that's listed first: those on the press, and then by oldest order.

A new shop has no past sales, and no route can backdate one. So this example puts three orders of 3 straight into the database, one in each of the last three weeks:

    psql "$DATABASE_URL" -c "insert into orders (design_id, blank_id, quantity, placed_at) select 1, 1, 3, now() - days * interval '1 day' from unnest(array[22, 15, 8]) days"
    api GET /blanks/1  # "on_hand":17,"incoming":0,"needed":9,"reserve":5,"spare":3
    api GET /plan      # "for_orders":9,"ahead":2

Fox has now sold 3, 3, 3 and 2 shirts in four weeks, so it's steady. That's 11 shirts on 4 days, so the saving is 2500 × 4 / 11 = 909 cents, and the risk is 400 + 200 = 600.

| Extra copy | Chance | `chance × saving` | `(1 − chance) × risk` | Planned |
|-|-|-|-|-|
| First and second | 4/9 | 404 | 333 | Yes |
| Third | 3/9 | 303 | 400 | No |

The operator can't print 4 extra copies, since only 3 blanks are spare. The 2 on the sheet go on the shelf, and the next order is ready at once:

    api POST /runs '{"design_id": 1}'
    api POST /runs/2/prints '{"blank_id": 1, "good": 13}'              # "code":"not_spare"
    api POST /runs/2/prints '{"blank_id": 1, "good": 11}'              # "ahead":2
    api POST /runs/2/finish
    api POST /orders '{"design_id": 1, "blank_id": 1, "quantity": 1}'  # "status":"ready"

## A week's buying
Once a week, read the advice and record what you've asked the supplier for. The advice for each blank has three numbers:
- `weekly` is the third highest of its last eight weeks' sales, over all designs. They're counted as for printing ahead.
- `target` is `needed` + `reserve` + `weekly` × (`lead_days` + 7) / 7, rounded up. That lasts through the delivery and until next week's buying.
- `buy` is `target` − `on_hand` − `incoming`, rounded up to whole cases. The blank is listed only if that's above 0.

Say that ten shirts are ordered on a white blank, which takes ten days to come, in cases of 12:

    api POST /blanks '{"color": "white", "size": "M", "cost_cents": 400, "reserve": 5, "lead_days": 10, "case_size": 12}'
    api POST /orders '{"design_id": 1, "blank_id": 2, "quantity": 10}'
    api GET /to-buy  # "weekly":0,"target":15,"buy":24

The order and the reserve make a `target` of 15, which takes two cases. The advice also lists 5 black blanks, for Fox's steady sales. Once both are bought there's nothing to buy, and the plan says when its shortage will end:

    api POST /purchases '{"supplier": "Acme", "due_on": "2027-03-01", "lines": [{"blank_id": 1, "quantity": 5}, {"blank_id": 2, "quantity": 24}]}'
    api GET /to-buy  # "items":[]
    api GET /plan    # "missing":10,"incoming":24,"covered_on":"2027-03-01"

Nothing can be printed on them until a packer records the delivery. That's final, so a miscount takes an adjustment.

    api POST /purchases/1/deliveries '{"lines": [{"blank_id": 1, "good": 5}, {"blank_id": 2, "good": 22, "damaged": 2}]}'
    api GET /purchases/1  # "status":"complete"
    api GET /plan         # "for_orders":10

`weekly` passes over the two best weeks, so that one bulk job isn't bought again even if it falls in both. That has two limits: a blank needs sales in three weeks before its `weekly` is above 0, and a job that's spread over more than a week may still be copied.

**An overdue purchase still counts as incoming,** so look for `overdue` in `/purchases?status=open` before you buy. Move its `due_on` if it's late. Cancel it if the rest won't come, and the advice then makes up for it.

## Changing an order
Until an order is shipped or canceled, a clerk can change its `blank_id`, its `quantity` or both. Say that the buyer of the ten white shirts meant a large, and wants one more:

    api POST /blanks '{"color": "white", "size": "L", "cost_cents": 400, "reserve": 5}'
    api PATCH /orders/7 '{"blank_id": 3, "quantity": 11}'
    api GET /plan  # "missing":11

It's still order 7, with the same `reference`, `placed_at` and place in line. The change is taken though there are no large blanks. Another design takes a new order.

Any printed shirts that the order can no longer use go to the next waiting order or the shelf. It's then filled from its own shelf, so a `ready` order can go back to `waiting`, or the reverse.

## Putting the books right
Reports are final, but a manager can write off printed shirts that are lost or spoiled, were passed by mistake, or never existed. An order that loses shirts keeps its place. It's refilled from the shelf at once, and whatever it still lacks is planned again.

Say that an operator prints 2 white shirts and types 12. Of the 10 that don't exist, order 9 then takes 3, and 7 are left on the shelf:

    api POST /orders '{"design_id": 1, "blank_id": 2, "quantity": 2}'
    api POST /runs '{"design_id": 1}'
    api POST /runs/3/prints '{"blank_id": 2, "good": 12}'              # "ahead":10
    api POST /runs/3/finish
    api POST /orders '{"design_id": 1, "blank_id": 2, "quantity": 3}'  # "id":9

Write off the shelf first, or it would refill the order with more shirts that don't exist. A write-off is final too, and changes no count of blanks, so end by adjusting those:

    api POST /stock/write-offs '{"design_id": 1, "blank_id": 2, "new_shirts": 7}'
    api POST /orders/9/write-offs '{"new_shirts": 3}'
    api POST /blanks/2/adjustments '{"change": 10}'  # "on_hand":20,"incoming":0,"needed":3

If shirts are already printed, but their report was refused as `not_spare` or their run is finished, a manager sends a **late report**. That may use the reserve and other orders' blanks, and any shortage then shows in the plan. The service can't check that the shirts were already printed, so **never use a late report to make room for printing more.**

    api POST /runs/3/late-prints '{"blank_id": 2, "good": 3}'  # "late":true

If a design was given to the wrong designer, a manager moves it. The new designer then sees the design and all its orders, past ones too, and the old one sees none of them. Its orders, stock, runs and sales stay as they were.

    api POST /accounts '{"name": "Bea", "role": "designer"}'
    api PATCH /designs/1 '{"designer_id": 3}'

## Routes
Callers send a bearer token. `ADMIN_TOKEN` is the admin's, who is account 1 and a manager. To replace it, change the setting and restart every copy. A manager may call every route. A clerk, who enters orders, may be a person or the storefront. "Shop" is a clerk, an operator or a packer.

| Route | Who | Body or filters |
|-|-|-|
| `GET`, `POST /accounts` | manager | `name`, and `role`: designer, clerk, operator, packer or manager |
| `POST /accounts/:id/token` | manager | No body. Returns a new token, and ends the last. Not for the admin |
| `GET /blanks`, `/blanks/:id` | shop | Shows `on_hand`, `needed` by orders, `reserve`, `spare`, and `incoming` from purchases |
| `POST /blanks` | manager | `color`, `size`, `cost_cents`, `reserve`, and optionally `lead_days` (7) and `case_size` (1) |
| `PATCH /blanks/:id` | manager | `cost_cents`, `reserve`, `lead_days`, `case_size` |
| `POST /blanks/:id/adjustments` | manager | `change`, for a corrected count, or blanks that came with no purchase |
| `GET /to-buy` | shop | By blank. Shows `weekly`, `target` and `buy` |
| `GET /purchases`, `/purchases/:id` | shop | `?status=` (open, complete, canceled). Shows `overdue`, and each line's `good`, `damaged` and `outstanding` |
| `POST /purchases` | manager | `supplier`, `due_on`, and `lines` of `blank_id` and `quantity` |
| `PATCH /purchases/:id` | manager | `due_on` |
| `POST /purchases/:id/cancel` | manager | No body. Drops all that's outstanding, and keeps what arrived |
| `POST /purchases/:id/deliveries` | packer | `lines` of `blank_id`, `good` and `damaged`. The shop can `GET` these |
| `GET /designs` | shop, or a designer for their own | |
| `POST /designs` | manager | `name`, `designer_id`, `setup_cents` a run, `print_cents` a shirt |
| `PATCH /designs/:id` | manager | `designer_id`, `setup_cents`, `print_cents` |
| `GET /orders`, `/orders/:id` | shop, or a designer for their own | `?status=` (waiting, ready, shipped, canceled), `?design_id=`, `?reference=` |
| `POST /orders` | clerk | `design_id`, `blank_id`, `quantity`, and optionally `reference` |
| `PATCH /orders/:id` | clerk | `blank_id`, `quantity`, of an open order. One that's left out stays as it was |
| `POST /orders/:id/cancel` | clerk | No body. Cancels all of it, so use `PATCH` for fewer shirts |
| `POST /orders/:id/ship` | packer | Optionally the `blank_id` and `quantity` that were packed |
| `POST /orders/:id/write-offs` | manager | `returned_shirts`, `new_shirts`, from an open order |
| `GET /plan` | shop | Shows `runs`, whose lines have `for_orders` and `ahead`, and `shortages` of blanks, with `missing`, `incoming`, and `covered_on` if enough are on the way |
| `GET /runs`, `/runs/:id` | shop | `?open=true`. One run shows its sheet, `to_print`, which is its part of the plan right now |
| `POST /runs` | operator | `design_id` |
| `POST /runs/:id/prints` | operator | `blank_id`, `good`, `misprints`. The shop can `GET` these, and `late` says which were late |
| `POST /runs/:id/late-prints` | manager | The same body, on an open or finished run |
| `POST /runs/:id/finish` | operator | No body. Report the prints first |
| `GET /stock` | shop | Printed shirts on the shelf. `?design_id=` |
| `POST /stock/write-offs` | manager | `design_id`, `blank_id`, `returned_shirts`, `new_shirts` |
| `GET /write-offs` | shop | Oldest first. One that's from an order has its `order_id` |
| `GET /returns` | shop | `?status=` (uninspected, passed, failed) |
| `POST /returns` | packer | `order_id`, once for each shirt |
| `POST /returns/:id/inspection` | packer | `passed` |
| `GET /healthz` | anyone | Says that the server is up. It doesn't check the database |

A list has up to 100 `items`, or fewer if you set `?limit=`. Pass its `next` as `?after=` for more. Besides those two, a list takes only the filters in the table, and the plan takes no query at all. Any other name in the query gets 400, with that name as `field`, and so does a filter that's sent empty. Every other route ignores a query, so `POST /orders/1/cancel?quantity=1` cancels the whole order.

A write gets 400 if its body has a field that it doesn't take. Where the table says "No body", you may send `{}` but nothing else. Send a write with an `Idempotency-Key` header, and a retry within a day won't repeat it, except that asking for a token always issues another. A 409 has a `code`, such as `not_spare`, `out_of_blanks`, `too_few_shirts`, `order_closed`, `not_as_packed`, `not_outstanding` or `purchase_closed`.

## Limits to know about
- Replacing a manager's token doesn't end the tokens that they issued. To lock a manager out, also replace any token that they may have kept.
- A return can't be taken back. One that's recorded on the wrong order counts as one of that order's shirts for good.
- The plan prints for an order even if a return that would fill it awaits inspection, so inspect returns before you start a run.
- A report that fills 10,000 orders can get 503 while more orders for the same shirt come in. Send it again under the same `Idempotency-Key`.

## What's proved and what's tested
`stet prove` checks the proofs, and `stet test --scripts` runs the tests. A proof holds for every input, but only about what the code decides and saves, given the rows that it has just read. **These are proved:**
- **Printing.** Each print or misprint takes one blank of the reported color and size, and only good prints become stock. An ordinary report that prints ahead leaves enough blanks for the open orders and the reserve. A late report isn't held to that, and nor is one that only serves orders, however many misprints it has.
- **Extra copies.** The copies that are chosen for a blank fit within its spare, and follow "When it prints ahead". An operator may still report others, on any spare blank.
- **Handing out shirts.** Each time that printed shirts are handed out, none is lost or given twice, and none stays on the shelf while an order waits for it. Returned shirts go first, and older orders are served first.
- **Returns.** A returned shirt joins the stock once, and only when it passes inspection.
- **Orders and write-offs.** An order ships only if it's open, has all its shirts and is for what was said to be packed. A changed order keeps the shirts that still fit, and what it or a canceled order gives up goes back into stock. A write-off takes just the shirts that it names.
- **Buying.** The advice for a blank follows "A week's buying", and buying just that leaves nothing to buy. A delivery is taken only if it's all outstanding, and just its good blanks go on hand.

**These are only tested:**
- **The SQL** counts the blanks that orders need, puts orders in order of age, runs requests as if one at a time, and undoes one that's refused.
- **The plan and the advice as a whole** gather the sales, costs and stock for those decisions, group orders into runs, give scarce blanks to the oldest orders and count what's missing.
- **Reading a request** includes checking who may send it, what a designer may see, and whether it's a retry.
- **The other routes** include those that adjust a blank, move a design, start or finish a run, record a return or add a purchase.

The tests compare the server with an independent model of the shop, race two copies of it, and run the examples above. They also send the largest requests to a shop with 1,000 designs and 61,000 orders. There a plan takes about half a second, and a report that fills 10,000 orders about seven.

Postgres also checks, at each commit, that the blanks, printed shirts and purchases add up, that only a manager's late report prints ahead on blanks that aren't spare, and that no report, write-off, verdict or closed order is rewritten. src/database.stet has those rules.
