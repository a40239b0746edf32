# Notes

## Rules that must always hold
1. Printing ahead never takes a blank that an open order needs, and never dips into the reserve. That goes for every plan and ordinary report. Only a manager's late report, of shirts that are already printed, isn't held to it.
2. Every print or misprint, late or not, uses exactly one blank that's on hand, of its own color and size. Nothing is planned or printed on a blank that hasn't arrived.
3. A returned shirt goes to nobody until it has passed inspection. Only a shipped order's shirts can come back, each once.
4. No order waits while a shirt that would fill it sits on the shelf. Returned shirts go first, and the oldest order is served first, so it gets the returned ones.
5. Every good print and passed return is on a shelf, held by an order, shipped or written off, exactly once.
6. Extra copies are only planned for steady sellers, and only when the saved setup outweighs the risk. Scarce blanks go to the likeliest copies.
7. A designer sees only the designs that are theirs now, and those designs' orders.
8. A report, a shipment, a cancellation, an inspection, a write-off and a delivery are final.
9. Only an account's latest token works. The admin's is always `ADMIN_TOKEN`.
10. Only a manager writes shirts off, from a shelf or an open order, and never more of either kind than it holds. That changes no count of blanks, sale, report or verdict.
11. Every blank that's bought is outstanding, delivered good, delivered damaged or canceled, exactly once. Only the good ones go on hand.
12. Buying just what's advised leaves nothing to buy, with no whole case too many.
13. One job that's entered within a week never raises `weekly` above the best of the weeks that it isn't in.
14. A changed order is still the same order, and as old as it was: it keeps its `id`, `reference`, design and `placed_at`.
15. A shipment that says what was packed is saved only if that's just what the order is for.
16. A request that's refused changes nothing.

## Other rules
### Orders and their shirts
- An order is taken even when its blanks have run out. It ships whole or not at all.
- An order keeps the shirts that it holds, even if it's only partly filled, and doesn't swap a new one for a later return. An older order that's changed or has shirts written off takes none from it, though that one does come first for scarce blanks and for the next shirts.
- An order that's canceled or changed to another blank gives up all its shirts, and one that's cut gives up just the surplus, new shirts before returned ones. They go to the next waiting order or the shelf, with no inspection. So changing an order and changing it back can cost it its shirts.
- A changed order counts as a sale of its new blank and quantity, from when it was first placed.
- A write-off keeps the blank that its shirts were on, even if its order is later changed. To restore a shirt that turns up, or was written off by mistake, a manager records a late report and an adjustment for its blank. The run then lists a print that never happened, and a returned shirt comes back as new.
- A shirt that fails inspection isn't among the write-offs, since it never became stock. A return doesn't create a replacement order.

### Runs and reports
- A design has one open run at most, and it takes a waiting order to start one. An open run is offered extra copies until it's finished.
- A run that isn't on the press is placed in the plan by its oldest order that there's a blank for. If there's a blank for none, it isn't listed and gets no extra copies.
- A report goes by the blanks and orders as they are now, and needn't follow the sheet. It may print ahead a design that never sells, or print for a newer order on a scarce blank that the plan meant for an older one. An ordinary one that breaks rule 1 is refused whole, even if it fitted the sheet until an order arrived, was canceled, changed or filled by a return, or a reserve was raised. A late report's shirts are handed out like any others.
- A misprint is an order's if one is waiting for that design and blank and the report has no extra copies. Any number of those may use the reserve and other orders' blanks. Otherwise it counts as printing ahead, even on the wrong size. So misprints should be reported with or before the good prints that replace them.
- Weeks of sales are counted back from the present moment, and not by the calendar. If the clock is put back, a sale isn't counted until its time comes again. A new design is judged on all eight weeks, including those before it existed, so it's printed ahead cautiously at first.

### Blanks and buying
- A color and size is listed once, ignoring case and how an accent was typed. Any other difference, even a doubled space, makes it another blank.
- A purchase needn't be in whole cases, or follow the advice. Its `due_on` can only be moved while it's open.
- What's outstanding counts as incoming however far off it is, and `covered_on` may be in the past if it's overdue.
- A delivery is taken whole or not at all. A damaged blank comes off what's outstanding, so the purchase doesn't wait for its replacement. An adjustment for a miscounted delivery doesn't change what its purchase shows.
- The advice isn't capped, so more than 1,000,000 of a blank takes several purchases.

### Accounts
- Nothing is deleted. To lock someone out, a manager issues them a new token and discards it.
- Nothing records who had a design before it was moved.
- Orders and designs are numbered across the whole shop, so the gaps in a designer's own ids show how many others there were, though not whose or what.

### Refusals and sizes
- A malformed change to an order, shipment, cancellation, finish or request for a token gets 400 ahead of any 404, and of any 409 about what it names. A body of only spaces is malformed.
- A change to a closed order gets `order_closed` even if it's empty, or names an unknown blank. A shipment gets `order_closed` ahead of `not_as_packed`, which includes an unknown blank, and that ahead of `not_ready`.
- A delivery of a `blank_id` that doesn't exist gets 404. A real blank that isn't on the purchase gets 409 `not_outstanding`.
- A `designer_id` that isn't a designer's gets 404, even a manager's.
- A filter with no `=`, such as `?reference`, counts as empty. An empty `after` asks for the first page, and an empty `limit` gets 400.
- An order has up to 10,000 shirts, a report up to 10,000 good prints and 10,000 misprints, and a write-off up to 10,000 returned shirts and 10,000 new. A reserve or an adjustment is up to 1,000,000 blanks, a cost up to 10,000,000 cents, and a name, such as a supplier's, up to 100 characters.
- A purchase or a delivery has 1 to 100 lines, each for a different blank and at least one of it, with counts up to 1,000,000. `lead_days` is 0 to 365, and `case_size` 1 to 10,000.
