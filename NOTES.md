# Notes

## Rules that must always hold
1. Printing ahead never takes a blank that an open order needs, and never dips into the reserve. That goes for every plan and ordinary report. Only a manager's late report, of shirts that are already printed, isn't held to it.
2. Every print or misprint, late or not, uses exactly one blank, of its own color and size.
3. A returned shirt goes to nobody until it has passed inspection.
4. No order waits while a shirt that would fill it sits on the shelf. Returned shirts go first, and the oldest order is served first, so it gets the returned ones.
5. Every good print and passed return is on a shelf, held by an order, shipped or written off, exactly once.
6. Extra copies are only planned for steady sellers, and only when the saved setup outweighs the risk. Scarce blanks go to the likeliest copies.
7. A designer sees only the designs that are theirs now, and those designs' orders.
8. A report, a shipment, a cancellation, an inspection, a write-off and a delivery are final. Only a shipped order's shirts can come back, each once.
9. Only an account's latest token works. The admin's is always `ADMIN_TOKEN`.
10. Only a manager writes shirts off, from a shelf or an open order, and never more of either kind than it holds. That changes no count of blanks, sale, report or verdict.
11. Every blank that's bought is outstanding, delivered good, delivered damaged or canceled, exactly once. Only the good ones go on hand.
12. Nothing is planned or printed on a blank that hasn't arrived, even by a late report.
13. Buying just what's advised leaves nothing to buy, with no whole case too many.
14. A changed order is still the same order, and as old as it was: it keeps its `id`, `reference`, design and `placed_at`.
15. A request that's refused changes nothing.
16. A shipment that says what was packed is saved only if that's just what the order is for.
17. One job that's entered within a week never raises `weekly` above the best of the weeks that it isn't in.

## Other rules
- An order is taken even when its blanks have run out. It ships whole or not at all.
- An order that's partly filled keeps its shirts, and one that holds a new shirt doesn't swap it for a later return.
- A canceled order's shirts go to the next waiting order or to the shelf, with no inspection.
- An order that's changed to another blank gives up all its shirts. One that's cut to fewer than it holds gives up just the surplus, new shirts before returned ones. They go where a canceled order's would. So changing an order and changing it back can cost it its shirts, if another order took them meanwhile.
- A changed order is filled from its shelf at once, but takes no shirt from another order, even a newer one. So a `ready` order can go back to `waiting`. It does come before newer orders for scarce blanks and for the next shirts.
- A changed order counts as a sale of its new blank and quantity, from when it was first placed.
- A change to a closed order gets 409 `order_closed` even if it's empty, or names an unknown blank. A malformed one gets 400 first.
- A shipment's refusals come in this order: 400 if it's malformed, 404, `order_closed`, `not_as_packed` and `not_ready`. An unknown `blank_id` is `not_as_packed`.
- On a write that takes no body, anything but `{}` gets 400 ahead of any 404 or 409, even a body of only spaces.
- A write-off keeps the blank that its shirts were on, even if its order is later changed to another.
- An order whose shirts are written off keeps its place by age. It's refilled from the shelf at once, but takes none from another order, even a newer one. What it still lacks is planned as usual.
- Nothing undoes a write-off. To restore a lost shirt that turns up, or one that was written off by mistake, a manager records a late report and an adjustment for its blank. The run then lists a print that never happened, and a returned shirt comes back as new.
- A shirt that fails inspection never becomes stock, so it isn't among the write-offs. A return doesn't create a replacement order.
- A design has one open run at most, and it takes a waiting order to start one. An open run is offered extra copies until it's finished, and takes only late reports after that.
- An order wins over a sheet. If one arrives, or a reserve is raised, while extra copies are on the press, the sheet shrinks at once, and an ordinary report that no longer fits is refused whole. So is one whose shirts only became extras because their order was canceled, changed or filled by a return. A manager can then record it as a late report.
- A late report is never refused for the sake of an order or the reserve, but it can't use more blanks than are on hand. Its shirts are handed out like any others, and any shortage shows in the plan.
- A misprint is an order's if one is waiting for that design and blank and the report has no extra copies. Any number of those may use the reserve and other orders' blanks. Otherwise it counts as printing ahead, even on the wrong size. So misprints should be reported with or before the good prints that replace them.
- A report needn't follow the sheet. It may print ahead a design that never sells, as long as rule 1 holds, or print for a newer order on a scarce blank that the plan meant for an older one.
- A manager sets a reserve for each color and size, and all designs share it. Orders may use it.
- "Recent", "steady" and "the risk" have the numbers in README.md, under "When it prints ahead".
- A run that isn't on the press is placed in the plan by its oldest order that there's a blank for. If there's a blank for none, it isn't listed and gets no extra copies.
- Weeks are counted back from the present moment, and not by the calendar. If the clock is put back, a sale isn't counted until its time comes again.
- A new design is judged on all eight weeks, including those before it existed, so it's printed ahead cautiously at first.
- A color and size is listed once, ignoring case and how an accent was typed. Any other difference, even a doubled space, makes it another blank.
- A delivery is taken whole or not at all. A damaged blank comes off what's outstanding, so the purchase doesn't wait for its replacement.
- A delivery of a `blank_id` that doesn't exist gets 404. A real blank that isn't on the purchase gets 409 `not_outstanding`.
- An adjustment corrects a miscounted delivery's blanks on hand, but not what its purchase shows as delivered or outstanding.
- Only a purchase's `due_on` can be edited, and only while it's open. A purchase needn't be in whole cases, or follow the advice.
- What's outstanding counts as incoming however overdue or far off it is. So it holds back the advice until it's delivered or canceled, and `covered_on` may be in the past.
- The advice goes by sales alone, and not by the printed stock or by whether a seller is steady. It isn't capped, so more than 1,000,000 of a blank takes several purchases.
- Beside the spec's three roles there are two more. A clerk (a person or the storefront) enters orders, and a manager can do everything.
- A `designer_id` that isn't a designer's gets 404, even a manager's, and no cost that's sent with it is saved. Nothing records who had a design before.
- Orders and designs are numbered across the whole shop, so the gaps in a designer's own ids show how many others there were, though not whose or what.
- Nothing is deleted. To lock someone out, a manager issues them a new token and discards it.
- A filter with no `=`, such as `?reference`, counts as empty. An empty `after` asks for the first page, and an empty `limit` gets 400.
- An order has up to 10,000 shirts, a report up to 10,000 good prints and 10,000 misprints, and a write-off up to 10,000 returned shirts and 10,000 new. A reserve or an adjustment is up to 1,000,000 blanks, a cost up to 10,000,000 cents, and a name, such as a supplier's, up to 100 characters.
- A purchase or a delivery has 1 to 100 lines, each for a different blank and at least one of it, with counts up to 1,000,000. `lead_days` is 0 to 365, and `case_size` 1 to 10,000.
