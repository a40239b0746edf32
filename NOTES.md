# Notes

## Open questions about the spec
- **What if an order arrives, or a reserve is raised, after the extra copies are already on the press?** The order wins. The run's sheet shrinks at once, and a report of extra copies that no longer fit is refused. So operators should read the sheet just before they print extras, and report as they go.
- **What if a refused report's shirts were really printed?** The spec says both that printing ahead never takes a needed blank and that every print uses one. The service keeps the first and refuses the whole report, even if the shirts only became extras because their order was canceled or filled by a return mid-print. Until it's accepted, the count of blanks is too high, and the plan relies on blanks that are gone. It can be sent again while the run is open, once a delivery or a lower reserve makes room. If other orders need the blanks, only a delivery does. A manager can write the blanks off instead, but then the good shirts never become stock. The alternative is to accept such a report, and show the shortage.
- **Whose is a misprint?** It's an order's if one is waiting for that design and blank and the report has no extra copies. Otherwise it counts as printing ahead. So misprints should be reported with or before the good prints that replace them. That errs both ways. While one shirt is waited for, any number of misprints may use the reserve and other orders' blanks, even if they were tries at extra copies. And a misprint on the wrong size is refused if that size has none spare. The alternative is to have the operator say what each was for.
- **How is a wrong report put right?** It can't be. If 100 good prints are typed for 10, an adjustment restores the blanks, but 90 shirts that don't exist stay on the shelf. Later orders get them, show as ready and are never planned. The same goes for a printed shirt that's lost or spoiled, or passed by mistake. The alternative is a manager's write-off of printed shirts, from a shelf or an open order.
- **Should a report have to follow the sheet?** It needn't. It may print ahead a design that never sells, as long as rule 1 holds. It may also print for a newer order on a scarce blank that the plan meant for an older one. The alternative is to refuse those, though the shirts have been printed by then.
- **How large is "the shared reserve"?** A manager sets one for each color and size, and all designs share it. Orders may use it. Printing ahead may not.
- **What are "recent", "steady" and "the risk"?** The spec gives no numbers. README.md has the ones chosen here, and the owner should check them against the shop's experience.
- **Who enters orders and deliveries?** The spec names nobody, so there are two more roles. A clerk (a person or the storefront) enters orders, and a manager can do everything.
- **May a designer know how busy the shop is?** Orders and designs are numbered across the whole shop, so the gaps in a designer's own ids show how many others there were, though not whose or what. Hiding that would take random ids.

## Rules that must always hold
1. Printing ahead never takes a blank that an open order needs, and never dips into the reserve.
2. Every print or misprint uses exactly one blank, of its own color and size.
3. A returned shirt goes to nobody until it has passed inspection.
4. No order waits while a shirt that would fill it sits on the shelf. Returned shirts go first, and the oldest order is served first, so it gets the returned ones.
5. No printed shirt is lost, or promised to two orders.
6. Extra copies are only planned for steady sellers, and only when the saved setup outweighs the risk. Scarce blanks go to the likeliest copies.
7. A designer sees only their own designs and orders.
8. A report, a shipment, a cancellation and an inspection are final. Only a shipped order's shirts can come back, each once.
9. Only an account's latest token works. The admin's is always `ADMIN_TOKEN`.

## Other rules
- An order is taken even when its blanks have run out. It ships whole or not at all.
- An order that's partly filled keeps its shirts, and one that holds a new shirt doesn't swap it for a later return.
- A canceled order's shirts go to the next waiting order or to the shelf, with no inspection.
- A shirt that fails inspection is written off. A return doesn't create a replacement order.
- A design has one open run at most, and it takes a waiting order to start one. An open run is offered extra copies until it's finished, and takes no reports after that.
- A run that isn't on the press is placed in the plan by its oldest order that there's a blank for. If there's a blank for none, it isn't listed and gets no extra copies.
- Weeks are counted back from the present moment, and not by the calendar. If the clock is put back, a sale isn't counted until its time comes again.
- A new design is judged on all eight weeks, including those before it existed, so it's printed ahead cautiously at first.
- A color and size is listed once, ignoring case and how an accent was typed. Any other difference, even a doubled space, makes it another blank.
- Nothing is deleted. To lock someone out, a manager issues them a new token and discards it.
- A filter that's sent empty, such as `?reference=`, is ignored.
- An order has up to 10,000 shirts, and a report up to 10,000 good prints and 10,000 misprints. A reserve or an adjustment is up to 1,000,000 blanks, a cost up to 10,000,000 cents, and a name up to 100 characters.
