# Notes

## Open questions about the spec
- **What if an order arrives, or a reserve is raised, after the extra copies are already on the press?** The order wins. The run's sheet shrinks at once, and a report of extra copies that no longer fit is refused. So operators should read the sheet just before they print extras, and report as they go.
- **How large is "the shared reserve"?** A manager sets one for each color and size, and all designs share it. Orders may use it. Printing ahead may not.
- **What are "recent", "steady" and "the risk"?** The spec gives no numbers. README.md has the ones chosen here, and the owner should check them against the shop's experience.
- **Who enters orders and deliveries?** The spec names nobody, so there are two more roles. A clerk (a person or the storefront) enters orders, and a manager can do everything.

## Rules that must always hold
1. Printing ahead never takes a blank that an open order needs, and never dips into the reserve.
2. Every print or misprint uses exactly one blank, of its own color and size.
3. A returned shirt goes to nobody until it has passed inspection.
4. No order waits while a shirt that would fill it sits on the shelf. Returned shirts go first, and the oldest order is served first.
5. No printed shirt is lost, or promised to two orders.
6. Extra copies are only planned for steady sellers, and only when the saved setup outweighs the risk.
7. A designer sees only their own designs and orders.
