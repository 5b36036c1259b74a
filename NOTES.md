# Notes

## Open questions
- **Is a cap for one offer, or for a sponsor's whole night?** Both are kept. Every offer has a cap,
  and a sponsor may have another over all of theirs. That one is spent first come, first served, so
  it can cut a bonus short.
- **Which cause gets a bonus that names none?** The cause of the gift that wins it.
- **Does sponsors' money count toward a bonus for reaching a total?** No, since that would be
  matching it. It does count toward a cause's goal.

## Rules that must always hold
1. Money given for one cause never fills another's thermometer, and nor does what it draws from
   sponsors.
2. No sponsor pays beyond the promised cap.
3. Matching money is never itself matched.
4. Correcting a pledge gives the same totals, to the cent, as entering it correctly at first.
5. A gift gets everything that it was promised, from every offer that covers it.
6. What the screen says would win a bonus does win it.
7. No pledge is lost or entered twice, even when several volunteers type at once.
