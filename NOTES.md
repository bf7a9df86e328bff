# Notes

## Open questions
SPEC.md is a brief, so these are decisions that the owner may want to reverse.

- **Are work days, patrol turns and meetings owed separately?** No. The group says how many days each
  is worth, and a household has one balance, counted in half days.
- **Does an exemption that is approved late cover the past?** Yes. Every standing, even one for an
  earlier date, is worked out as if the household had not been called during the exemption. Work and
  fees that it gave meanwhile settle other duties, or stay in hand.
- **Does an exemption lift a suspension for duties from before it began?** No.
- **Who keeps an exemption when a household divides?** One that is in force on that day carries on
  for all the resulting households, since the book doesn't say whose hardship it was.
- **Which calendar?** Either Bikram Sambat or Gregorian. Dates are only compared, never counted, so
  any month may have up to 32 days, and a date such as 2027-02-31 is not caught.

## Rules that must always hold
1. A day worked for a neighbor credits exactly one household: the neighbor's.
2. When a household divides, the days owed are shared without any being gained or lost.
3. Duties that fell during an approved exemption never lead to a suspension.
4. We lose a right only when we owe more than the group's own limit, and doing what the notice says
   gets it back.
5. Leaving and returning neither wipes what we owe nor adds to it.
6. Our statement accounts for every day that we are said to owe.
