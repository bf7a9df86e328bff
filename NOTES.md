# Notes

## Rules that must always hold
1. A day worked for a neighbor credits exactly one household: the neighbor's.
2. When a household divides, the days owed are shared without any being gained or lost. They go to more
   than one new household only when I wrote every share.
3. Duties that fell during an approved exemption never lead to a suspension, or get a collection marked
   `suspended`, whatever is entered about that hardship afterwards and however the household divides. An
   exemption that was approved for my family before it divided goes on for each resulting household,
   until it's ended for that one. No other day is excused.
4. Ending my exemption never makes anyone exempt on a day when they weren't, and changes no balance of
   any other household that's already in the book.
5. We lose a right only when we owe more than the group's own limit, and doing what the notice says
   gets it back.
6. Leaving and returning neither wipes what we owe nor adds to it.
7. The notice shows a request as waiting exactly when it had been entered by that day, and no decision
   in the book answers it.
8. A line with no date counts only for the call that it was written under. A roll line that the book
   accepts counts somebody's attendance, and a mistake on a roll names the line that has it.
9. The standing for a day comes from just the entries up to that day, and the book's decisions on
   hardships. Of the later ones, an `approved` can excuse that day's duties, and an `approved` or a
   `declined` can take a waiting row off its notice.
10. Our statement accounts for every day that we are said to owe.
11. If the notice says that I have some left, collecting just that much as that day's next entry is
    allowed, and any more isn't.
12. Dividing, leaving or returning never adds to what is left of a family's allowance for that period.
13. A product that's closed or has a season opens all year only by an entry that says `open`.

## Other rules
**Duties and balances**
- A duty is owed from the day of its call, with no grace period, even if no roll has been entered yet.
- At a work day or a patrol every turn counts, even for a household that is exempt, away or not called.
  Coming to a meeting only settles that meeting, and nobody can stand in at one.
- Work days, patrol turns and meetings aren't owed separately. A household has one balance, and work
  beyond what is owed and fees paid ahead stay in hand for later duties. They never expire.
- A change of worth or fee leaves past entries alone. A new limit applies at once to what is owed.
- A household that is away can pay, work, be worked for, divide and have its exemption ended, but can't
  be named in a call. Its branches are away too, until each returns.
- A division shares days in hand as it does days owed. A share that falls midway between two half days
  is rounded toward zero, and the original keeps the rest.

**Hardship**
- An exemption that is approved late covers the past. Every standing, even one for an earlier date, is
  worked out as if the household had not been called during the exemption. Work and fees that it gave
  meanwhile settle other duties, or stay in hand.
- An exemption doesn't lift a suspension for duties from before it began.
- An `ends` entry can only shorten. To give the days back, approve them again below it.
- A branch's own exemption can't begin before the day of the division. Nor can it be approved for that
  day if a duty was missed above the division, unless the household that was called is exempt too.

**Allowances**
- The allowance in force sets the period, for divisions as for collections. So after a change from
  `month` to `year`, households that divided earlier in that year share again, and what was collected
  while there was no cap counts too.
- A family that shares an allowance includes its households that are away or suspended. Once nothing is
  left, each of the others is shown as `used up`, without `shared`.
- Using up an allowance isn't a suspension, so it has no remedy. Regaining a right adds nothing to it.

**The notice**
- A suspension is shown even out of season. The reason for a hardship is left out.
- There is one row for each of a household's exempt periods that covers the day, however often that was
  approved: first its own, in the book's order, and then those handed down. Periods that only overlap
  have a row each.
- The note that prints after a cap is the product's. A note on an `allowance` entry is never printed.

**The book's text**
- Entries of one day take effect in the book's order. A mistake anywhere in the book stops every report.
- One mistake is reported at a time: the first line that can't be read, or else the first that makes no
  sense. A missing share or season, a name that ends in a visarga and a rule in a note are of the first kind.
- The book is UTF-8, and its lines end with LF or CR LF. Any other line break within a line is a mistake,
  even in a comment.
- Names match whatever their case or invisible joiners, and print as first spelled. Digits in a name have
  to match as they are, so `घर1` and `घर१` are two names. A unit is a name too, so `Bhari` is no change
  from `bhari`, and it shares its spelling with any household of that name.
- A season that is written out is a season, even `season 01-01 12-32`, which covers every day.
