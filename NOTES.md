# Notes

## Open questions
- **Should punctuation count as part of a note's word?** The ticket refuses just the notes whose whole
  words match, and a word in the book ends only at a space. So `extra Thapa 1: for Magar, who is ill` and
  `product firewood limit 0: Closed.` are accepted, and their notes do nothing. Refusing them would
  stop some books that print today.

## Rules that must always hold
1. A day worked for a neighbor credits exactly one household: the neighbor's.
2. When a household divides, the days owed are shared without any being gained or lost.
3. Duties that fell during an approved exemption never lead to a suspension, whatever is entered about
   that hardship afterwards, and however the household divides. No other day is excused.
4. We lose a right only when we owe more than the group's own limit, and doing what the notice says
   gets it back.
5. Leaving and returning neither wipes what we owe nor adds to it.
6. Our statement accounts for every day that we are said to owe.
7. The notice shows a request as waiting exactly when it had been entered by that day, and no decision
   in the book answers it.
8. A roll line that the book accepts counts somebody's attendance.
9. The standing for a day comes from just the entries up to that day, and the book's approvals.
10. If an exemption was approved for my family before it divided, it goes on for each resulting
    household until it's ended for that one, and no duty that fell during it leads to a suspension.
11. A line with no date counts only for the call that it was written under.
12. If the notice says that I have some left, collecting just that much as that day's next entry is
    allowed, and any more isn't.
13. Dividing, leaving or returning never adds to what is left of a family's allowance for that period.
14. Duties that fell during an approved exemption never get a collection marked `suspended`.
15. Ending an exemption never makes anyone exempt on a day when they weren't.
16. Ending my exemption changes no balance of any other household that's already in the book.
17. A division gives days to more than one new household only when I wrote every share.
18. A product that's closed or has a season opens all year only by an entry that says `open`.
19. A mistake on a roll names the line that has it.

## Other rules
- Work days, patrol turns and meetings aren't owed separately. The group says how many days each is
  worth, and a household has one balance, counted in half days.
- An exemption that is approved late covers the past. Every standing, even one for an earlier date, is
  worked out as if the household had not been called during the exemption. Work and fees that it gave
  meanwhile settle other duties, or stay in hand.
- An `ends` entry takes effect at its place in the book. A call above it stays excused, even one after
  the new last day or on the entry's own date, and a notice for an earlier date shows the old period.
- An `ends` entry can only shorten. To give the days back, approve them again below it. That covers the
  past, as any late approval does, and has its own row on the notice.
- A household that is away can have its exemption ended.
- An exemption doesn't lift a suspension for duties from before it began.
- One person's day that was entered twice is caught only on one roll, and by name. The book takes
  `Gurung` and `Gurung/Sita` for two people, and doesn't compare rolls with each other or with extra
  work, since one day can hold both a work call and a night patrol.
- Dates are in either Bikram Sambat or Gregorian. They are only compared, never counted, so any month
  may have up to 32 days, and a date such as 2027-02-31 is not caught.
- Entries of one day take effect in the book's order. A mistake anywhere in the book stops every report.
- One mistake is reported at a time: the first line that can't be read, or else the first that makes no
  sense. A missing share or season, a name that ends in a visarga and a rule in a note are of the first kind.
- A duty is owed from the day of its call, with no grace period, even if no roll has been entered yet.
- A comment is a cancelled call only if its date and `call` read as they would in an entry. So
  `# 2083-05-12 call: Rained off` is one, but not `# 2083-05-12 called off` or `# 2083-05-12: call Ram`.
  Nor is `# Rained off 2083-05-12 call work all`, so a roll under that goes to the call above.
- Work beyond what is owed, and fees paid ahead, stay in hand for later duties. They never expire.
- At a work day or a patrol every turn counts, even for a household that is exempt, away or not called.
- Coming to a meeting only settles that meeting, and nobody can stand in at one.
- A change of worth or fee leaves past entries alone. A new limit applies at once to what is owed.
- A payment that isn't the exact fee for some half days is refused.
- A household that is away can pay, work, be worked for and divide, but can't be named in a call. Its
  branches are away too, until each returns.
- A division shares days in hand as it does days owed. Each new household in turn takes its share of
  what is left, to the nearest half day with a tie toward zero, and the original keeps the rest.
- A branch's own exemption can't begin before the day of the division. Nor can it be approved for that
  day if a duty was missed above the division, unless the household that was called is exempt too.
- A request stays with the household that it names, so a decision for a branch doesn't answer it.
- The notice has one row for each of a household's periods that covers its day, however often that was
  approved: first its own, in the book's order, and then those handed down. Periods that only overlap
  have a row each, and so does every waiting request, even a repeated one.
- A season that is written out is a season, even `season 01-01 12-32`, which covers every day.
- A suspension is shown even out of season. The notice leaves out the reason for a hardship.
- The allowance in force sets the period, for divisions as for collections. So after a change from
  `month` to `year`, households that divided earlier in that year share again, and what was collected
  while there was no cap counts too.
- A family that shares an allowance includes its households that are away or suspended. Once nothing is
  left, each of the others is shown as `used up`, without `shared`.
- Using up an allowance isn't a suspension, so it has no remedy. Regaining a right adds nothing to it.
- The note that prints after a cap is the product's. A note on an `allowance` entry is never printed.
- The book is UTF-8, and its lines end with LF or CR LF. Any other line break within a line is a mistake,
  even in a comment.
- In the text, names match whatever their case or invisible joiners, and print as first spelled.
  Digits in a name have to match as they are, so `घर1` and `घर१` are two names. A unit is a name
  too, so `Bhari` is no change from `bhari`, and it shares its spelling with any household of that name.
- To keep sums from overflowing, one entry is for at most 1,000 days, a share is at most 1,000, and
  the fee is at most Rs 1,000,000. A remedy for more days than that is entered in parts.
