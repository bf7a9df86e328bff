# Forest Group Household Standing

In a Nepali community forest, member households share the work, and may collect firewood and fodder
under rules that they set themselves. The group's secretary keeps a book of those rules, of the work
days and of who came. This program reads the book, and prints a notice of what each household owes,
what it may collect, and how it can regain a suspended right. It never changes the book.

## A first notice
The book is a text file. This one is [example/short.txt](example/short.txt).

    2083-04-01 worth work 1
    2083-04-01 fee 500
    2083-04-01 product firewood limit 0
    2083-04-01 join Magar Thapa Pariyar

    2083-05-02 call work all: Planting the landslide
      present Thapa
      stand-in Thapa/Sita for Pariyar

A work day counts for one day, Rs 500 settles a day, and a household that owes anything may not collect
firewood. Everyone was called to plant. Thapa came, Thapa's Sita worked for Pariyar, and nobody came for
Magar. From this folder, build the program once, and then ask for the notice at the end of that day.

    stet build
    tmp/main standing example/short.txt 2083-05-02

It prints this.

    Standing at the end of 2083-05-02

    The group's rules
    firewood  open all year  suspended above 0 days owed

    Who may collect what
    household  balance       firewood
    Magar      owes 1 day    SUSPENDED
    Thapa      owes nothing  yes
    Pariyar    owes nothing  yes

    How to regain a right
    Magar  firewood  do 1 day of extra work, or pay Rs 500

## The commands
[example/book.txt](example/book.txt) is a fuller book to start from, and these commands run on it.

    tmp/main check example/book.txt
    tmp/main standing example/book.txt 2083-09-05
    tmp/main statement example/book.txt 2083-09-05 Magar
    tmp/main collections example/book.txt 2083-08-01 2083-09-05

- `check` says that the book is in order, or else gives the line of a mistake.
- `standing` prints [the notice](example/standing.txt) at the end of that day.
- `statement` prints [how one household's balance came about](example/statement.txt).
- `collections` prints [the totals, and what wasn't allowed](example/collections.txt), from the first day
  to the last.

The exit code is 1 for a mistake in the book, 2 for a wrong argument or an unreadable file, and 3 if the
output was lost.

## Keeping the book
Each entry begins with its date, and entries go in order of date. Use either Bikram Sambat or the
Gregorian calendar, and keep to it. A note may follow a colon, and a line that begins with # is a comment.
Names are single words in any script, and digits may be Devanagari.

| After the date | What it means |
|-|-|
| `worth meeting 0.5` | From now on, a meeting counts for half a day. `work` and `patrol` are set in the same way. |
| `fee 500` | Rs 500 settles a day. After `fee none`, only work does. |
| `product firewood limit 1 season 09-01 11-30: Dry wood only` | Firewood may be collected in that season, and a household that owes more than 1 day is suspended. The limit may be `none`. In place of the season, write `closed`, or `open` for all year, which is also what leaving it out means. The notice prints the newest entry's note. |
| `allowance firewood 4 bhari month` | Each household may collect 4 bhari a month. The period may also be `day`, or `year 04-01` for a year that begins on that day. `allowance fodder any bhari` sets no cap. |
| `join Thapa Gurung` | These households become members. |
| `call work all`, `call patrol Magar Tamang` | Everyone is called to a duty, or just those who are named. |
| `extra Thapa 1.5`, `extra Thapa 1 for Magar` | Thapa did extra work, for itself or for a neighbor. |
| `pay Gurung 750` | Gurung paid for some whole or half days. It has to be their exact price at the current fee. |
| `collect Magar firewood 2` | Magar took this much, whether or not it was allowed to. |
| `leave Tamang`, `return Tamang` | While Tamang is away, it isn't called and may collect nothing. Its balance waits for it. |
| `divide Magar=2 Kanchha=1` | Magar carries on, and Kanchha branches off with a third of the balance. In a division into two, a share is 1 if it's left out. |
| `hardship Pariyar 2083-07-01 2083-09-30 approved` | Pariyar is exempt from duties on those days. Write `pending` for a request, and `declined` for a refusal. The last day may be `onward`. |
| `hardship Pariyar ends 2083-09-14` | Pariyar's exemption ends early, and that is its last exempt day. |

### Calls and their rolls
A call's roll goes on the lines under it, with no date. Whoever was called and isn't covered by the
roll owes the duty.

    2083-05-02 call work all: Planting the landslide
      worth 2
      present Thapa Gurung/Dil Tamang
      stand-in Gurung/Sita for Pariyar

`present` lists those who came for their own households, and `stand-in` gives one person's day to a
neighbor. If a household sends two people, name at least one of them. The names go before any colon, and
a `present` line that names nobody is a mistake, so when nobody came, leave the line out. A call that was
longer or shorter than usual may have one `worth` line.

To cancel a call, put # before its first line and before each line under it. A comment that begins with a
date and the word `call`, after its # signs and spaces, is a cancelled call, and a line with no date
between it and the next entry is a mistake. Other comments may go anywhere in a roll.

### Hardship
To enter the committee's decision on a hardship, leave the request as it is, and add an entry below it
with the days that were approved or declined.

    2083-05-01 hardship Magar 2083-05-01 2083-06-30 pending: In hospital
    2083-05-10 hardship Magar 2083-05-01 2083-05-30 approved

A decision answers each of that household's requests above it that shares at least one day with it.
Both ends of a period count, and `onward` has no end. An answered request is never shown as waiting,
even on a notice for a date before the decision. Only approved days are exempt, and a `declined` or
`pending` entry takes back nothing that was approved.

The book doesn't say whose hardship it was, so a new household gets each exemption of the dividing one
that covers the day of the division. It also gets each one that begins later, if its approval is above
the division in the book. Both pass down later divisions in the same way.

### Ending an exemption
Leave the approval as it is, and add an entry with the last exempt day.

    2083-06-10 hardship Magar ends 2083-06-14: Back from hospital

That day becomes the last of each of Magar's exemptions, its own or handed down, that covers it and was
approved above the entry. It's a mistake if there is none. From the entry's date on, and not before, the
notice shows the shortened period. The entry has no row on the statement, and answers no request.

The day may be before the entry's date, but **a call above the entry that was excused stays excused,**
since it fell during an approved exemption. Magar owes the calls below the entry that are after that day,
unless another exemption covers them.

The entry is for the named household alone. One that has already branched off keeps its exemption until
it gets an entry of its own, and one that branches off below the entry inherits from the shortened period.

### Allowances
A product needs an allowance before it's collected. It keeps that when it's entered again, and its unit
never changes. Amounts are whole numbers, from 1 up.

What is left is the allowance less all that was collected so far in the period, and never below 0.
Nothing carries over, and a new allowance applies at once. Newcomers get the whole amount, and leaving
and returning reset nothing. Households that are linked by divisions made in the period share one
allowance until it ends. The notice says `3 bhari left`, `3 bhari left, shared` or `used up`.

Each collection gets the first of these verdicts that applies at its place in the book: `away`,
`suspended`, `closed`, `over by 1 bhari` and `allowed`. Whichever it is, the collection counts in full
and changes no balance. Of the entries below it, only a hardship's approval can change the verdict.

### Slips that are refused
These would pass for something that you didn't mean, so each is reported as a mistake.
- A division into three or more has to give every share, as in `divide Magar=1 Kanchha=1 Saila=1`.
- If a product is closed or has a season, its next entry has to say `season`, `closed` or `open`.
  Otherwise a new limit would also open it all year.
- A note changes nothing, so `extra Thapa 1: for Magar` is refused. Write `extra Thapa 1 for Magar`. This
  goes for an entry with no `for` of its own, whose note begins with `for` and another household that was
  entered above. A note's words match in any case.
- Likewise, a product's note can't begin with the word `closed` or `season`, unless the entry says
  `season`, `closed` or `open` before the colon.
- No name of a household, person, product or unit may end in a visarga (ः), invisible joiners aside, since
  it looks like the colon. One inside a name, as in `दुःखी`, is fine, and so is any in a note or a comment.
- A hardship's first and last days, and the day in an `ends` entry, have to be in a year that is within 40
  of the entry's own. That catches a date from the other calendar, whatever the decision. For no end,
  write `onward`.

## Limits
**Some slips aren't caught.**
- `join Ram Bahadur` makes two households, and a misspelled product is a new product.
- A note's word ends only at a space. So `extra Thapa 1: for Magar, who is ill` is accepted, and the day
  goes to Thapa. `product firewood limit 0: Closed.` is accepted too, and leaves firewood open.
- A comment cancels a call only if it begins with the date and the whole word `call`, before any colon.
  A roll under `# Rained off 2083-05-12 call work all` or `# 2083-05-12 called off` goes to the call above.
- One person's day that is entered twice is caught only on one roll, and by name. `Gurung` and
  `Gurung/Sita` are two people, and a roll isn't compared with other rolls or with extra work.
- A wrong year on the book's last entries is accepted, so `2084-05-02 extra Magar 1`, meant for 2083,
  counts on no notice of 2083, and the slip shows only when the next entry is out of order.
- A wrong year in an approval is accepted if it's within 40 years, so a first day of `2048-05-01`, typed for
  `2084-05-01`, excuses every duty since the household joined.
- Dates are only compared, so any month may have up to 32 days, and 2027-02-31 is accepted.

**Some changes to an exemption need care.**
- A request that's approved after a division, for days that begin after it, needs approving for the branch too.
- To extend a parent's exemption and not a branch's, approve only added days after the division. An
  approval that covers the day of the division is handed down whole.
- An approved exemption that hasn't begun can't be withdrawn: `ends` refuses a day before its first, so
  that first day stays exempt unless you change the approval's own line.
- An accepted ending can leave an `onward` exemption running, if that one begins after the ending's day or
  belongs to a branch that has already divided off, so look under "Hardship" on the notice afterwards.

**Amounts have upper bounds, and a large book takes memory.**
- One entry is for at most 1,000 days, so a larger remedy is entered in parts. A share is at most 1,000,
  the fee is at most Rs 1,000,000, and an allowance or a collection is at most 1,000,000.
- Thirty years of 2,000 households, all called twice a month, take a second or two, and 330 MB. More calls
  take more of both. Half a million collections take about as long, and up to 360 MB.

[NOTES.md](NOTES.md) has the rules that must always hold, and some finer ones.

## What is proved, and what is only tested
A proof shows that a promise holds for every book, where a test only tries some books.

The proofs cover the way from a book's entries to each household's balance, rights and remedies on the
notice. **Reading the text, and putting the answers into words and figures, are only tested.** So are the
statement, the report of collections with its totals, the notice's lists of rules and of hardships, the
line and reason given for a mistake, and the command with its exit codes.

The promises in bold below are proved.

**The book**
- **A book is accepted exactly when its entries are in order and each makes sense,** and a refusal
  names the first that doesn't. For example, a household has to have joined, a hardship's days have to be
  within 40 years, and an ending needs an exemption to end.
- **When a call is refused for its roll, the refusal names the earliest turn that is wrong,** and only if
  the call itself makes sense. Finding that turn's line in the text is only tested.
- **A day's balances and rights come from just the entries up to that day, and the book's approvals.** So
  do who the members are, who is away or exempt, and the rules in force.
- **A roll line that is accepted adds somebody to a roll.** That it adds the right people, and only to
  the call that it was written under, is only tested.

**Balances**
- **A day worked for a neighbor credits exactly one household.** A turn at a work day or a patrol,
  or a piece of extra work, lowers the balance of the household that it was done for and of no other.
  The same worker's name is never on one roll twice.
- **A division gains and loses no days.** The resulting households together owe what the original
  did, and nobody else's balance changes.
- **A division follows the shares that were entered.** Each new household in turn takes its part of what
  is left, to the nearest half day. Nobody's part is off by more than a quarter day for each new
  household, and a share of 0 gets nothing.
- **Leaving and returning change no balance,** and nothing falls due while a household is away.
- **A payment settles exactly what it's worth at the fee.**
- **A balance is always the sum of the household's history.**

**Hardship**
- **A household is exempt on just the days that were approved for it or handed down to it, less those
  that were ended.** A division hands down an exemption that covers its day, and a later one that was
  approved above it. A pending or declined request excuses nothing, and takes nothing back.
- **An approval counts for calls anywhere in the book, but an ending only for the calls below it.** So a
  call above a backdated ending stays excused, even if it's after the last exempt day.
- **Duties that fell during an approved exemption never lead to a suspension, even across divisions.**
  Nothing is due for such a duty, and calling an exempt household changes nobody's balance. No branch has
  a share of a duty that was missed on a day of its own exemption: a book that would give it one is refused.
- **An exemption that was approved for a family before it divided protects every resulting household.**
  None of them owes a duty that fell during it, or has a share of one, after any number of divisions.
  That lasts until it's ended for that household, or for the family before the household branched off.
- **Ending an exemption never makes anyone exempt on a day when they weren't, and changes no balance of
  any other household that's already in the book,** whatever is entered below it. The proof compares
  the book with one that has a pending request in that entry's place. Taking the entry out altogether
  is only tested.
- **Approving a hardship never leaves anyone owing more,** on any day.
- **A hardship request is waiting exactly when it had been entered by that day, and no decision in
  the book answers it.**

**Rights**
- **A household that isn't away is suspended exactly when it owes more than the limit.** Otherwise it
  may collect, within any allowance, exactly when the product is in season.
- **Each household has one row on the notice, with its own balance and rights for that day.** Each
  suspension has a remedy, with its own days and the fee in force, and there are no other remedies.
- **Doing what the notice says lifts the suspension.** The extra work that it names, or the price of just
  those days, is accepted as the next entry after that day's, and leaves the household owing exactly
  the limit. Half a day less isn't enough. The season and the allowance still apply. A remedy of more
  than 1,000 days is entered in parts, which is only tested.

**Allowances**
- **What is left is the cap in force, less all that the family has collected in the period,** and never
  below 0. Households are one family exactly when the period's divisions so far link them. The notice's
  rows are made from that, for each household and product.
- **Dividing, leaving or returning adds nothing to what is left.** Each household has just what it had,
  and a branch shares what the original had.
- **Each collection has the first verdict that applies at its place in the book,** from just the entries
  above it and the book's approvals. The library lists each collection of the days that are asked for,
  once and in order, and a collection changes no balance.
- **If the notice has some left for a household, that much is allowed as the day's next entry,** and any
  more is over by the difference. The proof leaves out the entries of later days, so adding it above
  those is only tested.
- **Duties that fell during an approved exemption never get a collection marked `suspended`.**

The tests draw histories with several entries a day, endings, and changes of worth, fee, limit and
allowance. They compare each day's balances and notice, each statement and the report of collections
with plain models, and copy the printed remedies and amounts left back into the book. Overflow is checked
at run time.

## For programmers
Everything in src/ but main.stet is the library, and does no input or output. To use it in another
program, copy those modules into that one and import them by path, since it isn't a package for
`stet add`. This program is [example/library.stet](example/library.stet).

    import /src/amounts { days_text }
    import /src/calendar { Date, Period }
    import /src/notation { read_book }
    import /src/rights { right_to }

    const text = """
      2083-04-01 worth work 1
      2083-04-01 product firewood limit 0
      2083-04-01 allowance firewood 4 bhari month
      2083-04-01 join Magar Thapa
      2083-05-02 call work all
        present Thapa
      2083-05-03 collect Magar firewood 1
      """

    fn main() {
      book = read_book(text)
      date = Date.parse("2083-05-03") else panic("that is a date")
      register = book.register_on(date)
      right = right_to(register.products["firewood"], register.households["Magar"], date)
      if right is :suspended(half_days) { Console.print("Magar has to settle {days_text(half_days)}") }

      // A product with no cap has nothing in this map.
      if book.left_on(date, register).get(("Magar", "firewood")) is some(left) {
        Console.print("Then it may collect {left.quantity} {left.unit}")
      }

      for judged in book.collections_in(Period { first: date, last: date }) {
        if judged.verdict != :allowed { Console.print("{judged.collection.name} broke the rules") }
      }
    }

`stet run example/library.stet` prints this.

    Magar has to settle 1 day
    Then it may collect 3 bhari
    Magar broke the rules

`report.standing`, `statement.statement` and `collections.collections` return the command's three
reports. Balances are counted in half days.

`Book.new` makes a book from the values in entries.stet, in which an `ends` entry is
`:end_exemption(name, last)`. It fails with a `Refused`, which has the entry's `index`, and for a mistake on
a roll, the `turn`. It takes its values as meant, so only `read_book` looks for a missing share or season,
a visarga or a rule in a note.

| To change | Look in src/ at |
|-|-|
| How the text is read | notation.stet, which uses lines.stet, events.stet, names.stet and slips.stet |
| What an entry does | register.stet, household.stet and shares.stet |
| What holds on a given day | book.stet and its `book_*` parts, rights.stet and tally.stet |
| What is printed | report.stet for the notice, statement.stet, collections.stet, and wording.stet for what they share |
| What is promised | meaning.stet, which says what the entries mean, and the `*_claims.stet` files. None of it runs. |

Check a change with `stet prove --thorough`, and then `stet test --thorough --scripts`.
