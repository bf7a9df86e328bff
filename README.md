# Forest Group Household Standing

A library, and a small command, that fold a community forest group's work days, patrol turns and
meetings into each household's standing: what it owes, what it may collect, and how to regain a
suspended right. The secretary keeps the book as a text file, which the command only reads.

## Running it
Build it with `stet build`, which writes tmp/main.

    tmp/main check example/book.txt
    tmp/main standing example/book.txt 2083-09-05
    tmp/main statement example/book.txt 2083-09-05 Magar

`standing` prints [the notice for the group](example/standing.txt) at the end of that day, and
`statement` prints [one household's history](example/statement.txt). The exit code is 1 for a mistake
in the book, 2 for a wrong argument or an unreadable file, and 3 if the output was lost.

## The book
[example/book.txt](example/book.txt) is one to start from. Each entry begins with its date, in Bikram
Sambat or Gregorian, and entries go in order of date. A note may follow a colon, and a line that begins
with # is a comment. Names are single words in any script, and digits may be Devanagari.

| After the date | What it means |
|-|-|
| `worth meeting 0.5` | The days that a `work`, `patrol` or `meeting` call counts for, from now on |
| `fee 500` | The rupees that settle a day, or `none` |
| `product firewood limit 1 season 09-01 11-30: 4 bhari a month` | A household that owes more than the limit is suspended. The limit may be `none`. The season may be left out, or replaced by `closed` |
| `join Thapa Gurung` | New member households |
| `leave Tamang`, `return Tamang` | While it's away, a household isn't called and collects nothing. Its balance waits for it |
| `divide Magar=2 Kanchha=1` | Magar carries on, and Kanchha branches off with a third of the balance. A share is 1 if it's left out |
| `call work all`, `call patrol Magar Tamang` | A duty for everyone, or for those named |
| `extra Thapa 1.5`, `extra Thapa 1 for Magar` | Extra work, for one's own household or a neighbor's |
| `pay Gurung 750` | A payment for whole or half days, at the current fee |
| `hardship Pariyar 2083-07-01 2083-09-30 approved` | A request that is `pending`, or a decision, `approved` or `declined`. Its last day may be `onward` |

A call's roll goes on the lines under it, with no date. Whoever was called and isn't covered by the
roll owes the duty. If a household sends two people, name at least one of them. The names go before any
colon, and a `present` line that names nobody is a mistake. When nobody came, leave the line out.

    2083-05-02 call work all: Planting the landslide
      worth 2
      present Thapa Gurung/Dil Tamang
      stand-in Gurung/Sita for Pariyar

To enter the committee's decision on a hardship, leave the request as it is, and add an entry below it
with the days that were approved or declined.

    2083-05-01 hardship Magar 2083-05-01 2083-06-30 pending: In hospital
    2083-05-10 hardship Magar 2083-05-01 2083-05-30 approved

A decision answers each of that household's requests above it that shares at least one day with it.
Both ends of a period count, and `onward` has no end. An answered request is never shown as waiting,
even on a notice for a date before the decision. Only approved days are exempt, and a `declined` or
`pending` entry takes back nothing that was approved.

## The library
Everything in src/ but main.stet is the library, and does no input or output. Make a `Book` from text
with `notation.read_book`, or from the values in entries.stet with `Book.new`. Balances are in half days.

    book = read_book(text)
    register = book.register_on(date)
    right = right_to(register.products["firewood"], register.households["Magar"], date)
    if right is :suspended(half_days) { Console.print("settle {days_text(half_days)}") }

`report.standing` and `statement.statement` return the command's two reports.

## What is proved
These hold for every entry that the library accepts.

- **A day worked for a neighbor credits exactly one household.** A turn at a work day or a patrol,
  or a piece of extra work, lowers the balance of the household that it was done for and of no other.
  The same worker is never on one roll twice.
- **A roll line that is accepted adds somebody to its call's roll.** Splitting the line into its words
  and its note, and that the right people are added, are only tested.
- **A division gains and loses no days.** The resulting households together owe what the original
  did, and nobody else's balance changes. That the shares follow the weights is only tested.
- **Nothing is ever due for a day in a household's approved exemption,** wherever the approval is
  in the book, and whatever is entered afterwards. Nobody is suspended without a duty from outside
  their exemptions, or a share from a division. That a branch inherits an exemption, and that a late
  approval reaches its share, are only tested.
- **A hardship request is waiting exactly when it had been entered by that day, and no decision in
  the book answers it.** That the notice prints just those, once each and in the book's order, is only
  tested.
- **A household that isn't away is suspended exactly when it owes more than the limit,** and the days
  that it's asked to settle are just enough. A payment settles exactly what it's worth at the fee.
- **Leaving and returning change no balance,** and nothing falls due while a household is away.
- **A balance is always the sum of the household's history.**

Also only tested: the rest of reading the text, that good entries are accepted, which entries count
toward a balance on a given date, the seasons, and the printed reports with their prices. The tests
compare generated histories with a plain model, and check that approving a hardship never leaves anyone
owing more. Overflow is checked at run time. Thirty years of 2,000 households take a second or two, and
330 MB.
