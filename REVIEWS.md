# Reviews

## 2027-01-07, at 8f1309d
**No bug found.** One departure from the last ticket, and some gaps, are below for the owner to decide.

### What was tried
- 3,000 random books, with about 5,000 endings, against a separate model that the reviewer wrote: the
  notice's balances, rights, remedies and hardship rows, a statement's running balance and verdicts, and
  the report of collections. About 10,000 refusals had the right line. The 30 given cases pass.
- Odd amounts, dates, names and rolls, Devanagari spellings, a byte-order mark, UTF-16 and line endings.
  The example book cut short at every byte, doubled, linked and piped. Nothing panicked.
- README.md's library example, from a caller of its own.
- Large books. The slowest took 6 s and 1 GB: thirty years of 2,000 households, with a work day every
  week, 54,000 endings and 324,000 collections.

### For the owner to decide
Each was seen on the built program, with a book that begins like this one. The likeliest to hurt
come first.

    2083-04-01 worth work 1
    2083-04-01 product firewood limit 0
    2083-04-01 join Magar Thapa

1. **A backdated ending charges none of the calls above it.** This is the open question in NOTES.md.

       2083-05-01 hardship Magar 2083-05-01 onward approved
       2083-06-12 call work Magar
       2083-06-20 hardship Magar ends 2083-06-10

   Magar owes nothing, and 06-12 is `exempt`. By the ticket, Magar "owes its duties after that day like
   anyone else", so it would owe 1 day and be suspended. It isn't counted as a bug, because the owner's
   rule 3 asks for the opposite. The answer is the same if the approval is entered late, on 06-20, just
   above the ending. Then a day that was owed when it was missed, and is after the last exempt day, is wiped.
2. **A late approval for a parent undoes a branch's ending.**

       2083-05-01 hardship Magar 2083-05-01 onward approved
       2083-05-10 divide Magar Kanchha
       2083-05-11 hardship Kanchha ends 2083-05-11
       2083-06-12 call work Kanchha
       2083-06-20 hardship Magar ends 2083-06-20
       2083-07-01 hardship Magar 2083-05-01 2083-07-30 approved

   The last line was meant to give Magar its days back, but Kanchha's missed day is wiped too. By 1, a
   new ending for Kanchha can't bring it back.
3. **A slip in `divide` or `join` makes households that don't exist.** If Magar owes 6 days,
   `divide Magar 2 Kanchha 1` gives 1.5 days each to households named `2` and `1`.
   `divide Magar Kanchha:2` shares equally, as the 2 is a note. `join Ram Bahadur` is two households.
4. **Entering a product again to change its limit drops its season.** After
   `product firewood limit 1 closed`, the entry `product firewood limit 2` opens it all year.
5. **The same day can count twice.** If `call work all` is entered twice for one date, an absent
   household owes 2 days. `stand-in Thapa/Sita for Magar` and `extra Thapa/Sita 1 for Magar` on one date
   credit Magar twice, and `present Thapa Thapa/Sita` is two days even if only Sita came.
6. **A roll can be misread.** `present Thapa: Magar` charges Magar. A roll under
   `# Rained off 2083-05-12 call work all` goes to the call above, and clears a day that was missed.
   The owner has already accepted both forms.
7. **A request made before a division, and approved after it, can leave the branch suspended.** Magar
   asks for 07-01 to 09-30 on 05-01, divides on 05-05 and is approved on 05-10. Kanchha misses a work day
   on 07-05 and is suspended. This follows the owner's rule for divisions.
8. **An approved exemption that hasn't begun can't be withdrawn.** For 07-01 to 09-30, `ends 2083-06-30`
   is refused. The first day stays exempt unless the old line is changed.
9. **A wrong year on the last entries is accepted.** `2084-05-02 extra Magar 1`, meant for 2083, leaves
   Magar suspended until the next entry shows the slip. A notice for `2027-01-07` from a Bikram Sambat
   book says "No household has joined yet."

## 2027-01-07, a second review, at fe955ad
**No bug found.** This one looked where the first didn't, and adds seven cases for the owner to decide.

### What was tried
- 4,000 random books, with all three reports compared character for character against a new model, about
  45,000 runs. That covers the statement's remarks and notes, its "May collect" and the notice's rules.
  Households had names such as `present`, `ends` and `2083-01-01`, and notes looked like entries. Each book
  was run again with mixed digits, case, joiners, spaces, comments and line endings.
- About 3,400 printed remedies, entered at the end of their day and above any later entries, and one of
  1,500.5 days paid in parts. Each lifted the suspension.
- `Book.new` from values that no text can give, such as an empty name, a call of nobody and a negative
  payment, and from the first and last possible dates. Odd arguments, and a closed output. Nothing panicked.
- Books with a separate call for each guard or absent household. Thirty years of 2,000 households, with
  288,000 such calls, took 6 s for the notice and 10 s for a statement.

### For the owner to decide
Each was seen on the built program, with a book that begins as in the first review. The numbers go on from
there, and the likeliest to hurt come first.

10. **A visarga (ः) typed for the colon turns a note into households.** The two look alike. If Magar owes
    6 days, `divide Magar कान्छाः छोरा छुट्टियो` is accepted. It leaves Magar 1.5 days, and gives 1.5 each to
    `कान्छाः`, `छोरा` and `छुट्टियो`. This is another way into 3.
11. **A decision answers a request that it touches by one day.**

        2083-05-01 hardship Magar 2083-05-01 2083-05-30 pending
        2083-05-02 hardship Magar 2083-05-30 2083-09-30 pending
        2083-05-10 hardship Magar 2083-05-01 2083-05-30 approved

    The second request leaves the notice, though nobody decided its other four months. That follows the
    owner's rule. The reverse also happens: a branch's request stays waiting for good, even when a late
    approval for its parent has made it exempt on all of those days.
12. **An accepted ending can leave an `onward` exemption running.** Both of these follow the ticket, and
    show only as a row under "Hardship".
    - Magar is approved for 05-01 to 05-30, and then for 05-25 `onward`. On 06-01, `ends 2083-05-20` ends
      just the first, so Magar never owes a duty again.
    - Magar is approved for 05-01 `onward`, and Kanchha branches off on 06-01. On 06-20, Magar's
      `ends 2083-05-15` says that the hardship was over before the division. Kanchha is still exempt in 2090.
13. **A rule that is put after the colon is only a note, but prints like a rule.** After
    `extra Thapa 1: for Magar`, Thapa has the day and Magar stays suspended. Thapa's statement says
    `extra work: for Magar`. After `product firewood limit 0: closed`, the notice's rule ends in `closed`,
    and every household has `yes`.
14. **A misspelled product is a new product.** `product firewod limit 0 closed` is accepted. Firewood stays
    open, and collecting it is `allowed`.
15. **A wrong year in an approval can wipe a household's whole debt.** On 2084-05-01,
    `hardship Magar 2048-05-01 2084-05-30 approved` is within the 40 years. It excuses every duty since Magar
    joined, though it begins 35 years before that.
16. **An unknown name on a roll is reported at its call's line.** For `present Magra` on line 6, under a call
    on line 4, the message is "line 4: no household named Magra has joined". On a long roll, the secretary
    has to search for it.

## The owner's decisions on both reviews
The book now refuses the slips in 4, 10 and 13, and a division into three or more that lacks a share (3).
A mistake on a roll has its own line (16). The other cases stand, so a backdated ending charges none of
the calls above it (1). README.md gives what is left of 3, and 2, 7 and 14, under "Limits".
