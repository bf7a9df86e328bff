# Reviews

## 2027-01-07, at 8f1309d
**No bug found.** One departure from the last ticket, and some gaps, are below for the owner to decide.

### What was tried
- 3,000 random books, with about 5,000 endings, against a separate model that the reviewer wrote: the
  notice's balances, rights, remedies and hardship rows, a statement's running balance and verdicts, and
  the report of collections. About 10,000 refusals had the right line. The 30 given cases pass.
- Odd amounts, dates, names and rolls, Devanagari spellings, a byte-order mark, UTF-16 and line endings.
  The example book cut short at every byte, doubled, linked and piped. Nothing panicked.
- README.md's library example, from a caller of its own.
- Large books. The slowest took 6 s and 1 GB: thirty years of 2,000 households, with a work day every
  week, 54,000 endings and 324,000 collections.

### For the owner to decide
Each was seen on the built program, with a book that begins like this one. The likeliest to hurt
come first.

    2083-04-01 worth work 1
    2083-04-01 product firewood limit 0
    2083-04-01 join Magar Thapa

1. **A backdated ending charges none of the calls above it.** This is the open question in NOTES.md.

       2083-05-01 hardship Magar 2083-05-01 onward approved
       2083-06-12 call work Magar
       2083-06-20 hardship Magar ends 2083-06-10

   Magar owes nothing, and 06-12 is `exempt`. By the ticket, Magar "owes its duties after that day like
   anyone else", so it would owe 1 day and be suspended. It isn't counted as a bug, because the owner's
   rule 3 asks for the opposite. The answer is the same if the approval is entered late, on 06-20, just
   above the ending. Then a day that was owed when it was missed, and is after the last exempt day, is wiped.
2. **A late approval for a parent undoes a branch's ending.**

       2083-05-01 hardship Magar 2083-05-01 onward approved
       2083-05-10 divide Magar Kanchha
       2083-05-11 hardship Kanchha ends 2083-05-11
       2083-06-12 call work Kanchha
       2083-06-20 hardship Magar ends 2083-06-20
       2083-07-01 hardship Magar 2083-05-01 2083-07-30 approved

   The last line was meant to give Magar its days back, but Kanchha's missed day is wiped too. By 1, a
   new ending for Kanchha can't bring it back.
3. **A slip in `divide` or `join` makes households that don't exist.** If Magar owes 6 days,
   `divide Magar 2 Kanchha 1` gives 1.5 days each to households named `2` and `1`.
   `divide Magar Kanchha:2` shares equally, as the 2 is a note. `join Ram Bahadur` is two households.
4. **Entering a product again to change its limit drops its season.** After
   `product firewood limit 1 closed`, the entry `product firewood limit 2` opens it all year.
5. **The same day can count twice.** If `call work all` is entered twice for one date, an absent
   household owes 2 days. `stand-in Thapa/Sita for Magar` and `extra Thapa/Sita 1 for Magar` on one date
   credit Magar twice, and `present Thapa Thapa/Sita` is two days even if only Sita came.
6. **A roll can be misread.** `present Thapa: Magar` charges Magar. A roll under
   `# Rained off 2083-05-12 call work all` goes to the call above, and clears a day that was missed.
   The owner has already accepted both forms.
7. **A request made before a division, and approved after it, can leave the branch suspended.** Magar
   asks for 07-01 to 09-30 on 05-01, divides on 05-05 and is approved on 05-10. Kanchha misses a work day
   on 07-05 and is suspended. This follows the owner's rule for divisions.
8. **An approved exemption that hasn't begun can't be withdrawn.** For 07-01 to 09-30, `ends 2083-06-30`
   is refused. The first day stays exempt unless the old line is changed.
9. **A wrong year on the last entries is accepted.** `2084-05-02 extra Magar 1`, meant for 2083, leaves
   Magar suspended until the next entry shows the slip. A notice for `2027-01-07` from a Bikram Sambat
   book says "No household has joined yet."
