# Reviews

## 2027-01-09, at e087aa7

I tried the built program in a terminal: repairs, undo, tiny screens, 60,000 random keys, pastes of
up to 20 MB, odd CSV files, 200,000 items, links, two editors on one note, signals and a closed
terminal. Nothing panicked, hung or lost what was typed. Through a throwaway caller, I ran 24,000
generated notes in two depots. The offers and repeats for codes outside labels matched a model of
my own, and searching after an edit always matched a full search. The bugs are in where a code is
taken to begin and end.

All the cases use the demo depot. A ⏎ stands for a line break.

### Bugs

**1. A code that's written just as it's printed is torn in half by a date after it, so an invalid
code can be shown as valid, and a valid one as invalid.**

- Input: `Wet carton 9 521234 770153`⏎⏎`2027-01-03: dried out`
- Right answer: ✗ 9 521234 770153, "Fails its check", as it is with a comma after it. Rule 4 says
  that a divided code is found, and SPEC.md that valid and invalid codes look different.
- What it did: the only code listed is ? 7 70 15320 27010 3, "Valid, not in stock list", "It may be
  a new item". That's the code's last group and the next paragraph's date. `9 521234` isn't marked.

This code is torn by every date in 2027, and called valid for 36 of them. It's the same with a space
or ` - ` before the date, in a log whose lines each begin with a date, and for the carton code
`1 95 21234 77015 3`. A number such as `45001234` tears it too. It also goes wrong in these ways:

- In `Order 4500123 9 521234 770152 2027-01-09`, the code is valid and should be ? (rule 3). It's
  shown as two ✗ codes, 4 50 01239 52123 4 and 7 70 15220 27010 9.
- In `9521234107408`⏎⏎`9 521234 207405 2027-01-04`, the second code should be offered the masks, as
  a repeat. It's shown as ? 2 07 40520 27010 4, with no repairs.

NOTES.md's line on plain codes allows these readings, but rules 3 and 4 don't. Their one exception
is rule 7's comma, which isn't read here.

**2. A stocked code is shown as invalid when numbers follow it, and its repair adds a stray digit.**

- Input: `Masks 9521 2341 0740 8`⏎`2027-01-09 0640 leak found`, and then Tab, Ctrl-R and Enter. The
  demo's note groups a code in that way.
- Right answer: ✓ Surgical masks, with nothing to repair, as it is with a comma after the 8. Rule 4
  says that a code is found even when spaces divide it, and its exception is never a stocked code.
- What it did: it shows ✗ 952123410740, "8 left out", and ✗ 8 202701 090640. The repair turns the
  correct code into `9521 2341 07408 8`, and marks that ✓.

It's the same with every date in 2027, with `036000291452` in place of the date and time, and for
`Masks 952123410740`⏎`8 2027-01-09 0640`.

### For the owner to decide

README.md or NOTES.md allows each of these, but they could hurt someone.

- **A dash or a bullet doesn't protect a quantity.** The first repair turns `952123410740 - 5 boxes`
  into `952123410740 - 8 boxes`, and does the same to a list of `- 952123410740`⏎`- 5 boxes`. The
  invalid code in `9521234770153 - 5 boxes` is shown as a valid carton. The same two things happen
  in `9 521234 10740 5 boxes` and `9 521234`⏎`770153 5 boxes`.
- **A repair can overwrite a word.** `Picked up 482913-1` becomes `Picked dp 482913-1`.
- **A single item and its case can be confused.** `Ward 1 9521234338601` is ✓, the case of 20, though
  it may be a slip in the single saline's code. `(01) 1 9521234338602(17)270331` is a slip in the
  case's code, but is offered only the single saline.
- **An impossible date can go unmarked.** None of these flags month 13:
  `010952123410740810AB1217271331`, `(01)09521234107408(10)AB_12(17)271331` and
  `(01)0952123410742`⏎`8(17)271331`. The second's lot ends at AB, and Tab says that there are no
  invalid codes.
- **Some bad codes aren't marked at all:** `952123477015`, `95212341O74O8` even if the masks' code
  is in the note, and the second line of `(01)09521234107408(10)`⏎`9521234107428`, which is taken for
  the lot. Nor is a scan with a scanner's prefix, such as `]C101095212341074081727033110AB12`.
- **A new item's code gives no hint.** In `9521234770152 was wet.`⏎⏎`Sent back 9521234770125`, the
  second code has no repairs. This is the first open question in NOTES.md.
- **A line break can change the first repair.** In `9521234104728 was wet.`⏎⏎`Sent back the
  masks`⏎`9521234107428`, the gloves come first, but with a space for the last ⏎ the masks do.
  README.md says that a word takes off 5 in the code's sentence, and NOTES.md that it has to be on
  the same line too. The program follows NOTES.md, so one of the two needs mending.
- **A code nearby outweighs the word beside the slip.** In `Gloves 9521234104728, masks
  9521234107428`, the gloves come first, since their code counts as all three words of their name.
- **Closing the terminal saves even while it's asking whether to discard.** After I deleted a
  note's only line and pressed Ctrl-Q, closing the terminal left the file empty, with no copy.
