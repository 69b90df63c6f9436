# Reviews

## 2027-01-09, at e087aa7

I tried the built program in a terminal: repairs, undo, tiny screens, 60,000 random keys, pastes of
up to 20 MB, odd CSV files, 200,000 items, links, two editors on one note, signals and a closed
terminal. Nothing panicked, hung or lost what was typed. Through a throwaway caller, I ran 24,000
generated notes in two depots. The offers and repeats for codes outside labels matched a model of
my own, and searching after an edit always matched a full search. The bugs are in where a code is
taken to begin and end.

All the cases use the demo depot. A ⏎ stands for a line break.

### Bugs

**1. A code that's written just as it's printed is torn in half by a date after it, so an invalid
code can be shown as valid, and a valid one as invalid.**

- Input: `Wet carton 9 521234 770153`⏎⏎`2027-01-03: dried out`
- Right answer: ✗ 9 521234 770153, "Fails its check", as it is with a comma after it. Rule 4 says
  that a divided code is found, and SPEC.md that valid and invalid codes look different.
- What it did: the only code listed is ? 7 70 15320 27010 3, "Valid, not in stock list", "It may be
  a new item". That's the code's last group and the next paragraph's date. `9 521234` isn't marked.

This code is torn by every date in 2027, and called valid for 36 of them. It's the same with a space
or ` - ` before the date, in a log whose lines each begin with a date, and for the carton code
`1 95 21234 77015 3`. A number such as `45001234` tears it too. It also goes wrong in these ways:

- In `Order 4500123 9 521234 770152 2027-01-09`, the code is valid and should be ? (rule 3). It's
  shown as two ✗ codes, 4 50 01239 52123 4 and 7 70 15220 27010 9.
- In `9521234107408`⏎⏎`9 521234 207405 2027-01-04`, the second code should be offered the masks, as
  a repeat. It's shown as ? 2 07 40520 27010 4, with no repairs.

NOTES.md's line on plain codes allows these readings, but rules 3 and 4 don't. Their one exception
is rule 7's comma, which isn't read here.

**2. A stocked code is shown as invalid when numbers follow it, and its repair adds a stray digit.**

- Input: `Masks 9521 2341 0740 8`⏎`2027-01-09 0640 leak found`, and then Tab, Ctrl-R and Enter. The
  demo's note groups a code in that way.
- Right answer: ✓ Surgical masks, with nothing to repair, as it is with a comma after the 8. Rule 4
  says that a code is found even when spaces divide it, and its exception is never a stocked code.
- What it did: it shows ✗ 952123410740, "8 left out", and ✗ 8 202701 090640. The repair turns the
  correct code into `9521 2341 07408 8`, and marks that ✓.

It's the same with every date in 2027, with `036000291452` in place of the date and time, and for
`Masks 952123410740`⏎`8 2027-01-09 0640`.

### For the owner to decide

README.md or NOTES.md allows each of these, but they could hurt someone.

- **A dash or a bullet doesn't protect a quantity.** The first repair turns `952123410740 - 5 boxes`
  into `952123410740 - 8 boxes`, and does the same to a list of `- 952123410740`⏎`- 5 boxes`. The
  invalid code in `9521234770153 - 5 boxes` is shown as a valid carton. The same two things happen
  in `9 521234 10740 5 boxes` and `9 521234`⏎`770153 5 boxes`.
- **A repair can overwrite a word.** `Picked up 482913-1` becomes `Picked dp 482913-1`.
- **A single item and its case can be confused.** `Ward 1 9521234338601` is ✓, the case of 20, though
  it may be a slip in the single saline's code. `(01) 1 9521234338602(17)270331` is a slip in the
  case's code, but is offered only the single saline.
- **An impossible date can go unmarked.** None of these flags month 13:
  `010952123410740810AB1217271331`, `(01)09521234107408(10)AB_12(17)271331` and
  `(01)0952123410742`⏎`8(17)271331`. The second's lot ends at AB, and Tab says that there are no
  invalid codes.
- **Some bad codes aren't marked at all:** `952123477015`, `95212341O74O8` even if the masks' code
  is in the note, and the second line of `(01)09521234107408(10)`⏎`9521234107428`, which is taken for
  the lot. Nor is a scan with a scanner's prefix, such as `]C101095212341074081727033110AB12`.
- **A new item's code gives no hint.** In `9521234770152 was wet.`⏎⏎`Sent back 9521234770125`, the
  second code has no repairs. This is the first open question in NOTES.md.
- **A line break can change the first repair.** In `9521234104728 was wet.`⏎⏎`Sent back the
  masks`⏎`9521234107428`, the gloves come first, but with a space for the last ⏎ the masks do.
  README.md says that a word takes off 5 in the code's sentence, and NOTES.md that it has to be on
  the same line too. The program follows NOTES.md, so one of the two needs mending.
- **A code nearby outweighs the word beside the slip.** In `Gloves 9521234104728, masks
  9521234107428`, the gloves come first, since their code counts as all three words of their name.
- **Closing the terminal saves even while it's asking whether to discard.** After I deleted a
  note's only line and pressed Ctrl-Q, closing the terminal left the file empty, with no copy.

## 2027-01-09, a second review, at 08eb025

The code is the same as at e087aa7, so the bugs above still stand. I looked where that review didn't:
being stopped while busy, dense stock lists, labels with repeats, and nearby words.

Through a throwaway caller, I read 180,000 pairs of neighboring codes, in the demo depot and in one
with eight patterns, made 11,000 repairs and read the notes again, and compared the offers for 4,000
labels' products with a model of my own. The products' offers all matched. The few misreadings were
of the kinds above, or within README.md's limits. In a terminal, I tried about 60 editing keys, CRLF,
a byte-order mark, control characters, wide names, and a note that's deleted or cut short while open.
Those were all fine.

The cases use the demo depot unless they say otherwise. The **large depot** has the demo's patterns
and 200,000 items: the products `9521234` `00000` to `99999` with their check digits, and the carton
of each, which has a 1 in front. The **medium depot** has the first 5,000 of each. The **list** is a
note with the first 2,000 cartons as they're printed, one on each line: `1 95 21234 00000 3` and so on.

### Bugs

**1. Closing the terminal, or a signal, loses all the unsaved work if the editor is more than about
five seconds behind the keys.**

- Input: open the list with the medium depot. Type `EARLIER `, and wait until it's shown. Scan one
  label, which sends `01095212341074081727033110AB12` and Enter all at once. Close the terminal a
  second later.
- Right answer: the note is saved, or a copy is kept. Rule 6 says that what I typed isn't thrown
  away, and NOTES.md that "a signal or a closed terminal saves the note".
- What it did: it ended five seconds later with the file as it was opened, so even `EARLIER` was
  lost. No copy was kept, so the next start has nothing to remind anyone of.

It's the same with the large depot after typing bug 2's sentence at five keys a second, and then
closing the terminal up to ten seconds later, or sending SIGHUP or SIGTERM. After a signal it prints
"stopped: the grace period after a signal ran out", and not the note. In two such runs it did save,
but only the start of the sentence, though in one I had pressed Ctrl-S and Ctrl-Q before closing.

Bug 2 makes this easy to reach, but isn't needed. With the demo depot and the list, 310 characters
that arrive as keys, as from a terminal that doesn't mark its pastes, did the same.

**2. In a list of carton codes that are written as they're printed, each key takes about a second.**

- Input: open the list with the large depot, and at its end type
  `All of these were soaked by the leak and have to go back today`. Every code is ✓.
- Right answer: about 75 ms a key, or 5 s in all. That's README.md's figure for 200,000 items and "a
  list of 2,000 codes with no punctuation".
- What it did: the sentence took 45 s to appear, even after a blank line. With 2,000 cartons picked
  at random, a key took 1.2 s. With the medium depot, the sentence took 13 to 17 s.

The same codes in one piece, or with a comma after each, took under half a second for the sentence.

**3. A slip in a label's 14 digits isn't offered that label's product, unless it has its own `(01)`.**

- Input: `(01)09521234107408(10)AB12`⏎⏎`Sent back 09521234107428`
- Right answer: the masks, as a repeat. The label's product is ✓, and is one mistyped digit away.
  README.md says that "a repeat is offered if it's one slip away", and that a label's product can be
  a repeat "whatever its zeros in front". NOTES.md says that the zeros are ignored here.
- What it did: no repairs, and "Nothing in the stock list is close. Read the label again."

It's the same for the swap `09521234107480`, for `0 95 21234 10742 8`, and for the two slips in
`09521234207405`. The masks are offered if the typist drops the zero, or copies the `(01)` too.

**4. A different word is taken for one in an item's name, which puts that item first and gives a
false reason.**

- Input: `A leaking tap soaked 9521234107428`, where `9521234104728` is "Nitrile gloves" and
  `9521234107408` is "Surgical tape".
- Right answer: the gloves first, as with "roof" for "tap". Only a word of the name or its plural
  counts, and the note has neither.
- What it did: the tape comes first, with `2 typed for 0; "tape" nearby`.

In the same way, "We can send back" names a "Walking cane", "past its date" names "Stoma paste", and
the 's in "The ward's gloves" puts "Gloves, size S" ahead of size M. In the demo depot,
`Casey found 9521234338601` puts the case of 20 ahead of the single saline, with `"case" nearby`.

### For the owner to decide

- **A quantity is taken for a size, and can outrank the size that's written.** In
  `5 boxes of 10 ml syringes 9521234205190`, the 5 ml syringe comes first, with `"syringe 5 ml"
  nearby`. With "Five boxes", the 10 ml does. The time `06:10` counts as a 10 too.
- **A decimal size counts as two separate numbers.** `2 boxes of 5 ml syringes` puts "Syringe 2.5 ml"
  ahead of "Syringe 5 ml", and `5.0 mm needles` counts as much for "Needle 0.5 mm" as for 5.0 mm.
- **The word that tells two items apart may count for nothing.** `Sterile gauze`
  counts as much for "Non-sterile gauze", and `Vitamin A` as much for "Vitamin D". No document says
  that "a" and other small words never count.
- **A lot swallows a code that dots or dashes join to it.** The bad code isn't marked in
  `(01)09521234107408(10)AB12...9521234107428` or `(01)09521234107408(10)AB12--DP-489213-1`. And the
  good date in `(01)09521234107408(17)270331-damaged` is shown as "No such date".
- **An expiry before its product, or after a comma, isn't checked.** Month 13 isn't flagged in
  `(17)271331(01)09521234107408` or `(01)09521234107408, (17)271331`.
- **Saving separates a note from its hard links,** which keep the old text without a warning.
