# Notes

## Open questions
None.

## Rules that must always hold
1. Every repair that I'm offered passes its check and is in the stock list.
2. No code changes until I press a key to change it, even when only one repair fits.
3. A valid code that we don't stock never looks like an invalid one, and neither gets an item's
   name. The exception is an unlisted or mistyped code that's divided where rule 7 reads a comma.
4. A code is found even when spaces or line breaks divide it, with that same exception. Rule 7's
   comma never cuts a stocked code.
5. A repair puts in the code that I chose, and leaves the rest of my note as I wrote it.
6. What I typed isn't thrown away unless I say so, and nor is what a colleague saved.
7. A short number or a letter that's left out of a code, by the rule in README.md, never affects
   that code's mark, and no repair of that code changes it.
8. Where the screen has room, I can read the whole name of the item that Enter would put in.
9. Nothing in a label but its product is ever taken for a code, or changed by a repair.
10. A label gets an item's name only if its product is that item's code, but for zeros in front.
    Once repaired, it's ✓ with the item that I chose. The exception is a scan that has one of the
    depot's shapes once it's repaired, which is no label.
11. A note without labels is read as if the program knew nothing of them.
12. A repeat never changes how any code is marked.
13. The offers follow the note as it is now. A code counts as a repeat as soon as I type or repair
    it, and stops counting when I change or delete it.
14. Closing the terminal, or a signal that asks the editor to stop, never loses what it has shown
    me.
15. Outside labels, no number tears a code of eight or more characters that's stocked or is written
    just as it's printed, unless two such codes overlap.

Rules 1 to 8 hold for a label's product, allowing for its zeros. Rule 4 doesn't cover a label's
other fields, even if one spells a stocked code.

## Other rules
- The program won't start if a stock code fails its check, fits no pattern, has no name or is listed
  twice. It says which line to mend.
- A code that fits several patterns is valid if it passes the check of any one.
- Codes are ASCII, in either case, and begin and end at the edges of words, so `REF9521234107408`
  isn't one.
- Any white space or hyphen may divide a code. Each of `. / _ :` may only if some shape has it.
- Rule 15 still holds for a code that only overlaps ones that it's inside. It also holds for a
  stocked code inside a mistyped one, so `1-95-21234-33860 4` is a 1 and the single saline.
- Where rule 15 leaves a choice, long readings that are in or near the stock list win. But a code
  that's written plainly, in one piece or divided just like its pattern, isn't torn apart for a
  reading that isn't plain and is mostly made of plain codes' digits, or wholly if it's stocked.
  That doesn't protect a code that's half the reading's length or less, or two that partly overlap.
- The two exceptions to rule 7 reach beyond the code and the one short word, so any stocked or
  printed code may be read across the comma, as in `Ward 3 952123 410740 8`. Where it overlaps the
  other code the scores decide, so `SH-C12-04-1 95 21234 33860 1` is a bad shelf code and a carton.
- Rule 7 holds between `(01)` and the next field too, so no repair overwrites the 5 in a list's
  `(01) 5 9521234107428`. So `(01) 0 9521234107428` is no label until it's repaired, and
  `(01)0952123410742 8(10)AB12` ends before the 8.
- "Just as its pattern is printed" doesn't allow a line break or two spaces for a space.
- Seven or more characters that fit no pattern are an invalid code if they're one slip from a
  stocked one. A slip is two neighbors swapped, or a character mistyped, left out or added.
- An invalid or unknown code is offered the stocked codes that are one slip away. One that fails its
  check is also offered those that are two swaps or mistyped characters away, in separate places.
  One that's ? is offered those only if they're repeats, and one that fits no pattern never is.
- A repeat is a code that's marked elsewhere in the note and passes its check. Zeros in front are
  ignored only if it or the code at the cursor is a label's product, and both are GS1 codes. So a
  plain `09521234107408`, which is ?, counts as the masks for a label but not for a plain code.
- A repeat that's ? is never offered, so a slip in a new item's code gets no hint from the note
  until that item is stocked.
- A repeat is the same code, and not the same item. If a depot stocks both `9521234107408` and
  `09521234107408`, a label with that product is a repeat of both, though it only has the longer
  one's name, and either counts for a label's repair.
- A code outside a label is compared with a label's 14 digits, and with fewer zeros too if it has a
  GS1 pattern's shape. If only its zeros differ, it's offered that product all the same. If an item
  is near enough as it's stocked, one with the same code but for zeros isn't offered beside it.
- A swap costs 3, a neighboring key or a look-alike 4, and any other slip 5. Each word of an item's
  name takes off 5 if it's in the code's sentence and line, or else 3 if it's in its paragraph. A
  repeat takes off 3 more, once. The lowest total comes first, and ties are in the order of their
  codes.
- Only the 25 words on each side of a code are nearby. A stocked code counts as its item's name.
  A size such as "5 ml" doesn't count by itself. An ending 's may have a curly apostrophe, and may
  follow a number or a code, but a quoted 'S' is a word.
- A repair keeps the code's spaces and line breaks, and is in small letters if the code had any. It
  adds or drops a character in whichever group leaves the code most as it's printed.
- The selected repair's name wraps, and takes its room from the other repairs, then from the note,
  and last from its own reason and the heading. Only the border and the help on keys always stay.
- A stocked GS1 code is one of up to 14 digits, with no letters, that any `gs1` pattern accepts.
- If a divided product could end in several places, 14 stocked digits always win. Next comes the end
  that a field follows or that divides it like a pattern, and then the scores decide. Fourteen valid
  digits score as if they were one slip from the stock list.
- A product is listed with the digits that were typed, even if there are 13 or 15.
- A field's letters are ASCII. A field with no value ends the label, and one that's given twice is
  shown twice. White space may come before a field that isn't shown, as before any other.
- A scan begins and ends at the edges of words. It's no label if it's a piece of a code of eight or
  more characters that's stocked, is just as it's printed or has no white space in it. Nor does a
  printed product end inside such a code, unless the product is stocked.
- A label's fields aren't nearby words, so `(10)` doesn't name a 10 ml syringe.
- Where a label begins just after a code or another label, the cursor between them is at the first.
- Ctrl-R offers nothing while the cursor is on a label's impossible date. Just after the date, it
  offers the product's repairs, as it does just after any label.
- Notes are UTF-8. Line endings are kept as they are, and new ones are LF.
- After a signal the editor has 10 seconds to save, and a second signal doesn't cut that short.
- If the program ends after a save has failed, it prints the unsaved note and reports a failure.
