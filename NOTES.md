# Notes

## Open questions
None.

## Rules that must always hold
1. Every repair that I'm offered passes its check and is in the stock list.
2. No code changes until I press a key to change it, even when only one repair fits.
3. A valid code that we don't stock never looks like an invalid one, and neither gets an item's
   name, unless rule 4's comma cuts it.
4. A code is found even when spaces or line breaks divide it. The exception is a short number or a
   letter that's read as if a comma parted it from a code, as README.md says. That never affects
   the code's mark, no repair of the code changes it, and the comma never cuts a stocked code.
   Outside labels, no number tears a code of eight or more characters that's stocked or is written
   just as it's printed, unless two such codes overlap.
5. A repair puts in the code that I chose, and leaves the rest of my note as I wrote it.
6. What I typed isn't thrown away unless I say so, and nor is what a colleague saved. Closing the
   terminal, or a signal that asks the editor to stop, never loses what it has shown me.
7. Where the screen has room, I can read the whole name of the item that Enter would put in.
8. These rules hold for a label's product, allowing for its zeros. Nothing else in a label is ever
   taken for a code, even if it spells a stocked one, or changed by a repair.
9. A label gets an item's name only if its product is that item's code, but for zeros in front.
   Once repaired, it's ✓ with the item that I chose. The exception is a scan that has one of the
   depot's shapes once it's repaired, which is no label.
10. The offers follow the note as it is now, and a repeat never changes how any code is marked.

## Other rules

### Codes
- The program won't start if a stock code fails its check, fits no pattern, has no name or is listed
  twice. It says which line to mend.
- A code that fits several patterns is valid if it passes the check of any one.
- Codes are ASCII, in either case, and begin and end at the edges of words, so `REF9521234107408`
  isn't one.
- Any white space or hyphen may divide a code, and so may an en dash, a soft hyphen or a zero-width
  space, but not an em dash. Each of `. / _ :` may only if some shape has it.
- Something that fits no pattern needs seven or more characters to be marked.
- Where a code ends is settled by the first of these that applies. "Just as it's printed" doesn't
  allow a line break or two spaces for a space.
  1. A code that rule 4 keeps whole stays whole, even if it's inside a mistyped code, or only
     overlaps others of its kind that it's inside. So `1-95-21234-33860 4` is a 1 and the single
     saline.
  2. A quantity is left out. But any stocked or printed code may be read across its comma, even one
     that reaches beyond the code and the one short word, as in `Ward 3 952123 410740 8`.
  3. A code that's written plainly, in one piece or divided just like its pattern, isn't torn apart
     for a reading that isn't plain and is mostly made of plain codes' digits, or wholly if it's
     stocked. That doesn't protect a code that's half the reading's length or less, or two that
     partly overlap.
  4. Long readings that are in or near the stock list win.

### Labels
- A stocked GS1 code is one of up to 14 digits, with no letters, that any `gs1` pattern accepts.
- If a divided product could end in several places, 14 stocked digits always win. Next comes the end
  that a field follows or that divides it like a pattern, and then the likeliest, where 14 valid
  digits count as one slip from the stock list. A quantity is left out even between `(01)` and the
  next field, so no repair overwrites the 5 in a list's `(01) 5 9521234107428`. So
  `(01) 0 9521234107428` is no label until it's repaired, and `(01)0952123410742 8(10)AB12` ends
  before the 8.
- A scan begins and ends at the edges of words. It's no label if it's a piece of a code of eight or
  more characters that's stocked, is just as it's printed or has no white space in it. Nor does a
  printed product end inside such a code, unless the product is stocked.
- A product is listed with the digits that were typed, even if there are 13 or 15.
- A field's letters are ASCII. A field with no value ends the label, and one that's given twice is
  shown twice. White space may come before a field that isn't shown, as before any other.
- Where a label begins just after a code or another label, the cursor between them is at the first.
  Just after an impossible date, it's back in the label, so Ctrl-R offers the product's repairs.

### Repairs
- A sentence ends at `. ! ? ;`, but not at a decimal point. A label's fields aren't nearby words, so
  `(10)` doesn't name a 10 ml syringe. An ending 's may have a curly apostrophe, and may follow a
  number or a code, but a quoted 'S' is a word.
- A repair keeps the code's spaces and line breaks, and is in small letters if the code had any. It
  adds or drops a character in whichever group leaves the code most as it's printed.
- The selected repair's name wraps, and takes its room from the other repairs, then from the note,
  and last from its own reason and the heading. Only the border and the help on keys always stay.

### Saving
- Notes are UTF-8. Line endings are kept as they are, and new ones are LF.
- After a signal the editor has 10 seconds to save, and a second signal doesn't cut that short.
- If the program ends after a save has failed, it prints the unsaved note and reports a failure.
