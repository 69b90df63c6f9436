# Notes

## Open questions
- Do the two exceptions to rule 7 reach beyond the code and the one short word? They're taken to,
  since otherwise rule 4 would lose the stocked codes in `1 952123433860 1` and
  `Ward 3 952123 410740 8`, and a depot with six-digit bins would have every printed product code
  cut up. So any stocked or printed code may still be read across the comma. Where it overlaps the
  other code the scores decide, as they do without rule 7, and `SH-C12-04-1 95 21234 33860 1` is
  read as a bad shelf code and a stocked carton.
- Does "just as its pattern is printed" allow a line break or two spaces for a space? It's taken not
  to, so `9 521234`, a line break and `770153 5 boxes` shows as a valid carton code.

## Rules that must always hold
1. Every repair that I'm offered passes its check and is in the stock list.
2. No code changes until I press a key to change it, even when only one repair fits.
3. A valid code that we don't stock never looks like an invalid one, and neither gets an item's name.
   The exception is an unlisted or mistyped code that's divided where rule 7 reads a comma.
4. A code is found even when spaces or line breaks divide it, with that same exception. Rule 7's
   comma never cuts a stocked code.
5. A repair puts in the code that I chose, and leaves the rest of my note as I wrote it.
6. What I typed isn't thrown away unless I say so, and nor is what a colleague saved.
7. A short number or a letter that's left out of a code, by the rule in README.md, never affects
   that code's mark, and no repair of that code changes it.
8. Where the screen has room, I can read the whole name of the item that Enter would put in.

## Other rules
- The program won't start if a stock code fails its check, fits no pattern, has no name or is listed
  twice. It says which line to mend.
- A code that fits several patterns is valid if it passes the check of any one.
- Codes are ASCII, in either case, and begin and end at the edges of words, so `REF9521234107408`
  isn't one.
- Any white space or hyphen may divide a code. Each of `. / _ :` may only if some shape has it.
- If digits can be read in several ways, long readings that are in or near the stock list win. But a
  code that's written plainly, in one piece or divided just like its pattern, isn't torn apart for a
  reading that isn't plain and is mostly made of plain codes' digits, or wholly if it's stocked.
  That doesn't protect a code that's half the reading's length or less, or two that partly overlap.
- Seven or more characters that fit no pattern are an invalid code if they're one slip from a
  stocked one. A slip is two neighbors swapped, or a character mistyped, left out or added.
- An invalid or unknown code is offered the stocked codes that are one slip away. One that fails its
  check is also offered those that are two swaps or mistyped characters away, in separate places.
- A swap costs 3, a neighboring key or a look-alike 4, and any other slip 5. Each word of an item's
  name takes off 5 if it's in the code's sentence and line, or else 3 if it's in its paragraph. The
  lowest total comes first, and ties are in the order of their codes.
- Only the 25 words on each side of a code are nearby. A stocked code counts as its item's name.
  Plurals count, but a size such as "5 ml" doesn't by itself.
- A repair keeps the code's spaces and line breaks, and is in small letters if the code had any. It
  adds or drops a character in whichever group leaves the code most as it's printed.
- The selected repair's name wraps, and takes its room from the other repairs, then from the note,
  and last from its own reason and the heading. Only the border and the help on keys always stay.
- Notes are UTF-8. Line endings are kept as they are, and new ones are LF.
- A signal or a closed terminal saves the note. README.md says where it goes if that fails.
- If the program ends after a save has failed, it prints the unsaved note and reports a failure.
