# Notes

## Open questions
- Which check digits does the depot use? The spec doesn't say, so each pattern chooses among GS1,
  Luhn, modulus 11 and none. All of them are calculated from a code's digits, and skip its letters.
- What form do the depot's patterns and stock list take? Each is taken to be a CSV file.
- Is `9521234770153 5` a bad product code and a quantity, or a valid carton code that a space
  divides? Rules 3 and 4 can't hold for both readings. It's taken as the carton code, so that slip
  shows as unknown and not as invalid. README.md has the other cases.
- Is `952123410740 5` a code with a mistyped last digit, or one that lacks it, and a quantity? It's
  taken as the first, so its repair overwrites the 5, even if that numbers the next paragraph. If it
  were taken as the second, rule 5 would be safe, but a repair could leave a stray digit.
- Should a long number that fits no pattern be marked, even if it isn't one slip from a stocked
  code? It isn't, so that phone numbers aren't, but nor are `952123477015` and `9521234107408x3`.

## Rules that must always hold
1. Every repair that I'm offered passes its check and is in the stock list.
2. No code changes until I press a key to change it, even when only one repair fits.
3. A valid code that we don't stock never looks like an invalid one, and neither gets an item's name.
4. A code is found even when spaces or line breaks divide it.
5. A repair puts in the code that I chose, and leaves the rest of my note as I wrote it.
6. What I typed isn't thrown away unless I say so, and nor is what a colleague saved.

## Other rules
- The program won't start if a stock code fails its check, fits no pattern, has no name or is listed
  twice. It says which line to mend.
- A code that fits several patterns is valid if it passes the check of any one.
- Codes are ASCII, in either case, and begin and end at the edges of words, so `REF9521234107408`
  isn't one.
- Any white space or hyphen may divide a code. Each of `. / _ :` may only if some shape has it.
- If digits can be read in several ways, long readings that are in or near the stock list win. But a
  code that's written plainly, in one piece or divided just like its pattern, isn't torn apart for a
  reading that isn't plain and is mostly made of plain codes' digits, or wholly if it's stocked.
  That doesn't protect a code that's half the reading's length or less, or two that partly overlap.
- Seven or more characters that fit no pattern are an invalid code if they're one slip from a
  stocked one. A slip is two neighbors swapped, or a character mistyped, left out or added.
- An invalid or unknown code is offered the stocked codes that are one slip away. One that fails its
  check is also offered those that are two swaps or mistyped characters away, in separate places.
- A swap costs 3, a neighboring key or a look-alike 4, and any other slip 5. Each word of an item's
  name takes off 5 if it's in the code's sentence and line, or else 3 if it's in its paragraph. The
  lowest total comes first, and ties are in the order of their codes.
- Only the 25 words on each side of a code are nearby. A stocked code counts as its item's name.
  Plurals count, but a size such as "5 ml" doesn't by itself.
- A repair keeps the code's spaces and line breaks, and is in small letters if the code had any. It
  adds or drops a character in whichever group leaves the code most as it's printed.
- Notes are UTF-8. Line endings are kept as they are, and new ones are LF.
- A signal or a closed terminal saves the note. README.md says where it goes if that fails.
- If the program ends after a save has failed, it prints the unsaved note and reports a failure.
