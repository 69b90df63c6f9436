# Notes

## Open questions
- Which check digits does the depot use? The spec doesn't say, so each pattern chooses among GS1,
  Luhn, modulus 11 and none. All of them are calculated from a code's digits, and skip its letters.
- What form do the depot's patterns and stock list take? Each is taken to be a CSV file.

## Rules that must always hold
1. Every repair that I'm offered passes its check and is in the stock list.
2. No code changes until I press a key to change it, even when only one repair fits.
3. A valid code that we don't stock never looks like an invalid one, and neither gets an item's name.
4. A code is found even when spaces or line breaks divide it.
5. A repair puts in the code that I chose, and leaves the rest of my note as I wrote it.
6. What I typed isn't thrown away unless I say so, and nor is what a colleague saved.
