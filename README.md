# Stock Code Proofreader

This is a terminal editor for the fault notes of a hospital supply depot. It finds the product and
shelf codes in what you type, even when spaces or line breaks divide them, tests their check digits
and shows each item's name. For a bad code it suggests what you probably meant, and changes nothing
until you choose. It also reads a carton's whole GS1 label, with its dates and lot.

This page begins with everyday use. Then come [the fine print](#the-fine-print),
[what's proved](#whats-proved-and-whats-only-tested) and [how fast it is](#speed).

## Try it

Run these commands in the project's folder:

    stet build
    cp demo/note.txt tmp/note.txt
    tmp/main demo tmp/note.txt

`demo` is the folder with the depot's files, and the note is a text file, which needn't exist yet.
The note is on the left, and its codes are listed on the right, under `Codes: 4 ✓  1 ?  2 ✗`. Press
Tab to go to the first bad code, and the bottom of the screen shows this:

    ✗ 9 521234 107428  Fails its check
    2 repairs from the stock list. Press ^R to choose.
      9 521234 107408  Surgical masks
        2 typed for 0; "masks" nearby
      9 521234 104728  Nitrile gloves, medium
        7 and 4 swapped

The masks come first because the sentence names them. Without that word the gloves would, since
swapping two digits is the likelier slip. Press Ctrl-R and then Enter to put in the masks' code,
Ctrl-S to save, and Ctrl-Q to quit.

## Everyday use

| A code that's | Looks |
|-|-|
| in the stock list | ✓ green and bold |
| valid, but not in the stock list | ? yellow and underlined |
| invalid | ✗ red and reversed |

| Key | Action |
|-|-|
| Tab, Shift-Tab | Go to the next or previous invalid or unknown code, or impossible date |
| Ctrl-R | Choose a repair for the code or label at the cursor, with ↑, ↓ and Enter. Esc, Ctrl-Q or Ctrl-C leaves it alone |
| Ctrl-Z, Ctrl-Y | Undo, redo |
| Ctrl-S | Save |
| Ctrl-Q or Ctrl-C | Quit, after asking about any unsaved changes |
| Ctrl-L | Draw the screen again |

The arrows, Home, End, Page Up, Page Down, Ctrl-Home and Ctrl-End move the cursor.

While you choose, the selected repair shows its item's whole name, unless the screen can't hold it.
Read its reason too, since the first repair is only the likeliest.

Put a comma between a code and a number beside it. The editor can usually tell them apart without
one, but not always.

You can type a carton's label as it's printed, or scan it. Both of these are the masks, and with the
cursor in either or just after it, the details show "Expires 31 Mar 2027" and "Lot AB12":

    (01)09521234107408(17)270331(10)AB12
    01095212341074081727033110AB12

If a colleague has changed the note since you opened it, saving asks before it overwrites their
version. If the terminal closes, the editor saves your note.

## The depot's files

`patterns.csv` has a row for each kind of code:

    name,shape,check
    Product code,# ###### ######,gs1
    Shelf code,SH-@##-##-#,mod11

In a shape, `#` is any digit and `@` is any letter. Other letters and digits stand for themselves.
Spaces and `- . / _ :` divide a code, and a typist may leave them out. The check digit comes last,
and is calculated from the digits before it, weighted from the right:

| Check | Method |
|-|-|
| `gs1` | Weights 3, 1, 3 and so on, modulus 10, as in EAN, UPC, GTIN and SSCC |
| `luhn` | Every other digit doubled, modulus 10 |
| `mod11` | Weights 2 to 7 repeated, modulus 11, with X for ten |
| `none` | No check digit |

`stock.csv` has `code` and `name` columns, and may have others:

    code,name
    9521234107408,Surgical masks
    SH-C12-04-1,Cold room rack

## The fine print

### How repairs are chosen

A **slip** is two neighbors swapped, or a character that's mistyped, left out or added. A **repeat**
is a code that you've already got right elsewhere in the note. A code is offered the stocked codes
that are this many slips away, or fewer:

| The code at the cursor | Any stocked code | A repeat |
|-|-|-|
| ✗, since it fails its check | 2 | 2 |
| ✗, since it fits no pattern | 1 | 1 |
| ?, since it isn't stocked | 1 | 2, since two slips can pass a check by chance |

Two slips have to be swaps or mistyped characters, in separate places. A ✓ code or an impossible
date is offered nothing.

Repairs are ranked by a total, lowest first, and ties are in the order of their codes:

- A swap costs 3, a neighboring key or a look-alike 4, and any other slip 5.
- Each word of an item's name takes off 5 if it's in the code's sentence and on its line, or else 3
  if it's in its paragraph. Only the 25 words on each side of the code count.
- A repeat takes off 3 more, once, however often it's written.

Each repair is shown with its reason. That has one row, so a narrow screen may cut off its end.

#### Items that are named nearby

A word counts only if it's a word of the name, or one is the other's plural. A plural adds s, or es
after s, x, z, o, ch or sh, or has ies for y. A word of one or two letters has none. The s of an
ending 's is no word. So "cases" names a case, but "Casey" doesn't, and "ward's" isn't size S. A
size such as "5 ml" doesn't count by itself.

Nearby words have limits, so read the reason before you choose:

- A stocked code nearby counts as every word of its item's name, which can outweigh the one word
  beside the slip.
- A quantity or a time can be taken for a size, so `5 boxes of 10 ml syringes` may put the 5 ml
  syringe first. A decimal size counts as two separate numbers.
- "Sterile" counts as much for "Non-sterile". Small words such as "a", "of" and "the" never count,
  even in "Vitamin A".

#### Repeats

A repeat may come before or after the code at the cursor, and be divided in any way, so long as it's
marked and passes its check. It counts as soon as you type or repair it, and stops when you change
or delete it. In this note, the second code is offered the masks first, with "2 typed for 0; also in
this note":

    9521234107408 was wet.

    Sent back 9521234107428

Likewise, `9521234207405` has no repairs by itself, but is offered the masks if the note has their
code. Every repair is in the stock list, so a ? code is never offered, however often it's written,
and a slip in a new item's code gets no hint from the note.

A label's product can be a repeat and be offered one, but a lot or a serial can't. So after
`(01)09521234107408`, the slip `09521234107428` is offered the masks, and Enter writes their code as
it's stocked, `9521234107408`. Zeros in front are treated like this:

- They're ignored only if the repeat or the code at the cursor is a label's product, and both are
  GS1 codes. So a plain `09521234107408`, which is ?, counts as the masks for a label but not for a
  plain code.
- A code outside a label is compared with a label's 14 digits, and with fewer zeros too if it has a
  GS1 pattern's shape. If only its zeros differ, it's offered that product all the same. If an item
  is near enough as it's stocked, one with the same code but for zeros isn't offered beside it.
- A repeat is the same code, and not the same item. If a depot stocks both `9521234107408` and
  `09521234107408`, a label with that product is a repeat of both, though it only has the longer
  one's name, and either counts for a label's repair.

### A number beside a code

Since a space may divide a code, the text can't always say where one ends. So there are two rules.

#### Stocked and printed codes

Outside labels, a code of eight or more characters is **never torn** if it's stocked, however it's
divided, or if it's written just as it's printed. One mark covers all of it, whatever dates or
numbers are beside it.

The only exception is where two such codes overlap, and then the likelier reading wins. In
`SH-C12-04-1 95 21234 33860 1`, the rack and the case of saline share a 1, and it's read as a bad
shelf code and the case.

A long number can still tear any other divided code, such as a mistyped one that isn't divided as
it's printed, even from the next paragraph. A comma after the code keeps it apart from what follows.

#### Quantities

Take a number of one or two digits, or a single letter, with only white space between it and a code,
on either side. **It isn't part of that code** if the code would be marked by itself, and either has
no white space in it or is written just as its pattern is printed. It's read as if a comma stood
between them. So `9521234770153 5 boxes` fails its check, and repairing `952123410740 5 boxes`
leaves the 5 alone.

There are two exceptions. It can still be part of a stocked code that it helps to spell exactly, or
of one that it helps to write just as a pattern is printed, spaces included. So
`Ward 1 9521234338601` is the case of saline, though it could be a ward and a mistyped product code.

The rule has limits:

- An unlisted or mistyped code that really was divided at such a place is misread, and its repair
  may leave a stray digit. `1 9521234107405` is a valid carton code, but it's read as a 1 and a slip
  in the masks' code. It's read whole if it's in one piece, or as it's printed:
  `1 95 21234 10740 5`.
- It doesn't cover a longer number, one that a hyphen joins to the code, or a code with any other
  white space in it, even a line break where a space is printed. `9521234 770153 5 boxes` is shown
  as a valid carton code, and repairing `9 521234 10740 5 boxes` overwrites the 5. **Put a comma
  between such a code and a quantity** to keep them apart. A dash or a bullet doesn't, so repairing
  `952123410740 - 5 boxes` overwrites the 5 too.
- A word can be taken for a code's letters, so repairing `Picked up 482913-1` changes the "up".
- Something that fits no pattern is only marked if it's one slip from a stocked code, so that phone
  numbers aren't. So `952123477015`, `9521234107408x3` and `95212341O74O8` aren't marked.

### Labels

**A printed label** is `(01)` and its product, then any of `(17)` expiry, `(11)` date made, `(10)`
lot and `(21)` serial, in any order. White space with at most one line break may come on either side
of those numbers. A value is letters and digits, with any `- / .` between them. Any other field of
two to four digits belongs to the label if its value follows at once, but isn't shown. Anything else
ends the label, and another `(01)` begins a new one.

**A scan** is `01`, 14 digits and any of those four fields, with no brackets or spaces. A word that
doesn't read that way to its end, or that has one of the depot's shapes, is no label.

**The product** has 14 digits and the GS1 check, whatever patterns the depot has. It's the item with
the longest stocked GS1 code that equals it but for zeros in front. Thirteen digits are judged as if
a zero came first, and fifteen are ✗. Ctrl-R offers its repairs from anywhere in the label, and a
repair writes all 14 digits. Nothing else in a label is taken for a code, or changed.

**A date** is YYMMDD, from 2000 to 2099, and day 00 is the month's last. Any other value is ✗, "No
such date". Tab stops at it, and there Ctrl-R offers nothing.

Labels have limits:

- A scan can't show where a lot or serial ends, so that takes all the rest. If a date comes after
  the lot, it's shown as part of the lot, and isn't checked. Type such a label with its brackets.
- A scan with any other field before its lot or serial, or with a digit too many or too few, usually
  isn't seen. Nor is one that has a depot's shape, even if it only has that once it's repaired, or
  one with a scanner's prefix, such as `]C1`.
- A printed product with a letter in it, or with fewer than 13 digits or more than 15, makes no
  label. Its fields are then read as ordinary text.
- A printed product may be divided like any code, so the rule about quantities holds, with its
  limits. `(01)0952123410740 5 boxes` has 13 digits, and `(01) 1 9521234107405` is no label. A
  slip in a case's code that's divided like that is only offered the single item.
- White space ends a value, so `(10)AB 12` is lot AB. Lots and serials have no check.
- A value takes in whatever dots or dashes join to it, such as a code after a lot, or a word after a
  date, which is then ✗. A code on the line after a bare `(10)` is taken for the lot.
- A date isn't checked if it comes before `(01)`, or after the label has ended, as it does at a
  comma, at a `_` in a lot, or before the last digit of a mistyped product if that's on a new line.

### Saving, and closing the terminal

Closing the terminal, or a signal that asks the editor to stop, saves all that it has shown, however
far behind the keys it is. The keys that were still waiting are saved too, within these limits:

- They're handled as usual for one more second. The rest are typed in without proofreading, up to
  the first Tab, Shift-Tab, Ctrl-R, Ctrl-Q or Ctrl-C. The rest are all left out if the list of
  repairs or a question is open, or if typing them in takes more than two seconds.
- Keys that it hasn't read by then are lost, and a terminal that closes drops them at once. It reads
  about 10,000 a second even while it's busy, fewer in a very large note, and none while the
  terminal has stopped taking its output.

If the terminal closes and the note can't be saved, as when a colleague has changed it, your version
is kept in `~/.local/state/proofread` (or `$XDG_STATE_HOME/proofread`), which the editor creates so
that only you can open it. It reminds you each time it starts, until you empty that folder.

Closing the terminal saves even while the editor is asking whether to discard your changes. A save
replaces the file, so any hard links to it keep the old text.

## What's proved, and what's only tested

What's proved holds for every note and every depot, and `stet prove` checks it. What's only tested
has been tried on chosen and generated cases, which `stet test --scripts` runs.

Here a mark is the ✓, ? or ✗ on a piece of the note, a product is the code on a carton's label, and
a repeat is a code that's written correctly elsewhere in the note.

### Proved

About the marks, after every key:

- Outside a label, a marked code is ✗ just when no pattern accepts it. It's ✓ just when it's in the
  stock list, and then it gets its own item's name. That depends only on the marked characters and
  the depot's files.
- Shapes and checks work as [The depot's files](#the-depots-files) says. Each check exposes any one
  mistyped digit, though another pattern of the same shape may still accept the code.
- If whole words outside a label have a pattern's shape, at least part of them is marked, however
  plain spaces, tabs, line breaks or hyphens divide them. The exception is a code that isn't
  stocked, if a short number or a letter in it is taken for a quantity or a word.
- In a label that has been found, only the product and the dates are ever marked. A product gets an
  item's name only if it's that item's code, but for zeros in front. Any other is ? just when it
  passes the GS1 check as 14 digits.
- If no label is found in a note, all of it is searched for codes, and nothing else is marked.
- No two marks overlap, and ✓, ? and ✗ have different styles, even without color.

About the repairs, after every key:

- Every offered repair is in the stock list, and has the shape and passes the check of one of the
  depot's patterns.
- The offers are always for the code at the cursor, and no item is listed twice. They're just what
  the search for near codes finds within one slip, or within two of a code that fails its check, the
  repeats that it finds two slips from a ? code, and the products of the note's labels that it finds
  with other zeros.
- An offer counts as a repeat just when its code is marked ✓ or ? elsewhere in the note as it is
  now. A repeat never takes another repair away.
- Enter puts the selected code in place of the marked characters at the cursor, with zeros in front
  if it's for a label. It keeps their dividers, in order, and all the text before and after them. In
  a label, only the product is ever repaired.

About your text:

- Only a key or a paste changes the note, and proofreading adds nothing to that edit. Undo, redo and
  shortcuts such as Ctrl-W do what they do in the editor library.
- Tab, the keys that move the cursor, Ctrl-S, Ctrl-Q, answering a question and looking through the
  repairs leave the text alone.
- A repair is made only by Enter in the list that Ctrl-R opens, even if it's the only one.
- Only Ctrl-D can tell the editor to discard your changes, and only Ctrl-O to overwrite a
  colleague's, and each works only in answer to its question.

The proofs rely on the claims of Stet's libraries, including the editor's. They don't rule out a
panic, which is a check that fails while the program runs. For instance, it's checked on every call
that a near code is stocked, and that a label's repair is within one digit of the length that was
typed.

### Only tested

- **It isn't proved that a mark covers the whole code and nothing else,** and the fine print gives
  cases where it doesn't. A mark's status and its repairs both depend on that. So it's only tested
  that a stocked or printed code isn't torn, that a quantity is kept out of a code and its repair,
  and that a repeat doesn't change where another code begins and ends.
- Finding a code that has other dividers, or that fits no pattern, is only tested. So is that the
  marks after an edit are the ones that you'd get by opening the note afresh.
- It's only tested that labels are found and marked, with the right products, fields and dates, and
  that a stocked product is ✓, as the item with the longest code.
- It's only tested that the search finds the right near codes, and that the repairs are in the right
  order. So is which words name an item, that a repeat takes off 3 and is named in the reason, and
  that a label's product counts as a repeat and is offered one, whatever its zeros.
- In a repair, it's only tested where the dividers fall and whether the letters are small. So is
  that a repaired label passes its check with zeros in front, and is ✓ with the item that you chose.
- Saving and quitting are only tested: what a save writes, discarding and overwriting, noticing a
  colleague's change, and knowing that the note is still unsaved after a save fails. So is saving
  after a signal or a lost terminal, with the keys that were waiting, or else keeping a copy in a
  folder that only you can open.
- Reading the CSV files and the keyboard is only tested. So is all that's drawn on the screen, such
  as the selected repair's whole name.
- It's only tested that a key that panics is undone and reported, and that the note stays open. If
  drawing panics, that's reported too and the keys still work, but that has only been tried by hand.

## Speed

These times were measured on a machine with four cores, with 200,000 items in the stock list.

With a 1 MB note, the editor starts in about 0.1 s, or 0.3 s if all of the note's codes are bad. It
handles a key in about 6 ms, or 12 ms if the note has nothing but codes and commas. If the note has
labels, a key takes about twice as long as in one with as many plain codes.

Each key searches its clause again, so a long list with no punctuation is slower. In a list of 2,000
codes that are in one piece or as they're printed, a key takes up to about 20 ms, whatever their
status. A list that's divided in other ways can be slower still: about 50 ms with hyphens for
spaces, and up to 130 ms if none is stocked.
