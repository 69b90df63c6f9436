# Stock Code Proofreader

A terminal note editor for a supply depot. It finds the product and shelf codes in what you type,
even when spaces or line breaks divide them, tests their check digits and shows each item's name.
For a bad code it suggests what you probably meant, and changes nothing until you choose.

    stet build
    cp demo/note.txt tmp/note.txt
    tmp/main demo tmp/note.txt

`demo` is the folder with the depot's files, and the note is a text file, which needn't exist yet.
Press Tab to go to the first bad code, Ctrl-R to choose among its repairs, and Enter to make one.
The masks come first because the sentence names them. Delete that word, and the gloves do, since
swapping two digits is the likelier slip.

| A code that's | Looks |
|-|-|
| in the stock list | ✓ green and bold |
| valid, but not in the stock list | ? yellow and underlined |
| invalid | ✗ red and reversed |

| Key | Action |
|-|-|
| Tab, Shift-Tab | Go to the next or previous code that's invalid or unknown |
| Ctrl-R | Choose a repair for the code at the cursor, with ↑, ↓ and Enter. Esc leaves it alone |
| Ctrl-Z, Ctrl-Y | Undo, redo |
| Ctrl-S | Save |
| Ctrl-Q or Ctrl-C | Quit, after asking about any unsaved changes |

The arrows, Home, End, Page Up, Page Down, Ctrl-Home and Ctrl-End move the cursor.

If the terminal closes and the note can't be saved, as when a colleague has changed it, your version
is kept in `~/.local/state/proofread` (or `$XDG_STATE_HOME/proofread`). The editor reminds you each
time it starts, until you empty that folder.

## The depot's files

`patterns.csv` has a row for each kind of code:

    name,shape,check
    Product code,# ###### ######,gs1
    Shelf code,SH-@##-##-#,mod11

In a shape, `#` is any digit and `@` is any letter. Other letters and digits stand for themselves.
Spaces and `- . / _ :` divide a code, and a typist may leave them out. The check digit comes last,
and is calculated from the digits before it, weighted from the right:

| Check | Method |
|-|-|
| `gs1` | Weights 3, 1, 3 and so on, modulus 10, as in EAN, UPC, GTIN and SSCC |
| `luhn` | Every other digit doubled, modulus 10 |
| `mod11` | Weights 2 to 7 repeated, modulus 11, with X for ten |
| `none` | No check digit |

`stock.csv` has `code` and `name` columns, and may have others:

    code,name
    9521234107408,Surgical masks
    SH-C12-04-1,Cold room rack

## When a code can be read in two ways

Since a space may divide a code, a number beside one can be taken for part of it. With the demo
depot, `9521234770153` fails its check, but in `9521234770153 5 boxes` it's shown as part of a valid
carton code. `1 9521234338601` is even a stocked one, though it could be a quantity and a mistyped
product code. And if a code lacks its last digit, as in `952123410740 5 boxes`, its repair
overwrites the 5. **Put a comma between a code and a quantity** to keep them apart.

The reverse can happen too. `1 9521234107405` is a valid carton code, but it's read as a 1 and a
slip in the masks' code. It's read whole if it's written in one piece, or as it's printed:
`1 95 21234 10740 5`.

## What's proved

The numbers are those of the rules in NOTES.md.

1. Every offered repair is in the stock list, and has the shape and passes the check of one of the
   depot's patterns. The offers are just what the search for near codes gives for the code at the
   cursor. *That search, and the order of the offers, are only tested.*
2. Only a key or a paste changes the note, and proofreading adds nothing to the edit that it makes.
   Tab, the keys that move the cursor, Ctrl-S, Ctrl-Q, answering a question and looking through the
   repairs leave the text alone. A repair is made only by Enter in the list that Ctrl-R opens, even
   if it's the only one. *Undo, redo and shortcuts such as Ctrl-W are only proved to do what the
   editor library does.*
3. After every key, each code that has been found has the verdict for the very text that it covers,
   and no two overlap. It counts as invalid just when no pattern accepts it, and as stocked just
   when it's in the list, and then it gets its own item. The three kinds have different marks and
   styles, even without color. Shapes are matched as described above. Each check agrees with its
   definition as a weighted sum, and exposes any one mistyped digit, though another pattern of the
   same shape may still accept the code. *Drawing all this is only tested.*
4. If whole words have a pattern's shape, at least part of them is always found as a code, however
   plain spaces, tabs, line breaks or hyphens divide them. *It's only tested that the code is found
   whole, and apart from its neighbors, and that has the limits above. Other dividers, and codes
   that fit no pattern, are only tested too.*
5. Enter puts the selected code in place of the one at the cursor, with the same dividers in the
   same order, and every byte before and after it stays. *Where the dividers fall in the new code,
   and whether its letters are small, are only tested.*
6. Only the answer to a question can ask to discard your changes or to overwrite someone else's, and
   Ctrl-O names only the version that it asked about. The note counts as saved only after a save of
   its whole text has reported success. *What a save writes is only tested. So are noticing a
   colleague's change, quitting, and saving or keeping a copy after a signal or a lost terminal.*

The proofs rely on the claims of Stet's libraries, including the editor's. They don't rule out a
panic. For instance, it's checked at run time that a near code is stocked, and that its length is
within one of what was typed. A key that panics is undone and reported, and the note stays open.

Reading the CSV files is only tested, and so is that searching after an edit chooses the same
readings as a full search would.

## Speed

With 200,000 items and a 1 MB note, it starts in 3 s and handles a key in about 30 ms. Each key
searches its clause again, so in a list of 2,000 codes with no punctuation, a key takes about 75 ms.
