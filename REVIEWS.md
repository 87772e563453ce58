# Reviews

## 2027-01-08, after `--pallet`

**No bug was found.**

### What was tried
- About 6,000 random sheets, against a separate model that tries each count and pours exact litres.
  They mixed all the options, and 176 had a count that fails below the offer. The advice, the tables
  and the exit code always agreed.
- The edges of the options, huge and malformed numbers, and a tie with the target.
- Odd sheets: a byte-order mark, CR and CR LF, semicolons, Latin-1, UTF-16, quotes, control characters
  in names, and a sheet that's empty, pasted twice or cut short. Also a link, a pipe, the program's own
  output as its input, and a full disk for its output.
- Size. 70,000 small sheets with the smallest case each took under 0.1 s, and none crashed. Twenty of
  the largest tiers over 200 years took 17 s with `--from earliest` and the smallest case, and 36 s with
  `--exact`. 300 small tiers took 13 s.

### For the owner to decide
None of these breaks a written rule, but each could cost a user. "The example" is
examples/cape-tawny.csv, which offers 266 cases at `--age 8`.

These can promise more than the real cellar can keep, with exit code 0 and no warning:

1. **Ditto marks in a column of notes swallow a tier.** In a text editor, add a `note` column to the
   example, with `oak`, `"` and `"` on its three rows. That's valid CSV for one note of two lines, so the
   Solera's row vanishes, and `--age 3` offers 425 cases where the cellar can supply 395. Should a note
   that holds what looks like a row be refused?
2. **A sheet that's wrong but well formed is believed.** Should an unlikely one get a warning? On the
   example at `--age 8`:

   | The mistake | The offer |
   |-|-|
   | 2026 is typed as 2062 | 310 cases, from 2063 |
   | 2015 is typed as 1015, which doesn't move the headline's year | 310 cases |
   | Evaporation is saved as rounded fractions: 0.04, 0.04 and 0.03 | 303 cases |
   | The rows are oldest first, with `--from earliest` | 303 cases, from 2034 |
   | The file is cut short after `Solera,9000,3,,2015` | 286 cases |

3. **`--start` can be mistaken for waiting,** as README.md warns. `--age 12 --start 2030` offers 187
   cases, but if the example really rests until 2030, that many are too young in 2031. Should the output
   say so when `--start` is well after the newest vintage?
4. **The age can dip after the judged years, so `--years` can change the offer.** Take the rows
   `A,2250,2,,2026`, `B,2250,2,,2002`, `C,4500,1,,1984` and `D,2250,2,,1912`. `--age 60` offers 10 cases,
   but with `--years 200` it offers 9, since 10 give 59.99 years in 2146. It happened in 2 of 4,264 random
   old soleras, at targets of 60 and 80. Is a hundred years enough?

These can miss a contract that she could keep:

5. **`--from earliest` can take a year with no pallet,** as the ticket asks. The example at `--age 10
   --from earliest --pallet 200` takes 2028, says "there is no offer" and exits with 0. `--from 2029`
   offers one pallet. Should the advice mention that year?
6. **"There is no offer" can hide a smaller number of pallets that's safe.** This is the open question in
   NOTES.md. Take the rows `A,9000,80,,1726`, `B,4500,0,,2006` and `C,180,10,,1826`. `--age 33 --start 2026
   --pallet 6` has no offer in pallets, but `--cases 6` meets the target.

## 2027-01-08, a second look

**One bug was found.** It's rare, but it promises too much with no warning.

### The bug: a repeated tier is accepted if a Windows-1252 no-break space is beside its name
The input is the example with its last row repeated, and a no-break space after that row's name. In
Windows-1252 or Latin-1, as a spreadsheet may save a CSV, that space is the single byte A0:

    { cat examples/cape-tawny.csv; printf 'Solera\240,9000,3,,2015:25 2018:75\n'; } | tmp/main - --age 8

- **The right answer** is exit code 2, with `"Solera" is on lines 4 and 5, …`. NOTES.md says that names
  are the same if they differ only in spaces at their ends, "no-break spaces too", and that rule provides
  for a file that isn't UTF-8. Rule 7 forbids accepting a repeat. The same sheet in UTF-8, with
  `\302\240`, is refused.
- **The program** exits with 0 and says "Promise up to 365 cases a year", where the cellar supports 266.
  Its tables have a fourth tier, `Solera�`. It does the same with the space before the name.

### What was tried
- The command line: options that are repeated, empty, shortened or before the file; unquoted orders; odd
  file names; and a closed input or output. A repeated option takes its last value, except `--orders`.
- Repeated names in different encodings, with invisible marks, and 5,000 letters long. Title, total and
  commented rows, decimal commas, stray quotes, and two soleras in one sheet.
- The search at its hardest. For about 5,000 sheets of up to ten tiers, the target was moved to the
  hundredth where the offer vanishes or stops being "up to". None of the 74,000 runs crashed or took over
  0.3 s. Fourteen tiers of 200 vintages each took 16 s with `--years 200 --exact`.
- The example's printed mix for each of 200 years, typed back in as that year's sheet. Each was accepted,
  opened in the right year, and still allowed the 266 cases. The 24 given cases pass too.

### For the owner to decide
None of these breaks a written rule. The first three promise too much, with exit code 0:

7. **`--from` hides a wrong opening year from the headline,** which is where README.md says to check it.
   With 2026 typed as 2016, the example at `--age 8` gives itself away by saying "from 2025". Add
   `--from 2027`, and it offers 310 cases "from 2027", in place of 266. An old sheet does the same: after
   three years of bottling 266 cases, the unchanged sheet with `--from 2030` offers 310, which would be too
   young in 2031. Only the tables show the rest. Should the advice name the years that it takes to rest?
8. **Every row with its own name is one more tier in the chain.** Should any of these be refused?

   | The change to the example | The offer | What's real |
   |-|-|-|
   | A copy of the last row is commented out as `# Solera,…`, at `--age 8` | 365 cases | 266 |
   | The Solera's two vats are `Solera A,6750,3,,2018` and `Solera B,2250,3,,2015`, at `--age 10` | 160 cases | none |
   | A second solera follows an empty line: `Muscat criadera,9000,4,,2026` and `Muscat solera,9000,3,,2015`, at `--age 8` | 325 cases | 266, and 195 of Muscat |

9. **Names that look the same can count as different.** A repeated last row gives 365 cases if its name
   ends in a zero-width space (U+200B) or a direction mark (U+200E), or if one row has `ë` as one character
   and the other as two. The tables leave out U+200E, so they then list `Solera` twice. Should those be
   repeats?
10. **"Waiting … would not help" doesn't say that it's only about `--cases`.** The example at `--age 10
    --cases 300 --from earliest` opens with "No cases can be promised from 2027" and ends with "Waiting
    until any year up to 2077 would not help", as the ticket asked. She could give up there, though a
    year's wait allows 186 cases. Should that line name her count?
