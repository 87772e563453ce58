# Reviews

## 2027-01-08, after `--pallet`

**No bug was found.**

### What was tried
- About 6,000 random sheets, against a separate model that tries each count and pours exact litres.
  They mixed all the options, and 176 had a count that fails below the offer. The advice, the tables
  and the exit code always agreed.
- The edges of the options, huge and malformed numbers, and a tie with the target.
- Odd sheets: a byte-order mark, CR and CR LF, semicolons, Latin-1, UTF-16, quotes, control characters
  in names, and a sheet that's empty, pasted twice or cut short. Also a link, a pipe, the program's own
  output as its input, and a full disk for its output.
- Size. 70,000 small sheets with the smallest case each took under 0.1 s, and none crashed. Twenty of
  the largest tiers over 200 years took 17 s with `--from earliest` and the smallest case, and 36 s with
  `--exact`. 300 small tiers took 13 s.

### For the owner to decide
None of these breaks a written rule, but each could cost a user. "The example" is
examples/cape-tawny.csv, which offers 266 cases at `--age 8`.

These can promise more than the real cellar can keep, with exit code 0 and no warning:

1. **Ditto marks in a column of notes swallow a tier.** In a text editor, add a `note` column to the
   example, with `oak`, `"` and `"` on its three rows. That's valid CSV for one note of two lines, so the
   Solera's row vanishes, and `--age 3` offers 425 cases where the cellar can supply 395. Should a note
   that holds what looks like a row be refused?
2. **A sheet that's wrong but well formed is believed.** Should an unlikely one get a warning? On the
   example at `--age 8`:

   | The mistake | The offer |
   |-|-|
   | 2026 is typed as 2062 | 310 cases, from 2063 |
   | 2015 is typed as 1015, which doesn't move the headline's year | 310 cases |
   | Evaporation is saved as rounded fractions: 0.04, 0.04 and 0.03 | 303 cases |
   | The rows are oldest first, with `--from earliest` | 303 cases, from 2034 |
   | The file is cut short after `Solera,9000,3,,2015` | 286 cases |

3. **`--start` can be mistaken for waiting,** as README.md warns. `--age 12 --start 2030` offers 187
   cases, but if the example really rests until 2030, that many are too young in 2031. Should the output
   say so when `--start` is well after the newest vintage?
4. **The age can dip after the judged years, so `--years` can change the offer.** Take the rows
   `A,2250,2,,2026`, `B,2250,2,,2002`, `C,4500,1,,1984` and `D,2250,2,,1912`. `--age 60` offers 10 cases,
   but with `--years 200` it offers 9, since 10 give 59.99 years in 2146. It happened in 2 of 4,264 random
   old soleras, at targets of 60 and 80. Is a hundred years enough?

These can miss a contract that she could keep:

5. **`--from earliest` can take a year with no pallet,** as the ticket asks. The example at `--age 10
   --from earliest --pallet 200` takes 2028, says "there is no offer" and exits with 0. `--from 2029`
   offers one pallet. Should the advice mention that year?
6. **"There is no offer" can hide a smaller number of pallets that's safe.** This is the open question in
   NOTES.md. Take the rows `A,9000,80,,1726`, `B,4500,0,,2006` and `C,180,10,,1826`. `--age 33 --start 2026
   --pallet 6` has no offer in pallets, but `--cases 6` meets the target.
