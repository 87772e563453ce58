# Notes

## Open questions
- **What are the "yearly transfers" that the manager enters?** Tiers that are topped up leave no
  choice: each one receives what it gave plus what evaporated, so the draw sets every transfer. She
  therefore enters the most that each tier may receive in a year (`max_transfer`), and can enter a
  yearly draw of her own (`--cases`). Transfers that leave a tier part empty aren't modelled.
- **Is one round of transfers a year enough?** Some cellars bottle several times a year. This
  assumes once.
- **What about the years between the forecast and the long run?** The age can dip there and then
  recover. So a draw is judged over 100 years even if fewer are printed. That can recommend fewer
  cases than the printed years and the settled age alone would allow.

## Rules that must always hold
1. The vintage fractions in every tier always sum to exactly one.
2. No transfer takes more than a tier holds, and every tier ends the year exactly full.
3. A recommended draw meets my age target in every forecast year and in the long run.
4. I couldn't promise more whole cases than it recommends.
5. The wine is never younger than the age that I'm shown.

## Other rules
