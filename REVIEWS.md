# Reviews

## 2027-01-09, at 0c6c77c
Three bugs, all where a blend fits the earlier history perfectly. None is in the new code for leaving donors out. They were seen through a built caller that isn't committed.

### What was tried
- 12,000 generated studies under the three sizings, with ties, copies, planted blends, spikes, and numbers from 5e-324 to 1e289. None panicked, and no copy took an earlier donor's weight. Leaving aside the extreme numbers, exact arithmetic found no step toward any donor that improved a blend beyond rounding.
- 20,000 shuffled sets of rows with holes, repeats, bad numbers and odd names, against a separate model. Every refusal and every list of left-out donors matched.
- 500 donors and a year of days, in 13 shapes of data under each sizing. The slowest took 2 s.
- Exact blends with and without an effect, changing one level or size at a time, and studies in which the change did nothing.

### Bugs
Each table has one column for each date. The change comes after the fourth date, and the tolerance is 1.

**1. A tie between perfect fits goes to the smaller unit, so the rank flatters a small store.** With `:as_they_are`:

| Unit | 1 | 2 | 3 | 4 | 5 |
|-|-|-|-|-|-|
| Mine | 15 | 16 | 17 | 18 | 24 |
| A | 10 | 12 | 12 | 14 | 14 |
| B | 20 | 20 | 22 | 22 | 24 |
| C | 1010 | 1014 | 1010 | 1014 | 1014 |
| D | 1020 | 1018 | 1020 | 1024 | 1024 |
| E | 1015 | 1016 | 1015 | 1019 | 1024 |

- Right: 2/6. Mine is half A and half B, E is half C and half D, and each then gains 5. Rule 5 of NOTES.md says that a tie never flatters my unit, and its exception for gaps below 1e-12 of the outcomes doesn't apply.
- Seen: 1/6, with a score of 1.2e11 for Mine and 2.4e9 for E. It's still 1/6 if E's last outcome is 1069, so that E gains ten times as much as Mine. It's 2/6 with `:shifted`, or with 1000 taken off C, D and E.
- `:scaled` does it too. Make C 10, 50, 10, 14, 14, D 20, 70, 20, 24, 24, and E 15, 60, 15, 19, 25. E fits perfectly and gains 6, or 32%, against Mine's 5, or 26%. The rank is 1/6.
- Noisy data reaches this when there are many donors and few dates. Take 199 donors at levels from 15 to 1000, three dates on each side, normal noise of 3 in every unit, no effect, and `:as_they_are`. Of 200 such studies with Mine at level 30, 117 got an estimate, and **55 had a p-value of 0.05 or less**. With Mine at level 500, none of 199 did.
- NOTES.md's other rules do say that such a score divides by a threshold. But they don't say that this breaks ties, and for shifting the same result is ruled out and tested against.

**2. A stand-in whose later total is only rounding gives a lift, of up to 1e17.** With `:scaled`:

| Unit | 1 | 2 | 3 | 4 | 5 | 6 |
|-|-|-|-|-|-|-|
| Mine | 99 | 66 | 220 | 132 | 50 | 50 |
| A | 90 | 60 | 200 | 120 | 0 | 0 |
| B | 24 | 17 | 16 | 28 | 20 | 20 |
| C | 19 | 20 | 9 | 5 | 20 | 20 |

- Right: no lift. Mine is exactly 1.1 times A, which then sells nothing, so the stand-in's later total is zero. README.md says that there's no lift "if that total isn't above zero, beyond what resizing loses to rounding".
- Seen: a lift of 2.9e15. B has a weight of 1.4e-16, and the stand-in is 1.7e-14 on each later date.
- It also makes a loss out of nothing. With Mine at 9.9, 6.6, 22, 13.2, 0, 0 and A at 9, 6, 20, 12, 0, 0, the lift is -1.
- Of 4,000 small studies built like this for each sizing, the lift was over 1e9 in 951 when scaled, 307 when shifted, and 260 with donors as they are. One of the last is Mine 25.5, 18, 18.5, 15, 5, 5, with A 23, 6, 20, 12, 0, 0, B 28, 30, 17, 18, 0, 0, and C 26, 10, 16, 22, 20, 20. Mine is half A and half B, and the lift is 2.0e15.

**3. Rounding passes for an effect when two donors are nearly alike before the change.** With `:scaled`:

| Unit | 1 | 2 | 3 | 4 | 5 | 6 |
|-|-|-|-|-|-|-|
| Mine | 1980000 | 2200000 | 1100000 | 880000 | 1210000 | 2090000 |
| A | 1800000 | 2000000 | 1000000 | 800000 | 1100000 | 1900000 |
| B | 1800000 | 2000001 | 999999 | 800000 | 2200000 | 3800000 |
| C | 2000000 | 900000 | 2900000 | 1100000 | 1600000 | 1800000 |

- Right: a score of 0 and a rank of 4/4. Mine is exactly 1.1 times A on every date, so there's no effect. Rule 8 says that what resizing loses to rounding never passes for one. Rule 9 says that A's size doesn't matter, and with A multiplied by 1.1 the program does give 0 and 4/4.
- Seen: later gaps of -0.0010 and -0.0017, a score of 324, and a rank of 3/4. B has a weight of 8e-10.
- Studies built like this got a score above 0 under each sizing. When scaled, that was about 1% of them with outcomes near 10,000, and nearly half with outcomes near a million. The gaps are tiny, so the harm is in the score and the rank.

### For the owner to decide
These look deliberate, or no rule forbids them, but they could hurt a user.
- **Donors that are always zero flatter the rank, and nothing warns of it.** They score 0, and still count in `out_of`. With nine noisy donors as they are and no effect, 12% of 1,000 studies had a p-value of 0.1 or less. Adding 30 dormant stores with rows of zeros made that 43%, and 23% were at 0.05 or less.
- **A donor that only lacks dates from the change onward still gets the rows refused,** one donor at a time, even when the caller asks for donors to be left out. So a store that's shut for a refit after the change has the trouble that the ticket describes. This is the open question in NOTES.md.
- **The rank flatters a unit that passes a tight tolerance, or has few donors,** as NOTES.md says. With no effect and 11 donors, 20% of the best-fitting two fifths ranked first, where 1/12 is reported. With two donors 56% of all units did, and 72% of the best-fitting two fifths, where 1/3 is reported.
- **A tolerance of 0 can refuse an exact blend,** as NOTES.md says. With earlier outcomes of 0.15, 0.35, 0.45, 0.2, and donors 0.1, 0.3, 0.7, 0.1 and 0.2, 0.4, 0.2, 0.3, the fit error is 2e-17 and the verdict is `:poor_fit`.
