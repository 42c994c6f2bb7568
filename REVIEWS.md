# Reviews
Each review describes the code as it was then. The six bugs below have since been fixed, and rounding.tests has a case for each kind.

## 2027-01-09, at 0c6c77c
Three bugs, all where a blend fits the earlier history perfectly. None is in the new code for leaving donors out. They were seen through a built caller that isn't committed.

### What was tried
- 12,000 generated studies under the three sizings, with ties, copies, planted blends, spikes, and numbers from 5e-324 to 1e289. None panicked, and no copy took an earlier donor's weight. Leaving aside the extreme numbers, exact arithmetic found no step toward any donor that improved a blend beyond rounding.
- 20,000 shuffled sets of rows with holes, repeats, bad numbers and odd names, against a separate model. Every refusal and every list of left-out donors matched.
- 500 donors and a year of days, in 13 shapes of data under each sizing. The slowest took 2 s.
- Exact blends with and without an effect, changing one level or size at a time, and studies in which the change did nothing.

### Bugs
Each table has one column for each date. The change comes after the fourth date, and the tolerance is 1.

**1. A tie between perfect fits goes to the smaller unit, so the rank flatters a small store.** With `:as_they_are`:

| Unit | 1 | 2 | 3 | 4 | 5 |
|-|-|-|-|-|-|
| Mine | 15 | 16 | 17 | 18 | 24 |
| A | 10 | 12 | 12 | 14 | 14 |
| B | 20 | 20 | 22 | 22 | 24 |
| C | 1010 | 1014 | 1010 | 1014 | 1014 |
| D | 1020 | 1018 | 1020 | 1024 | 1024 |
| E | 1015 | 1016 | 1015 | 1019 | 1024 |

- Right: 2/6. Mine is half A and half B, E is half C and half D, and each then gains 5. Rule 5 of NOTES.md says that a tie never flatters my unit, and its exception for gaps below 1e-12 of the outcomes doesn't apply.
- Seen: 1/6, with a score of 1.2e11 for Mine and 2.4e9 for E. It's still 1/6 if E's last outcome is 1069, so that E gains ten times as much as Mine. It's 2/6 with `:shifted`, or with 1000 taken off C, D and E.
- `:scaled` does it too. Make C 10, 50, 10, 14, 14, D 20, 70, 20, 24, 24, and E 15, 60, 15, 19, 25. E fits perfectly and gains 6, or 32%, against Mine's 5, or 26%. The rank is 1/6.
- Noisy data reaches this when there are many donors and few dates. Take 199 donors at levels from 15 to 1000, three dates on each side, normal noise of 3 in every unit, no effect, and `:as_they_are`. Of 200 such studies with Mine at level 30, 117 got an estimate, and **55 had a p-value of 0.05 or less**. With Mine at level 500, none of 199 did.
- NOTES.md's other rules do say that such a score divides by a threshold. But they don't say that this breaks ties, and for shifting the same result is ruled out and tested against.

**2. A stand-in whose later total is only rounding gives a lift, of up to 1e17.** With `:scaled`:

| Unit | 1 | 2 | 3 | 4 | 5 | 6 |
|-|-|-|-|-|-|-|
| Mine | 99 | 66 | 220 | 132 | 50 | 50 |
| A | 90 | 60 | 200 | 120 | 0 | 0 |
| B | 24 | 17 | 16 | 28 | 20 | 20 |
| C | 19 | 20 | 9 | 5 | 20 | 20 |

- Right: no lift. Mine is exactly 1.1 times A, which then sells nothing, so the stand-in's later total is zero. README.md says that there's no lift "if that total isn't above zero, beyond what resizing loses to rounding".
- Seen: a lift of 2.9e15. B has a weight of 1.4e-16, and the stand-in is 1.7e-14 on each later date.
- It also makes a loss out of nothing. With Mine at 9.9, 6.6, 22, 13.2, 0, 0 and A at 9, 6, 20, 12, 0, 0, the lift is -1.
- Of 4,000 small studies built like this for each sizing, the lift was over 1e9 in 951 when scaled, 307 when shifted, and 260 with donors as they are. One of the last is Mine 25.5, 18, 18.5, 15, 5, 5, with A 23, 6, 20, 12, 0, 0, B 28, 30, 17, 18, 0, 0, and C 26, 10, 16, 22, 20, 20. Mine is half A and half B, and the lift is 2.0e15.

**3. Rounding passes for an effect when two donors are nearly alike before the change.** With `:scaled`:

| Unit | 1 | 2 | 3 | 4 | 5 | 6 |
|-|-|-|-|-|-|-|
| Mine | 1980000 | 2200000 | 1100000 | 880000 | 1210000 | 2090000 |
| A | 1800000 | 2000000 | 1000000 | 800000 | 1100000 | 1900000 |
| B | 1800000 | 2000001 | 999999 | 800000 | 2200000 | 3800000 |
| C | 2000000 | 900000 | 2900000 | 1100000 | 1600000 | 1800000 |

- Right: a score of 0 and a rank of 4/4. Mine is exactly 1.1 times A on every date, so there's no effect. Rule 8 says that what resizing loses to rounding never passes for one. Rule 9 says that A's size doesn't matter, and with A multiplied by 1.1 the program does give 0 and 4/4.
- Seen: later gaps of -0.0010 and -0.0017, a score of 324, and a rank of 3/4. B has a weight of 8e-10.
- Studies built like this got a score above 0 under each sizing. When scaled, that was about 1% of them with outcomes near 10,000, and nearly half with outcomes near a million. The gaps are tiny, so the harm is in the score and the rank.

### For the owner to decide
These look deliberate, or no rule forbids them, but they could hurt a user.
- **Donors that are always zero flatter the rank, and nothing warns of it.** They score 0, and still count in `out_of`. With nine noisy donors as they are and no effect, 12% of 1,000 studies had a p-value of 0.1 or less. Adding 30 dormant stores with rows of zeros made that 43%, and 23% were at 0.05 or less.
- **A donor that only lacks dates from the change onward still gets the rows refused,** one donor at a time, even when the caller asks for donors to be left out. So a store that's shut for a refit after the change has the trouble that the ticket describes. This is the open question in NOTES.md.
- **The rank flatters a unit that passes a tight tolerance, or has few donors,** as NOTES.md says. With no effect and 11 donors, 20% of the best-fitting two fifths ranked first, where 1/12 is reported. With two donors 56% of all units did, and 72% of the best-fitting two fifths, where 1/3 is reported.
- **A tolerance of 0 can refuse an exact blend,** as NOTES.md says. With earlier outcomes of 0.15, 0.35, 0.45, 0.2, and donors 0.1, 0.3, 0.7, 0.1 and 0.2, 0.4, 0.2, 0.3, the fit error is 2e-17 and the verdict is `:poor_fit`.

## 2027-01-09, second review, at 1981078
Three more bugs, all from rounding, and all on unusual data. They're of the same kinds as the three above, which are still open, but they need less. **The first and third come after an imperfect fit, and the second has no donors that are alike.** So a cure for the cases above could miss them, and README.md's list of known failures, "each after a perfect fit", is too narrow. They were seen through a built caller that isn't committed.

### What was tried
- About 60,000 small studies against a model in exact fractions, for the weights, lift, score and rank, and each placebo's fit error. This looked mostly at imperfect fits, and led to bug 1. Six ranks differed, each through the allowances for rounding that NOTES.md gives, and a few weights did where the fit was the same within rounding.
- About 96,000 awkward studies against the exact best blend, with spikes, copies, and donors that cancel, are nearly alike or are up to 1e12 times as large. None panicked, no fit was worse than the best beyond rounding, and no copy took an earlier donor's weight.
- 1,000 donors and a year of days, in 12 shapes of data under each sizing, such as sparse counts, uneven noise and late openings. The slowest took 3 s. With 3,000 donors of very different sizes it took 10 s, or 30 s when scaled.
- README.md's two examples in a new project, which also released. Reports were the same on one, two and four cores, and from 200 tasks.
- Studies in which the change did nothing, by my unit's size, with donors listed twice, and with a donor that opens just before the change.

### Bugs
Each table has one column for each date, and a star marks those after the change.

**1. A stand-in whose later total is zero gives a huge lift after an imperfect fit, too.** With `:shifted` and a tolerance of 5:

| Unit | 1 | 2 | 3 | 4* |
|-|-|-|-|-|
| Mine | 974 | 1086 | 998 | 50 |
| A | 981 | 1089 | 1003 | 5 |
| B | 994 | 1084 | 1100 | 994 |
| C | 1088 | 1010 | 988 | 1100 |

- Right: no lift. A has all of the weight and an offset of -5, so the later stand-in is 0. README.md says that there's no lift "if that total isn't above zero, beyond what resizing loses to rounding". Taking 5 off all of A's outcomes shouldn't matter, and then the program does give none.
- Seen: a lift of 4.4e14, with a fit error of 1.63. The weights are exactly 1, 0 and 0, so unlike bug 2 above, there's no stray weight. The stand-in is 1.1e-13.
- In 4,000 studies with outcomes in cents, where the best donor has my earlier mean and then sells nothing, the lift was over 1e9 in 123.
- It also happens with `:as_they_are`, if later outcomes can be negative. Take Mine 3, 4, 1, 1, with A 1, 1, 1, -1 and B 0, 2, 0, 2, and only the last date after the change. The weights are 2/3 and 1/3, so the stand-in is 0. The lift is 1.5e15, with a fit error of 2.05.

**2. Rounding passes for an effect when an unrelated donor grows sharply after the change.** With `:scaled` and a tolerance of 1:

| Unit | 1 | 2 | 3 | 4 | 5* | 6* |
|-|-|-|-|-|-|-|
| Mine | 88000 | 264000 | 121000 | 330000 | 132000 | 77000 |
| A | 80000 | 240000 | 110000 | 300000 | 120000 | 70000 |
| B | 70000 | 240000 | 90000 | 170000 | 80000 | 90000 |
| C | 300000 | 100000 | 50000 | 50000 | 140000 | 200000 |
| New | 0 | 0 | 0 | 5 | 100000 | 100000 |

- Right: a score of 0 and a rank of 5/5. Mine is exactly 1.1 times A on every date, and each best blend is unique. Rule 8 says that what resizing loses to rounding never passes for an effect. Rule 9 says that A's size doesn't matter, and with A multiplied by 1.1 the program does give 0 and 5/5.
- Seen: later gaps of -1.7e-6, a score of 2.55, and a rank of 3/5. New has a weight of 1e-16.
- Of 2,000 studies like this, 279 got a score above 0, and 830 did with outcomes near a million. With 39 donors and 52 earlier dates it was 7 of 500, and the best rank was 30/40, so the harm there is small.

**3. Rounding breaks a tie between imperfect fits in my favor.** With any sizing and a tolerance of 20000:

| Unit | 1 | 2 | 3 | 4 | 5* |
|-|-|-|-|-|-|
| Mine | 900001 | 899999 | 2920000 | 2880000 | 1560000 |
| A | 900000 | 900000 | 2900000 | 2900000 | 1000000 |
| B | 900002 | 899998 | 2900000 | 2900000 | 2000000 |
| C | 2900000 | 2900000 | 900000 | 900000 | 1000000 |
| D | 2900000 | 2900000 | 900002 | 899998 | 2000000 |
| E | 2920000 | 2880000 | 900001 | 899999 | 1560000 |

- Right: 6/6. C, D and E are A, B and Mine with dates 1 and 2 swapped for 3 and 4. In exact fractions each best blend is unique, Mine and E have the same score, and the other four score far higher. Both have a fit error of 14142 and a later gap of about 60000, so rule 5's exception doesn't apply.
- Seen: 5/6. Mine's `lowest_score` is 4.2426408, and E's `highest_score` is 4.2426397.
- It needs two donors that are nearly alike before the change. Over a third of the studies built like this lost the tie, under each sizing. None did with outcomes a tenth as large and A and B still 2 apart.

### For the owner to decide
These follow the rules, but they could hurt a user, and are likelier in real data than the bugs are.
- **When scaled, the rank flatters a large store among smaller, noisier ones.** Take counts with noise of their square root, 99 donors at levels from 50 to 5,000, 52 earlier dates, 8 later ones, no effect, and any fit accepted. With Mine at 5,000, **31% of 500 studies had a p-value of 0.05 or less**. At 500 it was 0.4%, and at 50 it was none. With 39 donors it was 13% at 5,000. No fit of Mine's was perfect. README.md recommends scaling for just such a store, and its warning only names few donors and a tight tolerance.
- **A store that opens just before the change can wreck a resized estimate, if its closed dates have rows of 0.** Take 20 stores that sell 1,000 with noise of 30, 26 earlier dates, 6 later ones, no effect, and a tolerance of 40. Every lift was within 5% of zero. Add a donor with 25 zeros, then 10, and then 1,000 on each later date. When scaled, all 1,000 studies still passed the tolerance, but **483 had a lift more than 10% from zero, down to -91%**, and 45 of those ranked first or second. When shifted, 68 had such a lift, and with donors as they are, none did. Such a donor isn't left out, since it lacks no row, and nothing warns of it.
- **Donors that are listed under two names flatter the rank.** Each twin is the other's perfect stand-in, so both score 0. With ten donors each listed twice and no effect, Mine ranked 1/21 in all 1,000 studies, against 6% with twenty different donors. Only a repeated name is refused.
- **A fit that equals a tolerance above 0 can be refused,** though rule 4 says that it passes. NOTES.md only gives a tolerance of 0 as its example. Shift Mine -13, 1, -7, 3, 6, 10, with A 92, 108, 92, 108, 100, 104, B 42, 42, 58, 58, 54, 50 and C 10, -5, -5, 0, 0, 20, and four earlier dates. This is the resizing ticket's case 6, whose fit error is 1. With a tolerance of 1 it's a `:poor_fit`, at 1.0000000000000002.
