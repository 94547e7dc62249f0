# Reviews

## 2027-01-07, of c5e8135
One bug, of time and memory. No wrong load, repetition, plate, note or warm-up was found.

### Bug: gyms with both kilogram and pound plates take up to 99 seconds and 9 GB for one row
**Input.** A chain of 20 large gyms has both kinds of plate, with the pounds written in kilograms,
as README.md asks. One client at one of them has a plan of one row.

```sh
printf 'lift,week,percent,sets,reps\nSquat,1,70,3,5\n' > plan.csv
printf 'client,gym,lift,best\nAna,G1,Squat,100\n' > clients.csv
echo gym,item,weight,count > gyms.csv
for gym in $(seq 20); do
  for bar in 20 15 20.412; do echo "G$gym,bar,$bar,"; done
  for plates in 25,20 20,30 15,12 10,20 5,20 2.5,16 1.25,10 0.5,4 0.25,4 \
      20.412,40 15.876,12 11.34,20 4.536,20 2.268,20 1.134,16; do
    echo "G$gym,plate,$plates"
  done
done >> gyms.csv
tmp/main sessions plan.csv clients.csv gyms.csv
```

**Right answer.** Ana's one line, 70 with a 25 at each end, in a few seconds at most. The other 19
gyms have no bearing on it, and README.md warns only that many percentages or wide limits are slow.

**What it did.** It printed that line after 99 seconds, and used 9 GB, which is more than many
laptops have. `--client` doesn't help. With the same plan and client:

| Gyms | `cards` | `sessions` |
|-|-|-|
| Those 20 | 34 s, 2.5 GB | 99 s, 9.1 GB |
| Only Ana's | 1.8 s, 0.3 GB | 4.8 s, 0.6 GB |
| Only Ana's, with 999 of each plate for "plenty" | 18 s, 1 GB | 53 s, 1.9 GB |
| 100 smaller ones, with 4 to 20 plates in each of 13 mixed sizes | 4 s, 0.9 GB | 9 s, 3.2 GB |
| Those 20, without their pound bars and plates | 0.01 s | 0.03 s |

### For the owner to decide
These do what README.md or NOTES.md says, but could hurt a lifter.
1. **A fixed warm-up can vanish with no note** (the open question in NOTES.md). The ticket gives it
   exactly its load if the bar can make it. But before a row of 90, `5@=60 3@=100` prints only the
   60, and `5@70 3@=45 1@90` drops the 45. The other way round, `5@=100 1@90` before a single at 105
   prints five repetitions at 100, and drops the `1@90`.
2. **A sheet never says to strip the bar.** For Squat 70, Press 60 and then Squat 50, the changes
   are `on 20 + 5`, `on 20` and `on 10 + 5`. A lifter who goes back to the squat bar and follows only
   Change has 100 on it. Each end is right.
3. **Sleeves never fill up, and the heaviest bar always wins.** A gym with only 10s gets `12x10` at
   each end for 260. With bars of 20 and 15, four 20s and thirty 2.5s, 95 is `20 + 7x2.5` on the 20,
   though it's `2x20` on the 15.
4. **Stray quotes in `notes` can swallow weeks,** with exit code 0. If a hand-typed plan has
   `"go deep` in week 1 and `box 12"` in week 3, weeks 2 and 3 become part of that note. It's valid
   CSV, and a spreadsheet wouldn't write it.

The gaps that earlier tickets settled behave as they were settled: series on different bars aren't
ordered, a heavier week can have no load when a lighter one has, one fixed week leaves the others at
its load "easier", and putting weeks in order can turn 3 repetitions into 11 if the limits allow it.

### What was tried
- The 23 given cases, on the built program. All pass.
- 3,000 drawn sets of files, against a brute-force model of README.md and NOTES.md. They had shuffled
  rows, up to three series, several bars, odd plates, `+`, and mixed warm-ups. Loads, repetitions,
  plates, notes, changes and the exit code of `cards` all agreed.
- Odd files: a byte order mark, CRLF, bare CR, Latin-1, repeated headings, a file pasted twice or cut
  short, cells of several lines, wide and control characters in names, files in the wrong order, a
  pipe, and a full disk. Also the extremes of each number, and the edges of `@=`.
- Size: 5,000 clients, 300 gyms, and 52 weeks in three series at gyms with very few loads. With
  kilogram plates alone, each took under 4 seconds.
