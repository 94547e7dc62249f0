# Reviews

## 2027-01-07, of c5e8135
One bug, of time and memory. No wrong load, repetition, plate, note or warm-up was found.

### Bug: gyms with both kilogram and pound plates take up to 99 seconds and 9 GB for one row
**Input.** A chain of 20 large gyms has both kinds of plate, with the pounds written in kilograms,
as README.md asks. One client at one of them has a plan of one row.

```sh
printf 'lift,week,percent,sets,reps\nSquat,1,70,3,5\n' > plan.csv
printf 'client,gym,lift,best\nAna,G1,Squat,100\n' > clients.csv
echo gym,item,weight,count > gyms.csv
for gym in $(seq 20); do
  for bar in 20 15 20.412; do echo "G$gym,bar,$bar,"; done
  for plates in 25,20 20,30 15,12 10,20 5,20 2.5,16 1.25,10 0.5,4 0.25,4 \
      20.412,40 15.876,12 11.34,20 4.536,20 2.268,20 1.134,16; do
    echo "G$gym,plate,$plates"
  done
done >> gyms.csv
tmp/main sessions plan.csv clients.csv gyms.csv
```

**Right answer.** Ana's one line, 70 with a 25 at each end, in a few seconds at most. The other 19
gyms have no bearing on it, and README.md warns only that many percentages or wide limits are slow.

**What it did.** It printed that line after 99 seconds, and used 9 GB, which is more than many
laptops have. `--client` doesn't help. With the same plan and client:

| Gyms | `cards` | `sessions` |
|-|-|-|
| Those 20 | 34 s, 2.5 GB | 99 s, 9.1 GB |
| Only Ana's | 1.8 s, 0.3 GB | 4.8 s, 0.6 GB |
| Only Ana's, with 999 of each plate for "plenty" | 18 s, 1 GB | 53 s, 1.9 GB |
| 100 smaller ones, with 4 to 20 plates in each of 13 mixed sizes | 4 s, 0.9 GB | 9 s, 3.2 GB |
| Those 20, without their pound bars and plates | 0.01 s | 0.03 s |

### For the owner to decide
These do what README.md or NOTES.md says, but could hurt a lifter.
1. **A fixed warm-up can vanish with no note** (the open question in NOTES.md). The ticket gives it
   exactly its load if the bar can make it. But before a row of 90, `5@=60 3@=100` prints only the
   60, and `5@70 3@=45 1@90` drops the 45. The other way round, `5@=100 1@90` before a single at 105
   prints five repetitions at 100, and drops the `1@90`.
2. **A sheet never says to strip the bar.** For Squat 70, Press 60 and then Squat 50, the changes
   are `on 20 + 5`, `on 20` and `on 10 + 5`. A lifter who goes back to the squat bar and follows only
   Change has 100 on it. Each end is right.
3. **Sleeves never fill up, and the heaviest bar always wins.** A gym with only 10s gets `12x10` at
   each end for 260. With bars of 20 and 15, four 20s and thirty 2.5s, 95 is `20 + 7x2.5` on the 20,
   though it's `2x20` on the 15.
4. **Stray quotes in `notes` can swallow weeks,** with exit code 0. If a hand-typed plan has
   `"go deep` in week 1 and `box 12"` in week 3, weeks 2 and 3 become part of that note. It's valid
   CSV, and a spreadsheet wouldn't write it.

The gaps that earlier tickets settled behave as they were settled: series on different bars aren't
ordered, a heavier week can have no load when a lighter one has, one fixed week leaves the others at
its load "easier", and putting weeks in order can turn 3 repetitions into 11 if the limits allow it.

### What was tried
- The 23 given cases, on the built program. All pass.
- 3,000 drawn sets of files, against a brute-force model of README.md and NOTES.md. They had shuffled
  rows, up to three series, several bars, odd plates, `+`, and mixed warm-ups. Loads, repetitions,
  plates, notes, changes and the exit code of `cards` all agreed.
- Odd files: a byte order mark, CRLF, bare CR, Latin-1, repeated headings, a file pasted twice or cut
  short, cells of several lines, wide and control characters in names, files in the wrong order, a
  pipe, and a full disk. Also the extremes of each number, and the edges of `@=`.
- Size: 5,000 clients, 300 gyms, and 52 weeks in three series at gyms with very few loads. With
  kilogram plates alone, each took under 4 seconds.

## 2027-01-07, second review, of 010e6bf
This one looked where the first didn't. It found one small bug, in matching names, and none in the
rounding. The code hasn't changed, so the bug and the four questions above still stand.

### Bug: Turkish names don't match in another case, so a gym can lose its plates with exit code 0
**Input.** One gym is typed in two cases. In Turkish, the capital of `ı` is `I`, and of `i` is `İ`.

```sh
printf 'lift,week,percent,sets,reps\nSquat,1,70,3,5\n' > plan.csv
printf 'client,gym,lift,best\nAna,Kadıköy,Squat,100\n' > clients.csv
printf 'gym,item,weight,count\nKadıköy,bar,20,1\nKADIKÖY,plate,25,2\n' > gyms.csv
tmp/main cards plan.csv clients.csv gyms.csv
```

**Right answer.** 70, with a 25 at each end. NOTES.md says "Names and headings match whatever their
case", and `Kadikoy` with `KADIKOY` does get 70.

**What it did.** Ana got the empty bar, 20, "far from target", with exit code 0. `İzmir` and `izmir`
are two gyms as well. `--client IŞIK` doesn't find `Işık`, and `Işık` and `IŞIK` with different bests
for one lift get two cards, where a refusal is due. The German and Greek names that were tried match.

### For the owner to decide
None of these breaks README.md or NOTES.md, and all exit with 0, but each could hurt a lifter.
1. **The heaviest lifts can land on a technique bar.** A gym has a bar of 20, eight 20s, and pairs of
   10, 5 and 2.5. With a best of 192, sets at 75%, 85% and 95% get 140, 160 and 180. List the gym's
   bar of 7 too, with no `kind`, and they get 142, 162 and 182, all on the 7. Such a bar isn't made
   for that load. Giving it a `kind` prevents this, but README.md doesn't warn of it.
2. **A lift that's trained twice a week can go backwards with no note.** It needs a series for each
   day, and series aren't compared. In that gym with only the 20 bar, take a best of 100 and 3x5 with
   limits of 3 to 8. Mondays are 70% and 72%, and Thursdays 68% and 73%. Week 2 is then 70 for 3x6 on
   Monday, and 70 for 3x5 on the heavier Thursday. With a first Thursday of 71%, both days of each
   week are identical, and no note says so. Rules 5 and 8, read alone, seem to forbid both.
3. **No card or sheet names the kind of bar for a load.** With a barbell and a trap bar of 20 each,
   a top set of 80 on one and a back-off of 60 on the other both show Bar `20`. The changes are
   `on 20 + 10` and `on 20`, so a lifter who stays on the barbell and follows them has 120.
4. **A slip in a gym's name makes a new gym.** Plates listed for `Garag`, or for `Garage` with an
   invisible character after it, are missing from Garage's cards. `cards` says nothing of a gym that
   has plates, no bar and no client. `loads` does show it.
5. **A pair of dumbbells gets plates for only one.** With a `kind` of `dumbbell`, two handles of 2,
   two 10s and two 5s, a card says 32 with `10 + 5` at each end, which takes all four plates.
6. **Two slips in a plan are read as other numbers.** Under `lift,week,percent,sets,reps,notes`, a
   hand-typed `Squat,1,72,5,3,8`, for 72.5% and 3x8, prints 72% and 5x3. And fractions are taken as
   percentages: an overshoot of `0.05` allows next to nothing, and `5@0.5 3@0.8` prints no warm-ups.

### What was tried
- 2,000 drawn plans of up to five series of 25 weeks, with up to 11 percentages and wide limits,
  against a model that tries every choice of loads. Each card's loads and repetitions were as good as
  the model's best, by the preferences in README.md and NOTES.md.
- `loads` for those 2,000 gyms, against every combination of up to three bars and seven sizes of
  plate. The loads, bars and plates all agreed.
- Shuffling rows and columns, or adding a client, changed no row of a card. For 400 of the plans, the
  sheets of each `--week` added up to the whole sheet.
- 20,000 copies of example/ with damaged cells. None panicked, `cards` and `sessions` always agreed on
  the exit code, and each refusal had a file and a line, and printed no card.
- The command line, links, a folder, slow pipes, closed streams, its own output as input, UTF-16,
  semicolons and tabs. Each worked or was plainly refused, but of two `--client`s only the last counts.
- Time, which was fine: 300 clients with limits up to 100 repetitions and 25% overshoot took 5 s, and
  40 series a lift took 16 s for 500 MB of sessions. One card out of 50,000 clients at 2,500 gyms took
  22 s. Gyms with 999 of 14 sizes, only pound plates, or 20 pairs weighed to the gram took under 1 s.
