# Reviews

## 2027-01-07, at af13a9e, after sums were added
**No bug was found.**

### What was tried
- `rank`, `lists`, `counts` and `explain` against an exact model in Python, on about 17,000 generated sheets, 185 of them with 30,000 to 250,000 rows. They mixed sums, dates, blanks, ties, outliers, marks, exclusions, odd labels and ids, quotes, CR LF, files and pipes, and `--counter-memory` from 8 bytes to 64M. Every output and every exit code agreed.
- 116,000 sheets with damaged bytes, each with and without a blank line, which changes how it's read. The answers were the same, and none panicked. 1,500 sheets of up to 400,000 rows had one repeated id or one bad cell of a sum, and each refusal named the right id or line.
- Sums by hand: empty, unknown and ambiguous parts, headings with a `+`, the edges of 18 digits, 100 parts, and sums where only one column is allowed. Also no candidates, and all of them excluded.
- A sheet given twice over, reached through a link, touched or replaced by a rename during the run, and partly read from standard input. Also `merit` piped into itself, a full disk and a closed output.
- 20 million candidates with sums, which took seconds, and gave the same table from a file, from a pipe, on one core, and with 8 bytes or 1G of counters. Also 60,000 ids to explain, 30,000 exclusions, 5,000 marks, 10 million lists, and 110 million candidates with every rank checked. The limit of 4,294,967,295 is too large to try here.

### For the owner to decide
Each of these was seen, and exits with 0 and no warning. None is against README.md or NOTES.md, and most are described there.

1. **One blank cell makes a whole sum missing.** Under `--by a+b:highest:missing-last`, a candidate with 90 and a blank ranks below one with 1 and 1. That suits an absence, but if `maths+biology` are alternatives, everyone's total is missing and the rule decides nothing. It's the open question in NOTES.md.
2. **Two stray quotes can swallow candidates.** The rows `1,2,"`, `2,3,y` and `3,4,"`, with ditto marks in a column of remarks, are valid CSV for one row. Candidates 2 and 3 are then in no list, and those below them move up.
3. **A label that's spelled differently escapes `--exclude`, or a list's own mark.** With `--exclude s=absent`, a candidate marked `Absent`, or `"absent, withheld"`, is ranked. With a lower mark for `c=SC`, one in `sc` is held to the general mark. Only `counts` would show it.
4. **Labels that only look alike make two lists.** `SC`, and `SC` with a zero-width space, each have a candidate at rank 1.
5. **A sheet that was cut short is ranked as it is.** A last row `2,90,85` that's cut to `2,90,8` is ranked by a total of 98, and one that's cut to `2,90,` has a missing total.
6. **An id such as `=1+1` is printed as it is,** so a spreadsheet may run it.
7. **A tiny sheet can take all of `--counter-memory`.** Two candidates who scored 0 and 1000000000 took 4 GB and 3 s under `4G`.

## 2027-01-07, at 2edc9e5, looking where the review above didn't
**One bug was found, in time and memory.** No rank was wrong.

### The bug: overlapping labels in one column take 30 times as long, and 50 times the memory
**Input.** 10 million candidates, each with about 10 of just 40 labels. The column `all` has a candidate's labels, and `a` to `d` have the same ones, shared among four columns:

    awk -v n=10000000 'BEGIN { srand(1); print "id,s,all,a,b,c,d"
      for (i = 0; i < n; i++) { all = four = ""
        for (k = 0; k < 40; k++) { if (k % 10 == 0) four = four ","
          if (rand() < 0.25) { all = all "L" k ";"; four = four "L" k ";" } }
        print i "," int(rand() * 300000) "," all four } }' > sheet.csv
    merit rank sheet.csv --by s:highest -c all > /dev/null
    merit rank sheet.csv --by s:highest -c a -c b -c c -c d > /dev/null

**The right answer.** The two make the same 40 lists, so the first should cost no more than a few times the second. SPEC.md asks for millions of candidates in "many overlapping categories", and `;` is how README.md says to write them. It says that other sheets "can take about three times as long", and excepts only a column with hundreds of thousands of labels. The most extra memory that it warns of is nearly twice.

**What it did,** in a release, on four cores:

| Candidates | `-c all` | `-c a -c b -c c -c d` |
|-|-|-|
| 1 million | 3.2 s, 1.3 GB | 0.08 s, 67 MB |
| 5 million | 18 s, 6.6 GB | 0.46 s, 162 MB |
| 10 million | 38 s, 13.1 GB | 1.2 s, 260 MB |

At that rate, README.md's 20 million would need 26 GB. I stopped that run at 19 GB, when it had printed nothing, and the four columns took 0.5 GB. The other four commands take as much memory as `rank`, and so did the program before sums came. On a million candidates, both ways gave the same lists.

Fewer labels each show it too. With 10 million candidates who each name five of 100 colleges, as in `C7;C42;C3;C88;C15`, `rank` took 23 s and 7.3 GB. With the five in columns of their own, which makes 500 lists, it took 0.5 s and 235 MB.

### What else was tried
- `rank`, `lists` and `passes` against a new exact model in Python, on about 2,800 sheets, each through a release and a build without AVX-512, on 1 to 16 cores. Their sizes, ranges, ids and numbers of labels were at the edges of the program's words, pages and tables. Some had 300 rules, sorted or periodic scores, long runs of the excluded, a header of 1.5 MB, or 4 MB of the sheet's own rows inside a quoted cell. All agreed.
- Five million candidates on 1 to 256 cores, through pipes that don't block, to a stalled reader, and with a pause midway: the tables were the same. Signals and a limit on the output's size never gave the exit code 0.
- The program from before sums, on that sheet. It gave the same tables in about the same time.
- Named pipes, closed streams, odd file names and sizes of memory, lone CRs, byte-order marks, the years 0000 and 9999, and ids that look like options. For time alone: 9,000 rules, a sum of 9,000 columns, 2,000 category columns, a 5 MB id, and millions of repeated ids.

The counts of test runs for plain exams are still unchecked. Those tests are there and pass.

### For the owner to decide
1. **A comma in `--exclude` excludes nobody.** With `--exclude status=absent,withheld`, an absent candidate took rank 1, with exit code 0 and no warning. It's read as one label that nobody has, which is allowed, though the same slip with a `;` is refused. `status==absent` is silent too.
2. **Two unlikely sheets are slow.** `explain` took 95 s for one candidate with 500,000 labels, where `rank` took 1 s. And five million rows, with runs of exactly 4,095 candidates between long runs of the excluded, took 3.3 s, against 0.14 s for a sheet where they were scattered.
