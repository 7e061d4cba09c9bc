# merit

`merit` is a command for people who allocate college seats after an exam. You give it a CSV sheet of candidates and your own tie-break rules, in order. It prints the overall merit list and each candidate's rank in every category that they belong to, and it can say which rule put anyone below the person just above. It ranks millions of candidates in seconds.

The steps from a score to a rank are [proved](#whats-proved), apart from the sort, whose answer is [checked on every run](#whats-checked-on-every-run). Reading the sheet, excluding candidates and printing the answers are [only tested](#whats-only-tested).

## Ranking a sheet
Build the program in this folder with `stet release -o out/merit`. The examples run there, in sh or bash, on a sheet of seven candidates:

    $ cat example.csv
    roll,total,maths,born,category,quota
    A1,280,95,2008-05-01,GEN,
    A2,291.5,99,2008-11-12,OBC,sports
    A3,280,,2007-12-30,SC,pwd;sports
    A4,280,95,2008-05-01,OBC,
    A5,280,95,2008-02-14,GEN,pwd
    A6,280,0,2008-07-07,SC,
    A7,-4,-2,2009-01-20,OBC,sports

Suppose that the highest total comes first, then the highest score in maths, and then the oldest candidate. A3 has no score in maths, so that rule has to say where a blank goes. This command ranks everyone overall, and within each category and each quota:

    $ out/merit rank example.csv \
        --by total:highest --by maths:highest:missing-last --by born:earliest \
        --category category --category quota
    rank,id,placed_by,category,category_rank,quota,quota_rank
    1,A2,(top),OBC,1,sports,1
    2,A5,total,GEN,1,pwd,1
    3,A1,born,GEN,2,,
    3,A4,(tie),OBC,2,,
    5,A6,maths,SC,1,,
    6,A3,maths,SC,2,pwd;sports,2;2
    7,A7,total,OBC,3,sports,3

`placed_by` is the rule that put a candidate below the one just above. A1 and A4 are equal under every rule, so they share rank 3, and the next rank is 5. A3 is in two quotas, and has a rank in each.

## Other reports
`lists` prints every category's own list. There, `placed_by` compares a candidate with the member just above. The remaining examples keep the same three rules in a shell variable:

    $ rules='--by total:highest --by maths:highest:missing-last --by born:earliest'
    $ out/merit lists example.csv $rules --category quota
    list,rank,id,placed_by,overall_rank
    quota=pwd,1,A5,(top),2
    quota=pwd,2,A3,maths,6
    quota=sports,1,A2,(top),1
    quota=sports,2,A3,total,6
    quota=sports,3,A7,total,7

`explain` shows the scores behind one or more candidates' places:

    $ out/merit explain example.csv A3 $rules --category quota
    A3
      overall: rank 6 of 7, below A6 by rule 2, maths:highest:missing-last (missing against 0)
      quota=pwd: rank 2 of 2, below A5 by rule 2, maths:highest:missing-last (missing against 95)
      quota=sports: rank 2 of 3, below A2 by rule 1, total:highest (280 against 291.5)

`passes` shows how the sheet was sorted. The program measures each rule's real range, and packs a candidate's scores into one short key. It then sorts the candidates' numbers with a few counting passes, and gives out every rank in one sweep:

    $ out/merit passes example.csv $rules --counter-memory 64K
    7 candidates, with keys of 28 bits

    rule                        from        to          bits
    total:highest               -4          291.5         12
    maths:highest:missing-last  -2          99             7
    born:earliest               2007-12-30  2009-01-20     9

    pass  key bits  counters
    1     0-13      64.0 KiB
    2     14-27     64.0 KiB

## Sums
A `highest` or `lowest` rule can be on several columns joined by `+`. Its score is their exact total, and it's named as you wrote it:

    $ out/merit explain example.csv A6 --by total+maths:highest:missing-last
    A6
      overall: rank 5 of 7, below A5 by rule 1, total+maths:highest:missing-last (280 against 375)

If any of a candidate's cells is blank, their total is missing. A column that's named twice counts twice, and a summed column may have rules and marks of its own. A heading with the whole name, such as `C++`, always means that column. Rules on dates and the other options take just one column.

## Who is ranked
`--qualify` sets a *mark*, which is a least or a greatest score that a list's members have to meet, and `--exclude` takes candidates out of every list. Ranks, ties, "of N" and the person just above then count only those who are ranked in that list, so a candidate can have a category rank and no overall one:

    $ terms='--qualify maths:min:10 --qualify maths:min:0:category=SC --exclude roll=A7'
    $ out/merit rank example.csv $rules --category category $terms
    rank,id,placed_by,category,category_rank
    1,A2,(top),OBC,1
    2,A5,total,GEN,1
    3,A1,born,GEN,2
    3,A4,(tie),OBC,2
    -,A6,(unqualified),SC,1
    -,A3,(unqualified),SC,-
    -,A7,(excluded),OBC,-

`rank` still prints everyone, in merit order and then the excluded in the order of the input, with `-` for a rank that they don't hold. `lists` prints only ranked members. `explain` names the first of a list's marks that's failed, or the first `--exclude` that matches:

    $ out/merit explain example.csv A6 A7 $rules --category category $terms
    A6
      overall: not ranked, fails maths:min:10 (0)
      category=SC: rank 1 of 1, at the top
    A7
      excluded by roll=A7

`counts` sums up every list:

    $ out/merit counts example.csv $rules --category category $terms
    list,candidates,excluded,unqualified,ranked
    overall,7,1,2,4
    category=GEN,2,0,0,2
    category=OBC,3,1,0,2
    category=SC,2,0,1,1

## The sheet and the options
The sheet is UTF-8 CSV with a header on its first line. Pass `-` to read it from standard input.

| Option | Meaning |
|-|-|
| `--by COLUMN:ORDER[:MISSING]` | This adds a rule. Each later one breaks the ties that are left. ORDER is `highest` or `lowest` for numbers, and `earliest` or `latest` for dates such as 2008-02-29. MISSING is `missing-first` or `missing-last`, and places a blank cell among those whom the earlier rules left equal. Without it, a blank cell is an error. |
| `--category COLUMN` | This names a column of labels, with `;` between them. Each label gets a list. It can be repeated. |
| `--qualify COLUMN:min:VALUE[:LIST]`, or with `max` | This sets a qualifying mark for every list. VALUE is a number or a date, and the column needn't be a rule's. A score that equals VALUE meets it, and a blank never does. With a LIST, such as `category=SC`, it's for that list alone, and there replaces the general mark with the same column and the same `min` or `max`. It can be repeated. |
| `--exclude COLUMN=LABEL` | This takes those with the label out of every list. The column needn't be a `--category`, and nobody need have the label, unless it [looks like a slip](#slips-that-are-refused). Their scores aren't read, and `passes` leaves them out, but their ids and their number of cells are checked. It can be repeated. |
| `--id COLUMN` | This names the column that identifies a candidate, if it isn't the first. No two may have the same id. |
| `--counter-memory SIZE` | This limits the memory for the sort's counters on all cores together. It's 1M by default, and at least 8 bytes. More means fewer passes. It doesn't include the candidates themselves. |

Numbers are exact decimals. A column's numbers may have up to 18 digits once they're all written with the same number of places, and more are refused, never rounded. The same goes for a sum's totals. A sheet can have up to 4,294,967,295 candidates who aren't excluded.

The exit code is 1 for a mistake in the sheet, an unknown column or id, a sum with an empty part, a mark for a label that no row has, or one of [the slips below](#slips-that-are-refused). It's 2 for a wrong command line or a file that can't be read or that changes while it's being read, and 3 if the output couldn't all be written. A command line is wrong if it sets the same mark twice, has a mark for a list whose column isn't a `--category`, or has one that makes a column both numbers and dates. Nothing is printed unless the whole sheet is good.

## Slips that are refused
Three slips would rank the wrong people, so the program exits with 1 for them.

- **An `--exclude` has a comma or a second `=`,** as in `status=absent,withheld` or `status==absent`. A LABEL with either is refused unless some row has that very label. It's fine for nobody to have any other label.
- **A label is in other capitals.** Where an exclusion or a mark names a label, no candidate who isn't excluded may have one in that column that differs only in the case of the letters A to Z, as `Absent` does from `absent`. A spelling that an exclusion or a mark itself names for that column is allowed. Otherwise `OBC` and `obc` are two lists. Other misspellings, such as `absnet`, aren't noticed.
- **The sheet has stray quotes.** Two of them, such as ditto marks, make one cell of all the rows between. So a row or a header that runs over several lines is refused if two or more of those lines each have enough commas for a whole row, quoted or not. With four columns, that's three commas or more. Other cells with line breaks, such as most addresses, are read, but an honest cell may be refused too. Then take out its line breaks, or some of its commas.

The check for stray quotes has one gap. A whole row has as many cells as the header is read to have, and a stray quote can add cells to the header. The two lines `roll,total,"remarks` and `A1",60,x` are read as one header of five cells, so neither has enough commas. Any ordinary row after them is refused for having three cells, but if there's none, A1 is lost without a warning.

## Speed
These times are for 20 million candidates on four cores. The sheet takes 1.4 GB, and has 12-digit roll numbers. There are six rules and four category columns.

| Command | Writes to a file | Time | Peak memory |
|-|-|-|-|
| `rank` | 1.3 GB | 2.1 s | 455 MB |
| `lists` | 3.0 GB | 3.1 s | 650 MB |
| `explain` of 200 | 0.1 MB | 1.3 s | 455 MB |
| `rank`, with four marks and two exclusions | 1.1 GB | 3.2 s | 710 MB |
| `lists`, with the same | 1.2 GB | 3.3 s | 790 MB |
| `counts`, with the same | 2 KB | 1.9 s | 710 MB |
| `rank`, with no marks, and a sum of three columns as a seventh rule | 1.3 GB | 1.8 s | 490 MB |

The machine was shared, and at quiet times these were nearly halved. slow/results_day.sh makes such a sheet and times them. At 110 million candidates, with the output discarded, `rank` takes 12 s and 2.4 GB, and `lists` 15 s and 3.7 GB.

Labels may overlap freely in one column. That takes two to four times as long as the same labels shared among several columns, and up to three times the memory. With 10 million candidates who each have about 10 of 40 labels, `rank` takes 0.9 s and 450 MB, against 0.5 s and 260 MB in four columns.

It's quickest on a file rather than a pipe, with ids of up to 15 digits, no blank lines, and no quotes or spaces around the scores. Other sheets can take about three times as long, and a column with hundreds of thousands of labels longer still. If most candidates' keys start alike, as when one score is far from all the others, a run takes nearly twice the memory. More `--counter-memory` than the default doesn't help, and passes of over 20 bits are slower.

## What's proved
The proofs cover the steps from a cell's text to a rank. Finding the cells in the sheet, and printing the answers, are [only tested](#whats-only-tested). Nor is it proved that a run finishes: these hold if it does.

**Scores.** A blank cell is a missing score, and no other cell is. Any other that's accepted is read as exactly the number or the date that it says, and is never rounded. Every real date can be read, and so can every number of up to 18 characters, though its column may still be over the 18-digit limit.

**Sums.** A total is missing just when one of its scores is. Otherwise it's exactly their sum, so scores that add up to the same number tie, in any order. A total is refused only if it has more than 18 digits, though the totals together may still be over a column's limit.

**Rules.** Two candidates are compared by their own scores, under the first rule that tells them apart. A missing score goes first or last as that rule says, and is never taken for zero or any other score.

**Categories and marks.**
- A list ranks just those who have its label and meet all of its marks, however many other labels share its column. The overall list ranks just those who meet the general marks.
- A list's marks are its own, and the general ones that none of those replaces.
- A mark is compared exactly with the candidate's own score, and a blank meets none.
- The mark that `explain` finds is the first of the list's that the candidate fails, and it finds one just when they don't qualify.

**Ranks.** These rest on the check of the sort that's described below.
- Nobody is listed below a candidate whom they beat.
- In every list, a rank is one more than the number of those ranked in it who are ahead. So candidates who are equal under every rule share a rank, and the next rank skips.
- Two candidates who are both ranked in two lists stand in the same order in both, and tie in both or neither.
- The sort loses nobody, and nobody is in a list twice.
- The rule that's found for two neighbours in a list is the first that tells them apart.
- `lists` works out the same category ranks and overall ranks as `rank`, with marks or without.

**Size and memory.**
- A sheet is refused for its size just when it has more than 4,294,967,295 candidates who aren't excluded.
- Both ends of a rule's range are somebody's score, and the rule takes no more bits than it needs for that range and any missing score.
- The plan that `passes` shows covers each bit of the key once. It has the fewest passes whose counters fit in `--counter-memory`, at 4 bytes a counter and up to 32 bits a pass. That the sort really stays within that memory is proved for only part of its work.

## What's checked on every run
The sort itself isn't proved. Its answer is checked as it's ranked: each candidate has to come after the one before, by the rules and then by the order of the input, and nobody may be left out. The check is proved, and only one order passes it, so the memory and the number of cores can't change a rank.

Three more things that the proofs rely on are checked as the program runs: each list's members come in order, each score and category fits the bits that it's packed into, and a column was read for every rule, mark and `--category`.

If a check fails, `merit` has a bug, and stops with the exit code 101. It doesn't rank the rows where the fault shows, but `rank` may have printed earlier ones, so discard them.

## What's only tested
**The command line.** Tests cover reading the rules and marks, refusing marks that can't be used together, cutting a sum into its columns, and finding each column that's named.

**Reading the sheet.** Tests check that every row is taken just once, that its cells are found and lose their quotes and spaces, and that each cell goes to the right candidate and the right rule, sum, mark or category.

**Refusals.** Tests check that the program refuses a blank that its rule doesn't place, a repeated id, bad CSV, stray quotes, a slip in `--exclude`, a label in other capitals and a sheet that changed. They check the messages too.

**Exclusions.** Tests check who is excluded, and that they stay out of every list.

**The sort.** Tests check that it finds the right order, and that all of its answer goes on to be checked and ranked.

**The output.** Tests check that each rank and rule is printed beside the right id, that the right neighbour is picked as the one just above, and that the lists come in order. The scores that `explain` and `passes` show are only tested too, and so are the numbers in `counts`.

The tests compare the program with simpler versions and a slow model on generated sheets, and with `sort` and `awk` on two million candidates. On a million, each list under marks and exclusions is compared with the ranking of a sheet that `awk` has filtered for it, and sums with a sheet to which `awk` has added the totals.

`stet prove --thorough` checks the proofs, and `stet test --thorough --scripts` runs the tests. A module's tests are beside it in src/, those of the whole command are in src/end_to_end/, and the scripts in test/ run the built program.
