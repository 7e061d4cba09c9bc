# merit

Ranks millions of exam candidates by your own tie-break rules, overall and in any number of overlapping categories. It measures each rule's real range, packs the scores into one short key, sorts candidate numbers with a few counting passes, and gives out every rank in one sweep.

Build it with `stet release -o out/merit`. Then, in sh or bash:

    $ rules='--by total:highest --by maths:highest:missing-last --by born:earliest'
    $ out/merit rank example.csv $rules --category category --category quota
    rank,id,placed_by,category,category_rank,quota,quota_rank
    1,A2,(top),OBC,1,sports,1
    2,A5,total,GEN,1,pwd,1
    3,A1,born,GEN,2,,
    3,A4,(tie),OBC,2,,
    5,A6,maths,SC,1,,
    6,A3,maths,SC,2,pwd;sports,2;2
    7,A7,total,OBC,3,sports,3

`placed_by` is the rule that put a candidate below the one just above. `lists` prints every category's own list, where that's the member just above:

    $ out/merit lists example.csv $rules --category quota
    list,rank,id,placed_by,overall_rank
    quota=pwd,1,A5,(top),2
    quota=pwd,2,A3,maths,6
    quota=sports,1,A2,(top),1
    quota=sports,2,A3,total,6
    quota=sports,3,A7,total,7

`explain` shows the scores behind one or more candidates' places:

    $ out/merit explain example.csv A3 $rules --category quota
    A3
      overall: rank 6 of 7, below A6 by rule 2, maths:highest:missing-last (missing against 0)
      quota=pwd: rank 2 of 2, below A5 by rule 2, maths:highest:missing-last (missing against 95)
      quota=sports: rank 2 of 3, below A2 by rule 1, total:highest (280 against 291.5)

`passes` shows what was measured, and how it was sorted:

    $ out/merit passes example.csv $rules --counter-memory 64K
    7 candidates, with keys of 28 bits

    rule                        from        to          bits
    total:highest               -4          291.5         12
    maths:highest:missing-last  -2          99             7
    born:earliest               2007-12-30  2009-01-20     9

    pass  key bits  counters
    1     0-13      64.0 KiB
    2     14-27     64.0 KiB

## The sheet and the options
The sheet is UTF-8 CSV with a header on its first line. Pass `-` to read it from standard input.

| Option | Meaning |
|-|-|
| `--by COLUMN:ORDER[:MISSING]` | A rule. Each later one breaks the ties that are left. ORDER is `highest` or `lowest` for numbers, and `earliest` or `latest` for dates such as 2008-02-29. MISSING is `missing-first` or `missing-last`, and places a blank cell among those whom the earlier rules left equal. Without it, a blank cell is an error. |
| `--category COLUMN` | A column of labels, with `;` between them. Each label gets a list. It can be repeated. |
| `--id COLUMN` | The column that identifies a candidate, if it isn't the first. No two may have the same id. |
| `--counter-memory SIZE` | The most memory for the sort's counters on all cores together, 1M by default. More means fewer passes. It doesn't include the candidates themselves. |

Numbers are exact decimals. A column's numbers may have up to 18 digits once they're all written with the same number of places, and more are refused, never rounded. A sheet can have up to 4,294,967,295 candidates.

The exit code is 1 for a mistake in the sheet or an unknown id, 2 for a wrong command line or a file that can't be read, and 3 if the output couldn't all be written. Nothing is printed unless the whole sheet is good.

## Speed
On four cores, with six rules, four category columns and 12-digit roll numbers, for 20 million candidates in a sheet of 1.4 GB:

| Command | Writes to a file | Time | Peak memory |
|-|-|-|-|
| `rank` | 1.3 GB | 2.1 s | 455 MB |
| `lists` | 3.0 GB | 3.1 s | 650 MB |
| `explain` of 200 | 0.1 MB | 1.3 s | 455 MB |

The machine was shared, and at quiet times these were nearly halved. slow/results_day.sh makes such a sheet and times them. At 110 million candidates, with the output discarded, `rank` takes 12 s and 2.4 GB, and `lists` 15 s and 3.7 GB.

It's quickest on a file rather than a pipe, with ids of up to 15 digits, no blank lines, and no quotes or spaces around the scores. Other sheets can take about three times as long, and a column with hundreds of thousands of labels longer still. More `--counter-memory` than the default doesn't help, and passes of over 20 bits are slower.

## What's proved
- Under any one rule, the better of two scores gets the smaller code, with missing scores first or last as stated. Two different scores, such as a missing one and a zero, never get the same code. The command asks for the codes of a missing score and of the lowest and highest in each few thousand rows. Working out the codes between those is only tested.
- A rule's field has just enough bits for the range of the scores that it's measured from. Those are the lowest and highest in each few thousand rows, and finding them is only tested.
- The plain reader takes a cell for a missing score if it's blank, and only then. Most cells go through a quicker reader, which is only tested against it.
- The planned passes cover each bit of the key once, and each one's counters fit in the memory allowed. No fewer passes, of up to 32 bits each, would do. That all the cores' counters together fit is only tested.
- As members join a list in merit order, each one's rank is one more than the number who are ahead. So tied members share a rank, the next rank skips, and the list never reverses or ties two whom that order had apart. That they do come in order is checked at run time. Getting each rank to its row of the output is only tested.

## What's only tested
Reading the CSV and its numbers, finding repeated ids, packing codes into keys, the counting sort, finding ties and the deciding rule, putting candidates in their categories, and writing the output. These are compared with plain versions and a slow model on generated sheets, and with `sort` and `awk` on two million candidates.
