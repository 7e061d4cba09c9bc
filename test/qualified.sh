#!/bin/sh
# Ranks a million candidates under marks and exclusions with the built program, $PROGRAM. Each list
# has to be what a run without those options gives for a sheet that awk has filtered by hand.
set -eu
export LC_ALL=C

awk -v count="${CANDIDATES:-1000000}" 'BEGIN {
  srand(2)
  print "roll,total,maths,born,trial,category,quota,status"
  split("GEN,OBC,SC", categories, ",")
  split(",,pwd,sports,pwd;sports", quotas, ",")
  for (i = 1; i <= count; i++) {
    total = int(rand() * 1200) / 4
    maths = rand() < 0.05 ? "" : int(rand() * 41)
    status = rand() < 0.1 ? "absent" : rand() < 0.01 ? "late; withheld" : rand() < 0.5 ? "present" : ""
    if (status == "absent") total = maths = "AB"
    printf "%d,%s,%s,2008-%02d-01,%s,%s,%s,%s\n", i, total, maths, 1 + rand() * 12,
      rand() < 0.3 ? "" : int(rand() * 100), categories[1 + int(rand() * 3)],
      quotas[1 + int(rand() * 5)], status
  }
}' > sheet.csv

rules='--by total:highest --by maths:highest:missing-last --by born:earliest'

merit() {
  "$PROGRAM" "$@" $rules --category category --category quota \
    --qualify total:min:100 --qualify maths:min:10 --qualify born:max:2008-11-01 \
    --qualify total:min:50.125:category=SC --qualify total:min:200:quota=pwd \
    --qualify trial:min:40:quota=sports --exclude status=absent --exclude status=withheld
}

merit rank sheet.csv > rank
merit lists sheet.csv > lists
merit counts sheet.csv > counts

# Takes a list's name, who belongs to it, and its marks on total and trial. It leaves the list in the
# file expected, and checks its counts.
work_out() {
  awk -F, -v name="$1" '
    NR == 1 { print; next }
    !('"$2"') { next }
    $8 ~ /absent|withheld/ { excluded++; next }
    $3 != "" && $3 >= 10 && $4 <= "2008-11-01" && '"$3"' { ranked++; print; next }
    { unqualified++ }
    END { print name "," excluded + unqualified + ranked "," excluded "," unqualified "," ranked > "row" }
  ' sheet.csv | "$PROGRAM" rank - $rules | tail -n +2 > expected
  grep -qxF -f row counts
}

check_category() {
  work_out "$@"
  grep "^$1," lists | cut -d, -f2-4 | cmp expected -
}

work_out overall 1 '$2 >= 100'
tail -n +2 rank | grep -v '^-' | cut -d, -f1-3 | cmp expected -
check_category category=GEN '$6 == "GEN"' '$2 >= 100'
check_category category=OBC '$6 == "OBC"' '$2 >= 100'
check_category category=SC '$6 == "SC"' '$2 >= 50.125'
check_category quota=pwd '$7 ~ /pwd/' '$2 >= 200'
check_category quota=sports '$7 ~ /sports/' '$2 >= 100 && $5 != "" && $5 >= 40'

# The two tables have the same ranks.
awk -F, -v OFS=, 'NR > 1 {
  if ($5 != "-") print "category=" $4, $5, $2, $1
  label_count = split($6, labels, ";"); split($7, ranks, ";")
  for (i = 1; i <= label_count; i++) if (ranks[i] != "-") print "quota=" labels[i], ranks[i], $2, $1
}' rank | sort -s -t, -k1,1 > expected
tail -n +2 lists | cut -d, -f1-3,5 | cmp expected -

# Everyone is printed once: in merit order, and then the excluded in the order of the input.
{
  grep -vE 'absent|withheld' sheet.csv | "$PROGRAM" rank - $rules | cut -d, -f2
  grep -E 'absent|withheld' sheet.csv | cut -d, -f1
} > expected
cut -d, -f2 rank | cmp expected -

# Nothing depends on how the sheet arrives, or on whether the ids are numbers.
sed '1!s/^/R/' sheet.csv | merit rank - --counter-memory 1K | sed 's/,R/,/' | cmp rank -

last=$(tail -n 1 rank | cut -d, -f2)
merit explain sheet.csv "$last" | grep -q '^  excluded by status='
echo "$last,0,0,2008-01-01,,GEN,," >> sheet.csv
if merit rank sheet.csv > out 2> err; then exit 1; fi
grep -q "more than one candidate has the id '$last'" err
[ ! -s out ]
