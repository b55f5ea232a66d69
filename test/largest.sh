#!/bin/sh
# Prints the checklist of the largest book, which has 20,000 leaves, with 300 notes.
set -e

# 108 alphabets of 23 groups have 19,872 leaves, and the last range has the other 128.
echo "A-108Z8 109A-109Q8, pp. [8], 39992." > book.txt
for round in $(seq 2 101); do
  echo "Lacks ${round}B2. Tear to ${round}C1-8. Plate facing ${round}D1." >> book.txt
done

timeout 20 "$PROGRAM" book.txt --checklist > checklist.txt
test "$(grep -c '^MISSING' checklist.txt)" = 100
test "$(grep -c '\[ \]' checklist.txt)" = 20000  # 19,900 leaves and 100 plates
grep -Eq '109Q8 +39991 +39992$' checklist.txt

# One more leaf is refused.
echo "Leaf inserted after A1." >> book.txt
status=0
timeout 20 "$PROGRAM" book.txt --checklist > checklist.txt || status=$?
test "$status" = 1
grep -q "more than 20,000 leaves" checklist.txt

# One sentence with thousands of words of loss is read as quickly.
{
  echo "A-Z8."
  for _ in $(seq 3000); do printf 'B2 (was cut out), '; done
} > book.txt
status=0
timeout 5 "$PROGRAM" book.txt --checklist > checklist.txt || status=$?
test "$status" = 1
test "$(grep -c 'Is B2 missing' checklist.txt)" = 3000

# So are thousands of choices, counts and contradictions in the largest book.
{
  echo "A-108Z8 109A-109Q8, pp. [1]-[40000]. Lacks 108Zviij. With 12 folding tables."
  printf 'Lacks '
  for _ in $(seq 1000); do printf 'Bii or '; done
  echo "Biii."
  for _ in $(seq 1000); do echo "108Z8 is present. 3 folding tables."; done
} > book.txt
status=0
timeout 20 "$PROGRAM" book.txt --checklist > checklist.txt || status=$?
test "$status" = 1
test "$(grep -c '^MISSING' checklist.txt)" = 1
test "$(grep -c '^!' checklist.txt)" = 2001
grep -Eq '109Q8 +39999 +\[40000\]$' checklist.txt

# The largest book again, counted in leaves, with thousands of statements and of leaves' numbers.
{
  echo "A-108Z8 109A-109Q8. 19900 (of 20000) leaves. pp. viii, ff. 19996."
  for number in $(seq 100); do echo "Lacks f. ${number}00. Plate facing fol. ${number}01v."; done
  for _ in $(seq 1000); do echo "20000 leaves (40000 pp.). Tear to f. 19997."; done
  printf 'Stains on '
  for number in $(seq 500); do printf 'ff. %s-%s, ' "$number" "$((number + 1))"; done
  echo "and leaf 19996."
} > book.txt
status=0
timeout 20 "$PROGRAM" book.txt --checklist > checklist.txt || status=$?
test "$status" = 1
test "$(grep -c '^MISSING' checklist.txt)" = 100
test "$(grep -c '^!' checklist.txt)" = 1000
grep -Eq '109Q8 +19996r +19996v ' checklist.txt

# And with its total beside its pages, thousands of times, and long denials and counts of plates.
{
  echo "A-108Z8 109A-109Q8. 20000 leaves, pp. [8], 39992, [12] ff. of plates."
  for _ in $(seq 1000); do echo "pp. 40000, 20000 leaves. Stain to p. 99 touching plates."; done
  printf 'Neither 2B2'
  for round in $(seq 3 101); do printf ' nor %sB2' "$round"; done
  echo " is present."
  for _ in $(seq 3000); do printf 'neither C1 nor C2, none, '; done
} > book.txt
timeout 20 "$PROGRAM" book.txt --checklist > checklist.txt
test "$(grep -c '^MISSING' checklist.txt)" = 100
grep -Eq '\[ \] +12 plates' checklist.txt
grep -Eq '109Q8 +39991 +39992$' checklist.txt

# And with thousands of facsimiles: in notes of their own, in one list, in doubt and all at once.
{
  echo "A-108Z8 109A-109Q8, pp. [8], 39992. Lacks 109Q8."
  for page in $(seq 1000); do echo "P. $page (in pen facsimile), B2 torn, corner of C3 in facsimile,"; done
  for page in $(seq 1001 2000); do printf 'pp. %s and ' "$page"; done
  echo "109Q7 supplied in facsimile."
  for _ in $(seq 1000); do printf '109Q6 or '; done
  echo "109Q5 in facsimile."
} > book.txt
status=0
timeout 20 "$PROGRAM" book.txt --checklist > checklist.txt || status=$?
test "$status" = 1
test "$(grep -c '^FAC \[ \]' checklist.txt)" = 1001
test "$(grep -c '^!' checklist.txt)" = 1001
grep -q 'Missing: 1 leaf. In facsimile: 1,001 leaves.$' checklist.txt

echo "A-108Z8 109A-109Q8, pp. [8], 39992. Gatherings A-109Q in facsimile." > book.txt
timeout 20 "$PROGRAM" book.txt --checklist > checklist.txt
test "$(grep -c '^FAC \[ \]' checklist.txt)" = 20000

# And with a second series, a share of pages, and thousands of bare numbers, counts in parts and
# leaves that "facsimile" may cover.
{
  echo "A-108Z8 109A-109P8 ²A8(A8 lacking). 39998 (of 40000) pp. and 120 col. plates."
  printf 'Tear to pp. 1-2'
  for page in $(seq 3 2 2001); do printf '; %s-%s' "$page" "$((page + 1))"; done
  printf '.\nWith '
  for _ in $(seq 2000); do printf '2 engr. and '; done
  echo "2 plain maps."
  for _ in $(seq 1000); do echo "B2 is a facsimile, C3 ditto, facsimile signature on D4,"; done
  echo "and E5 torn."
} > book.txt
status=0
timeout 20 "$PROGRAM" book.txt --checklist > checklist.txt || status=$?
test "$status" = 1
test "$(grep -c '^MISSING' checklist.txt)" = 1
grep -Eq '^MISSING +²A8 +39999 +40000' checklist.txt
grep -Eq '\[ \] +120 plates' checklist.txt
test "$(grep -c '^!.*in facsimile?' checklist.txt)" = 2000
test "$(grep -c '^!' checklist.txt)" = 2001
